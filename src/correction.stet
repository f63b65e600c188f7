// Parareal's correction, which carries the differences at the joins forward into better starts.
import tasks
import ./gravity { Gravity }
import ./state { State }
import ./stopping
import ./trajectory { Request, Trajectory, keeps_settled_part, next_starts_exactly }

// Estimates where a slice ends if it starts from `new_start`, given that it ends at `end` when it
// starts as `request` says. The rough calculator only supplies the difference between the two, so
// most of its error cancels. A signal can cut the work short, since one slice may take minutes.
fn moved_end(gravity: Gravity, request: Request, end: State, new_start: State) -> State? {
  before = try gravity.fly(request.start, request.span, tasks.yield_now)
  after = try gravity.fly(new_start, request.span, tasks.yield_now)
  State.if_finite(
    end.position + (after.position - before.position),
    end.velocity + (after.velocity - before.velocity),
  )
}

// Returns a better start for each slice that isn't settled.
fn better_starts(path: Trajectory) -> List<State> {
  require 0 < path.settled < path.slices.size

  var start = path.settled_end()
  var starts: List<State> = [start]
  for index in path.settled..path.slices.size - 1 {
    slice = path.slices[index]

    // Without a result, the best guess at a slice's end is the next one's start.
    end = slice.answer?.end else path.slices[index + 1].request.start

    // A start is only a guess until its join is checked, so a poor one can't spoil the path.
    start = if path.plan.gravity is some(gravity) {
      moved_end(gravity, slice.request, end, start) else end
    } else {
      end
    }

    starts.push(start)
  }

  starts
}

// Returns false, and changes nothing, if the run is stopped.
pub fn correct(edit path: Trajectory) -> Bool {
  require 0 < path.settled < path.slices.size
  claim keeps_settled_part(old path, path)
  claim if result { next_starts_exactly(path) } else { identical(path, old path) }

  // It only gives up if a stop was requested, and it can't bring that about itself.
  claim result or last stopping.is_requested returned true
  claim never uses tasks except [stopping.is_requested, tasks.yield_now]

  // Every rough flight in it can be stopped.
  claim never uses gravity.to_the_end

  starts = better_starts(path)
  if stopping.is_requested() { return false }
  path.restart(starts)
  true
}
