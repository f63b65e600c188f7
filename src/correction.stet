// Parareal's correction, which carries the differences at the joins forward into better starts.
import tasks
import ./calculator { Estimate }
import ./gravity { Gravity }
import ./messages { Request }
import ./numbers { Positive }
import ./state { State }
import ./stopping
import ./trajectory { Guess, Slice, Trajectory, keeps_settled_part, next_starts_exactly }

// Moves an end as far as the rough end has moved. Only that difference is used, so most of the
// rough ends' error cancels.
fn shifted(end: State, before: State, after: State) -> State? {
  State.if_finite(
    end.position + (after.position - before.position),
    end.velocity + (after.velocity - before.velocity),
  )
}

// Estimates where a slice ends if it starts from `new_start`, given that it ends at `end` when it
// starts as `request` says. A signal can cut the work short, since one slice may take minutes.
fn end_by_gravity(gravity: Gravity, request: Request, end: State, new_start: State) -> State? {
  before = try gravity.fly(request.start, request.span, tasks.yield_now)
  after = try gravity.fly(new_start, request.span, tasks.yield_now)
  shifted(end, before, after)
}

// Estimates where a slice ends if it starts as `guess` says, by the rough end that the slice
// remembers and the one from its new start.
fn end_by_rough_calculator(slice: Slice, end: State, guess: Guess) -> State? {
  // Both rough ends are this slice's: one from its old start, and one from its new start.
  proved require if slice.rough is some(estimate) { estimate.request == slice.request }
  proved require guess.is_for(slice)

  shifted(end, try slice.rough?.end, try guess.rough?.end)
}

// Asks the rough calculator about a slice's new start, unless the call would be wasted.
fn new_estimate(slice: Slice, start: State, attempts: Positive) -> Estimate? {
  if start == slice.request.start or stopping.is_requested() { return none }
  calculator.ask_rough(Request { span: slice.request.span, start }, attempts) catch _ { none }
}

// Returns a better start for each slice that isn't settled.
fn better_starts(path: Trajectory, attempts: Positive) -> List<Guess> {
  require 0 < path.settled < path.slices.size
  claim result.size == path.slices.size - path.settled
  claim identical(result[0].start, path.settled_end())
  claim every offset, guess in result { guess.is_for(path.slices[path.settled + offset]) }

  var start = path.settled_end()
  var guesses = List<Guess>()
  for index in path.settled..path.slices.size - 1 {
    slice = path.slices[index]

    // Without a result, the best guess at a slice's end is the next one's start.
    end = slice.answer?.end else path.slices[index + 1].request.start

    var guess = Guess { start }
    moved = if path.plan.gravity is some(gravity) {
      end_by_gravity(gravity, slice.request, end, start)
    } else {
      guess.rough = new_estimate(slice, start, attempts)
      end_by_rough_calculator(slice, end, guess)
    }

    guesses.push(guess)

    // A start is only a guess until its join is checked, so a poor one can't spoil the path.
    start = moved else end
  }

  guesses.push(Guess { start })
  guesses
}

// Returns false, and changes nothing, if the run is stopped.
pub fn correct(edit path: Trajectory, attempts: Positive) -> Bool {
  require 0 < path.settled < path.slices.size
  claim keeps_settled_part(old path, path)
  claim if result { next_starts_exactly(path) } else { identical(path, old path) }

  // It only chooses starts. No slice gains a result, and none is settled.
  claim path.settled == old path.settled
  claim every index, slice in path.slices {
    slice.answer is none or identical(slice, old path.slices[index])
  }

  // The rough calculator is only asked about a new start of an unsettled slice, and not the last.
  claim before calculator.ask_rough(request, _) {
    any index in old path.settled..old path.slices.size - 1 {
      request.span == old path.slices[index].request.span
        and request.start != old path.slices[index].request.start
    }
  }

  claim if old path.plan.gravity is none { Gravity.fly never called }

  // It only gives up if a stop was requested, and it can't bring that about itself.
  claim result or last stopping.is_requested returned true
  claim never uses tasks except [stopping.is_requested, tasks.yield_now, calculator.ask_rough]

  guesses = better_starts(path, attempts)
  if stopping.is_requested() { return false }
  path.restart(guesses)
  true
}
