// A flight's slices, what the calculator has said of each, and how many of them are settled.
import tasks
import ./calculator { Calculator, Estimate }
import ./flight { Flight }
import ./gravity { Gravity }
import ./joins { Mismatch, Tolerance }
import ./messages { Answer, Request }
import ./numbers { Positive }
import ./spans { Span, is_tiling }
import ./state { State }

pub data Slice { request: Request, answer: Answer? = none, rough: Estimate? = none }

// A new start for a slice, with the rough end from there if the rough calculator has just given
// one.
pub data Guess { start: State, rough: Estimate? = none }

pub type Trajectory {
  pub readonly plan: Flight,
  pub readonly slices: List<Slice>,
  pub readonly settled: Size,  // how many slices, counting from the first
}
  // The slices cover the flight, and begin at its starting state.
  claim @slices.size == @plan.slices and is_tiling(spans_of(@slices), @plan.duration)
  claim identical(@slices[0].request.start, @plan.start)

  // No slice begins between two of the calculator's steps.
  claim every slice in @slices { slice.request.span.from % @plan.grid == 0 }

  // A result is only kept with the span and the starting state that it was computed from.
  claim every slice in @slices {
    if slice.answer is some(answer) { answer.request == slice.request }
  }

  // So is a rough end.
  claim every slice in @slices {
    if slice.rough is some(estimate) { estimate.request == slice.request }
  }

  // The settled slices are all those before the first that doesn't fit.
  claim @settled <= @slices.size
  claim every index in 0..@settled { fits(@slices, index, @plan.tolerance) }
  claim @settled == @slices.size or not fits(@slices, @settled, @plan.tolerance)

pub spec fn spans_of(slices: [Slice]) -> [Span] { slices.map(slice => slice.request.span) }

// The slice has an accurate result, and it starts within tolerance of where the one before it ends.
pub spec fn fits(slices: [Slice], index: Int, tolerance: Tolerance) -> Bool {
  if not (0 <= index < slices.size) or slices[index].answer is none { return false }
  if index == 0 { return true }
  earlier = slices[index - 1].answer else return false
  gap = joins.mismatch(earlier.end, slices[index].request.start)
  gap.position <= tolerance.position and gap.velocity <= tolerance.velocity
}

// `errors` is the rough calculator's standard error, if its last attempt exited with an error or
// crashed.
pub data RoughPassFailed { span: Span, errors: Text = "" }

RoughPassFailed is Shown {
  fn text(self) -> LogLine {
    "the rough pass breaks down between seconds {@span.from} and {@span.to}"
  }
}

// Gives each slice its first starting state. It also fails if the run is stopped partway.
pub fn rough_pass(plan: Flight, attempts: Positive) -> Trajectory {
  claim if succeeds { identical(result.plan, plan) and result.settled == 0 }
  claim if succeeds { result.slices.all(slice => slice.answer is none) }
  claim never uses Calculator
  claim if plan.gravity is none { Gravity.fly never called }
  claim before calculator.ask_rough(request, _) { request.span.to < plan.duration }
  claim before calculator.ask_rough(request, _) { request.span.from % plan.grid == 0 }

  all_spans = spans.split(plan.duration, plan.slices, plan.grid)
  var slices = List<Slice>(), start = plan.start
  for index, span in all_spans {
    invariant spans_of(slices) == all_spans[..index]
    invariant identical(if index == 0 { start } else { slices[0].request.start }, plan.start)

    var slice = Slice { request: Request { span, start } }
    if span.to < plan.duration {
      end = if plan.gravity is some(gravity) {
        gravity.fly(start, span, tasks.yield_now)
      } else {
        slice.rough = calculator.ask_rough(slice.request, attempts) catch problem {
          fail RoughPassFailed { span, errors: problem.errors }
        }

        slice.rough?.end
      }

      start = end else fail RoughPassFailed { span }
    }

    slices.push(slice)
  }

  Trajectory { plan, slices, settled: 0 }
}

pub fn Trajectory.is_settled(self) -> Bool { @settled == @slices.size }

// The state at the end of the settled part.
pub fn Trajectory.settled_end(self) -> State {
  if @settled == 0 { return @plan.start }
  last = @slices[@settled - 1].answer else panic("a settled slice has a result")
  last.end
}

// The mismatch where a slice starts, or none until the slice before it has a result.
pub fn mismatch_before(slices: [Slice], index: Int) -> Mismatch? {
  require 1 <= index < slices.size

  earlier = try slices[index - 1].answer
  joins.mismatch(earlier.end, slices[index].request.start)
}

// Returns how many slices are settled, given that the first `known` are.
fn count_settled(slices: [Slice], known: Size, tolerance: Tolerance) -> Size {
  for index in known..slices.size {
    if slices[index].answer is none { return index }
    if index > 0 and not (mismatch_before(slices, index) is some(gap) and tolerance.allows(gap)) {
      return index
    }
  }

  slices.size
}

// Keeps a result and settles what it can. It returns false, and changes nothing, if the slice isn't
// waiting for just this result.
pub fn Trajectory.record(edit self, index: Int, take answer: Answer) -> Bool {
  require 0 <= index < @slices.size
  claim result
    == (old @slices[index].answer is none and old @slices[index].request == old answer.request)
  claim if result {
    @slices[index].answer is some(kept) and identical(kept, old answer)
  } else {
    identical(self, old self)
  }

  claim every other, slice in old @slices { other == index or identical(@slices[other], slice) }
  claim keeps_settled_part(old self, self)
  claim if result and index == old @settled and next_starts_exactly(old self) { @settled > index }

  if @slices[index].answer is not none or @slices[index].request != answer.request { return false }
  @slices[index].answer = answer
  @settled = count_settled(@slices, @settled, @plan.tolerance)
  true
}

// Gives each unsettled slice a new start. One that moves loses its result and its old rough end.
pub fn Trajectory.restart(edit self, guesses: [Guess]) {
  require @settled > 0 and guesses.size == @slices.size - @settled
  proved require every offset, guess in guesses { guess.is_for(@slices[@settled + offset]) }
  claim keeps_settled_part(old self, self)
  claim every offset, guess in guesses {
    @slices[old @settled + offset].request.start == guess.start
  }

  claim every index, slice in old @slices {
    if @slices[index].request.start == slice.request.start {
      identical(@slices[index], slice)
    } else {
      @slices[index].answer is none
    }
  }

  for offset, guess in guesses {
    edit slice = @slices[@settled + offset]
    if slice.request.start != guess.start {
      request = Request { span: slice.request.span, start: guess.start }
      slice = Slice { request, rough: guess.rough }
    }
  }

  @settled = count_settled(@slices, @settled, @plan.tolerance)
}

// Any rough end that it has was computed over this slice's span, and from the new start.
pub spec fn Guess.is_for(self, slice: Slice) -> Bool {
  if @rough is some(estimate) {
    estimate.request.span == slice.request.span and estimate.request.start == @start
  }
}

// The first unsettled slice starts just where the settled part ends, so its result will settle it.
pub spec fn next_starts_exactly(path: Trajectory) -> Bool {
  0 <= path.settled < path.slices.size
    and (path.settled == 0
      or path.slices[path.settled - 1].answer?.end == path.slices[path.settled].request.start)
}

// It's still the same flight, and every slice that was settled is still settled and unchanged.
pub spec fn keeps_settled_part(before: Trajectory, after: Trajectory) -> Bool {
  identical(after.plan, before.plan)
    and after.settled >= before.settled
    and every index in 0..before.settled { identical(after.slices[index], before.slices[index]) }
}
