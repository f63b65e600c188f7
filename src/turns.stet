// The order in which a round's later slices get a job. A slice that's pausing between attempts only
// has a place here, so it holds no job and no task, however many such slices there are.
import ./numbers { Positive }
import ./retries { Attempt }

// One attempt at the slice that has this index.
pub data Turn { index: Int, attempt: Attempt }

pub type Next = ready(Turn) | wait(Duration) | done

data Pause { until: MonotonicTime, turn: Turn }

pub type Line { first_attempt: Attempt, untried: List<Int>, pausing: Heap<Pause> = Heap() }
  claim is_heap(@pausing.items(), ends_sooner)

pub shared port Turns = Line { next, put_back }

// How many times this turn is in the line.
spec fn Line.count(self, turn: Turn) -> Int {
  @pausing.items().count(pause => pause.turn == turn)
    + if turn.attempt == @first_attempt { @untried.count(index => index == turn.index) } else { 0 }
}

pub fn Line.new(indexes: [Int], attempts: Positive) -> Line {
  // Each of these slices is in the line, for the first of all its attempts.
  claim every turn: Turn {
    result.count(turn)
      == if turn.attempt.number == 1 and turn.attempt.limit == attempts {
        indexes.count(index => index == turn.index)
      } else {
        0
      }
  }

  Line { first_attempt: Attempt.first(attempts), untried: indexes.reversed() }
}

fn ends_sooner(a: Pause, b: Pause) -> Bool { a.until < b.until }

// A slice whose pause is over goes first, and then the earliest that hasn't been tried.
fn Line.next(edit self, now: MonotonicTime) -> Next {
  // A turn leaves the line only by being handed out, and the line isn't done while it has one.
  claim every turn: Turn {
    @count(turn) == (old self).count(turn) - if result == :ready(turn) { 1 } else { 0 }
  }

  claim if result is :done {
    every turn: Turn { @count(turn) == 0 }
  }

  // No job is told to wait past the end of a pause.
  claim if result is :wait(time) {
    every pause in @pausing.items() { 0s < time <= pause.until - now }
  }

  if @pausing.peek()?.until is some(until)
      and until <= now
      and @pausing.pop(ends_sooner) is some(pause) {
    return :ready(pause.turn)
  }

  if @untried.pop() is some(index) { return :ready(Turn { index, attempt: @first_attempt }) }
  if @pausing.peek() is some(pause) { :wait(pause.until - now) } else { :done }
}

fn Line.put_back(edit self, turn: Turn, until: MonotonicTime) {
  claim every other: Turn {
    @count(other) == (old self).count(other) + if other == turn { 1 } else { 0 }
  }

  @pausing.push(Pause { until, turn }, ends_sooner)
}
