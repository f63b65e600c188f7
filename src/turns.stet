// The order in which a round's later slices get a job. A slice that's pausing between attempts only
// has a place here, so it holds no job and no task, however many such slices there are.
import ./numbers { Positive }
import ./retries { Attempt }

// One attempt at the slice that has this index.
pub data Turn { index: Int, attempt: Attempt }

pub type Next = ready(Turn) | wait(Duration) | done

data Pause { until: MonotonicTime, turn: Turn }

pub type Line { attempts: Positive, untried: List<Int>, pausing: Heap<Pause> = Heap() }

pub shared port Turns = Line { next, put_back }

pub fn Line.new(indexes: [Int], attempts: Positive) -> Line {
  Line { attempts, untried: indexes.reversed() }
}

fn ends_sooner(a: Pause, b: Pause) -> Bool { a.until < b.until }

// A slice whose pause is over goes first, and then the earliest that hasn't been tried.
fn Line.next(edit self, now: MonotonicTime) -> Next {
  if @pausing.peek()?.until is some(until)
      and until <= now
      and @pausing.pop(ends_sooner) is some(pause) {
    return :ready(pause.turn)
  }

  if @untried.pop() is some(index) {
    return :ready(Turn { index, attempt: Attempt.first(@attempts) })
  }

  if @pausing.peek() is some(pause) { :wait(pause.until - now) } else { :done }
}

fn Line.put_back(edit self, turn: Turn, until: MonotonicTime) {
  @pausing.push(Pause { until, turn }, ends_sooner)
}
