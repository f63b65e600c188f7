import sim
import ./calculator { Calculator, RoughCalculator }
import ./samples { Creeping, Unwanted, no_license, on_line, resting }

with RoughCalculator = Unwanted {}

test "slices are sent earliest first, however many jobs there are" with Calculator = Creeping {} {
  var path = resting(5, 1)
  expect refine(edit path, jobs: each(1, 3, 9), attempts: 1) is none
  expect Calculator.calculate.calls.map(call => call.args.request.span.from) == [0, 1, 2, 3, 4]
}

test "slices that fail at once don't wait for each other's pauses" with Calculator = Creeping {} {
  var path = resting(200, 1)
  first = Answer { request: path.slices[0].request, end: on_line(2.0) }
  Calculator.calculate.answer_next(:ok(:answered(first)))

  for _ in 0..3 * 199 { Calculator.calculate.answer_next(:ok(:failed(no_license))) }

  began = Clock.monotonic()
  _ = refine(edit path, jobs: 4, attempts: 3)
  expect path.settled == 1 and Clock.monotonic() - began < 3s
}

type UpToFive = Int where 0 <= it <= 5

// How long each attempt at a slice takes, in steps of 300 ms, and how many of them fail.
data Habit { length: UpToFive, failures: UpToFive }

data Attempt { slice: Int, began: MonotonicTime, ends: MonotonicTime }

shared type Timed { habits: List<Habit>, attempts: List<Attempt> = [] }

Timed is Calculator {
  fn calculate(edit self, request: Request) -> Calculator.calculate {
    slice = request.span.from
    habit = @habits[slice]
    is_failure = @attempts.count(earlier => earlier.slice == slice) < habit.failures
    began = Clock.monotonic()
    @attempts.push(Attempt { slice, began, ends: began + 300ms * habit.length })
    Sim.delay(300 * habit.length)
    if is_failure {
      :ok(:failed(no_license))
    } else {
      :ok(:answered(Answer { request, end: on_line(1.0) }))
    }
  }
}

// The first slice keeps its job from its first attempt to its last, and the others only as they
// run.
fn jobs_in_use(attempts: [Attempt], now: MonotonicTime) -> Int {
  attempts.count(other => other.slice > 0 and other.began <= now < other.ends)
    + if attempts.any(other => other.slice == 0 and now < other.ends) { 1 } else { 0 }
}

test "each slice gets its attempts and pauses, and waits only while every job is in use" (
  first: Habit,
  later: List<Habit>,
  more_jobs: UpToFive,
  retries: UpToFive,
) with Calculator = Timed { habits: [first] + later } {
  sim.set_max_delay(0ms)
  jobs = 1 + more_jobs
  var path = resting(1 + later.size, 1)
  began = Clock.monotonic()
  failure = refine(edit path, jobs, attempts: 1 + retries)
  attempts = Calculator.attempts

  // The round ends with its last attempt, or with the first slice's last failure.
  is_dropped = first.failures > retries
  expect failure == if is_dropped { some(no_license) } else { none }
  expect Clock.monotonic()
    == attempts.filter(one => one.slice == 0 or not is_dropped).map(one => one.ends).max()

  longest_pauses = [0s, 500ms, 1s, 2s, 4s, 8s]
  for slice, habit in Calculator.habits {
    own = attempts.filter(one => one.slice == slice)
    if slice == 0 or not is_dropped {
      expect own.size == 1 + min(habit.failures, retries)
      expect (path.slices[slice].answer is none) == (habit.failures > retries)
    }

    for number, attempt in own {
      paused_at = if number == 0 { began } else { own[number - 1].ends }
      due_by = paused_at + longest_pauses[number]
      expect attempt.began - paused_at >= longest_pauses[number] / 2
      expect slice > 0 or attempt.began <= due_by
      expect jobs_in_use(attempts, attempt.began) <= jobs
      for now in [due_by] + attempts.map(other => other.ends) {
        if due_by <= now < attempt.began { expect jobs_in_use(attempts, now) == jobs }
      }
    }
  }
}
