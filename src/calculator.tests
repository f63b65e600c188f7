import sim
import tasks
import ./samples { no_license, on_line }
import ./spans { Span }

// Fails at once, and notes when it was asked.
shared type BrokenCalculator { asked_at: List<MonotonicTime> = [] }

BrokenCalculator is Calculator {
  fn calculate(edit self, _request: Request) -> Calculator.calculate {
    @asked_at.push(Clock.monotonic())
    :ok(:failed(no_license))
  }
}

with Calculator = BrokenCalculator {}

fn request() -> Request {
  Request { span: Span { from: 0, to: 3 }, start: on_line(1.0) }
}

test "the pause between attempts starts at up to half a second, and doubles up to 10 seconds" {
  sim.set_max_delay(0ms)
  longest_pauses = [500ms, 1s, 2s, 4s, 8s, 10s, 10s, 10s]
  expect ask(request(), longest_pauses.size + 1) fails no_license

  // Each is shortened by up to half, so that slices that failed together don't retry together.
  times = Calculator.asked_at
  for index, longest in longest_pauses {
    expect longest / 2 <= times[index + 1] - times[index] <= longest
  }

  expect Clock.monotonic() == times[longest_pauses.size]
}

test "a cancel during a pause ends the attempts" {
  expect tasks.limit_waits(100ms, () => ask(request(), 9)) fails no_license
  expect Calculator.asked_at.size == 1
}

// Gives the answer that it holds, whatever it's asked.
data Stuck { answer: Answer }

Stuck is RoughCalculator {
  fn estimate(self, _request: Request) -> RoughCalculator.estimate { :ok(:answered(@answer)) }
}

fn stuck() -> Stuck {
  Stuck { answer: Answer { request: request(), end: on_line(2.0) } }
}

test "a rough calculator that fails is tried again" with RoughCalculator = stuck() {
  RoughCalculator.estimate.answer_next(:ok(:failed(no_license)))
  expect ask_rough(request(), 2) == Estimate { request: request(), end: on_line(2.0) }
  expect RoughCalculator.estimate.calls.size == 2 and Calculator.asked_at.is_empty()
}

test "a rough end for another span or another start is refused" with RoughCalculator = stuck() {
  other = each(
    Request { ..request(), span: Span { from: 0, to: 4 } },
    Request { ..request(), start: on_line(1.000000000000001) },
  )
  expect ask_rough(other, 3) fails Problem {
    reason: "its answer is for another span or another starting state",
    errors: "",
  }

  expect RoughCalculator.estimate.calls.size == 3
}
