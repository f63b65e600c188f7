// The outside calculators: the accurate one, which is slow, and the analyst's own rough one.
import backoff
import system
import tasks
import ./messages { Answer, Request }
import ./numbers { Positive }
import ./state { State }

const first_pause = 500ms
const longest_pause = 10s

// Why an attempt gave no answer that can be used. If it exited with an error or crashed, `errors`
// is all that's kept of its standard error.
pub data Problem { reason: Text, errors: Text = "" }

// What comes of one attempt, by either calculator.
pub type Reply = answered(Answer) | failed(Problem)

pub port Calculator {
  calculate(request: Request) within forever -> Reply
}

// It's a port of its own, so that nothing which it says can pass for the accurate one's answer.
pub port RoughCalculator {
  estimate(request: Request) within forever -> Reply
}

// A rough end, which keeps the request that it was computed from. Only `ask_rough` makes one.
pub type Estimate { pub readonly request: Request, pub readonly end: State }

// Takes the answer from a reply, if there was one and it's for this request. Otherwise it fails,
// and logs why unless the task is canceled.
fn answer_in(take reply: Reply?, request: Request, name: LogLine) -> Answer {
  problem = match take reply {
    some(:answered(answer)) if answer.request == request => return answer
    some(:answered(_)) => Problem {
      reason: "its answer is for another span or another starting state",
    }
    some(:failed(problem)) => problem
    none => Problem { reason: "it didn't answer" }
  }

  if not tasks.is_canceled() {
    reason = system.unquoted_line(problem.reason)
    Log.line("{name} failed on seconds {request.span.from} to {request.span.to}: {reason}")
  }

  fail problem
}

fn ask_once(request: Request) -> Answer {
  claim if succeeds { result.request == request }

  reply = if Calculator.calculate(request) is :ok(given) { some(given) } else { none }
  answer_in(reply, request, "the calculator")
}

// Fails with the last attempt's problem if the task is canceled, or if no attempt gives a result.
fn first_answer(attempts: Positive, attempt: fn() -> Answer fails Problem) -> Answer {
  var pauses = backoff.Backoff.new(attempts, first_pause, longest_pause)
  loop {
    return attempt() catch problem {
      if pauses.wait() { continue } else { fail problem }
    }
  }
}

// The pause that `ask` makes after this many failures, for a caller that makes one attempt at a
// time.
pub fn pause_after(failures: Positive) -> Duration {
  backoff.with_jitter(
    backoff.delay_after(failures, first_pause, longest_pause),
    Random.below(1 << 32),
  )
}

pub fn ask(request: Request, attempts: Positive) -> Answer {
  claim if succeeds { result.request == request }
  claim before Calculator.calculate(asked) { identical(asked, request) }
  claim 1 <= Calculator.calculate.calls.size <= attempts

  // It returns the calculator's own answer, and never drops one that's for this request.
  claim if succeeds {
    any Calculator.calculate(_) returned :ok(:answered(given)) { identical(given, result) }
  }

  claim every Calculator.calculate(_) returned reply {
    if reply is :ok(:answered(given)) and given.request == request { succeeds }
  }

  first_answer(attempts, () => ask_once(request))
}

pub fn ask_rough(request: Request, attempts: Positive) -> Estimate {
  claim if succeeds { result.request == request }
  claim before RoughCalculator.estimate(asked) { identical(asked, request) }
  claim 1 <= RoughCalculator.estimate.calls.size <= attempts

  // It sets no deadline and cancels nothing, so it can't stop the run.
  claim never uses tasks except [tasks.is_canceled, backoff.Backoff.wait, RoughCalculator.estimate]

  // It returns the end that the rough calculator gave for this very request.
  claim if succeeds {
    any RoughCalculator.estimate(_) returned :ok(:answered(given)) {
      given.request == request and identical(given.end, result.end)
    }
  }

  answer = first_answer(attempts, () => {
    reply = if RoughCalculator.estimate(request) is :ok(given) { some(given) } else { none }
    answer_in(reply, request, "the rough calculator")
  })

  Estimate { request: answer.request, end: answer.end }
}
