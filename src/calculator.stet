// The outside calculators: the accurate one, which is slow, and the analyst's own rough one.
import system
import tasks
import ./messages { Answer, Request }
import ./numbers { Positive }
import ./retries
import ./state { State }

// Why an attempt gave no answer that can be used. If it exited with an error or crashed, `errors`
// is all that's kept of its standard error.
pub data Problem { reason: Text, errors: Text = "" }

// What comes of one attempt, by either calculator.
pub type Reply = answered(Answer) | failed(Problem)

pub port Calculator {
  calculate(request: Request) within forever -> Reply
}

// It's a port of its own, so that nothing which it says can pass for the accurate one's answer.
pub port RoughCalculator {
  estimate(request: Request) within forever -> Reply
}

// A rough end, which keeps the request that it was computed from. Only `ask_rough` makes one.
pub type Estimate { pub readonly request: Request, pub readonly end: State }

// The accurate calculator gave this very answer.
pub spec fn was_given(answer: Answer) -> Bool {
  any Calculator.calculate(_) returned :ok(:answered(given)) { identical(given, answer) }
}

spec fn was_answered(request: Request) -> Bool {
  any Calculator.calculate(_) returned :ok(:answered(given)) { given.request == request }
}

// Takes the answer from a reply, if there was one and it's for this request. Otherwise it fails,
// and logs why unless the task is canceled.
fn answer_in(take reply: Reply?, request: Request, name: LogLine) -> Answer {
  problem = match take reply {
    some(:answered(answer)) if answer.request == request => return answer
    some(:answered(_)) => Problem {
      reason: "its answer is for another span or another starting state",
    }
    some(:failed(problem)) => problem
    none => Problem { reason: "it didn't answer" }
  }

  if not tasks.is_canceled() {
    reason = system.unquoted_line(problem.reason)
    Log.line("{name} failed on seconds {request.span.from} to {request.span.to}: {reason}")
  }

  fail problem
}

// Makes one attempt, for a caller that has other work to do during the pauses.
pub fn ask_once(request: Request) -> Answer {
  claim Calculator.calculate.calls.size == 1
  claim before Calculator.calculate(asked) { identical(asked, request) }

  // It returns the calculator's own answer for this request, and never drops one.
  claim if succeeds { result.request == request and was_given(result) }
  claim if fails { not was_answered(request) }

  reply = if Calculator.calculate(request) is :ok(given) { some(given) } else { none }
  answer_in(reply, request, "the calculator")
}

// Makes up to this many attempts, and fails with the problem of the last one that it made.
pub fn ask(request: Request, attempts: Positive) -> Answer {
  claim before Calculator.calculate(asked) { identical(asked, request) }
  claim 1 <= Calculator.calculate.calls.size <= attempts

  // It only gives up before its last attempt if a pause is cut short.
  claim succeeds or Calculator.calculate.calls.size == attempts or retries.pause returned false

  // It returns the calculator's own answer for this request, and never drops one.
  claim if succeeds { result.request == request and was_given(result) }
  claim if fails { not was_answered(request) }

  retries.until_success(attempts, () => ask_once(request))
}

// Asks the rough calculator as `ask` does the accurate one, and keeps only the end.
pub fn ask_rough(request: Request, attempts: Positive) -> Estimate {
  claim if succeeds { result.request == request }
  claim before RoughCalculator.estimate(asked) { identical(asked, request) }
  claim 1 <= RoughCalculator.estimate.calls.size <= attempts

  // It sets no deadline and cancels nothing, so it can't stop the run.
  claim never uses tasks except [tasks.is_canceled, tasks.sleep, RoughCalculator.estimate]

  // It returns the end that the rough calculator gave for this very request.
  claim if succeeds {
    any RoughCalculator.estimate(_) returned :ok(:answered(given)) {
      given.request == request and identical(given.end, result.end)
    }
  }

  answer = retries.until_success(attempts, () => {
    reply = if RoughCalculator.estimate(request) is :ok(given) { some(given) } else { none }
    answer_in(reply, request, "the rough calculator")
  })

  Estimate { request: answer.request, end: answer.end }
}
