// The outside calculators: the accurate one, which is slow, and the analyst's own rough one.
import backoff
import system
import tasks
import ./messages { Answer, Request }
import ./numbers { Positive }
import ./spans { Span }
import ./state { State }

const first_pause = 500ms
const longest_pause = 10s

// An attempt that exited with an error or crashed: a line that says so, and all that's kept of its
// standard error.
pub data Exit { summary: Text, errors: Text }

pub port Calculator {
  calculate(request: Request) within forever -> answered(Answer) | exited(Exit) | failed(Text)
}

// It's a port of its own, so that nothing which it says can pass for the accurate one's answer.
pub port RoughCalculator {
  estimate(request: Request) within forever -> answered(Answer) | exited(Exit) | failed(Text)
}

// A rough end, which keeps the request that it was computed from. Only `ask_rough` makes one.
pub type Estimate { pub readonly request: Request, pub readonly end: State }

pub type Problem = exited(Exit) | failed(Text) | wrong_request | no_answer

pub Problem is Shown {
  fn text(self) -> LogLine {
    match self {
      :exited(exit) => system.unquoted_line(exit.summary)
      :failed(reason) => system.unquoted_line(reason)
      :wrong_request => "its answer is for another span or another starting state"
      :no_answer => "it didn't answer"
    }
  }
}

pub fn Problem.errors(self) -> Str {
  if self is :exited(exit) { exit.errors } else { "" }
}

fn checked(take answer: Answer, request: Request) -> Answer {
  if answer.request == request { answer } else { fail Problem.wrong_request }
}

fn ask_once(request: Request) -> Answer {
  claim if succeeds { result.request == request }

  match Calculator.calculate(request) {
    :answered(answer) => checked(answer, request)
    :exited(exit) => fail Problem.exited(exit)
    :failed(reason) => fail Problem.failed(reason)
    :timed_out | :canceled | :malformed => fail Problem.no_answer
  }
}

fn ask_rough_once(request: Request) -> Answer {
  match RoughCalculator.estimate(request) {
    :answered(answer) => checked(answer, request)
    :exited(exit) => fail Problem.exited(exit)
    :failed(reason) => fail Problem.failed(reason)
    :timed_out | :canceled | :malformed => fail Problem.no_answer
  }
}

// Fails with the last attempt's problem if the task is canceled, or if no attempt gives a result.
// Each failure is logged.
fn first_answer(
  name: LogLine,
  span: Span,
  attempts: Positive,
  attempt: fn() -> Answer fails Problem,
) -> Answer {
  var pauses = backoff.Backoff.new(attempts, first_pause, longest_pause)
  loop {
    answer = attempt() catch problem {
      if tasks.is_canceled() { fail problem }
      Log.line("{name} failed on seconds {span.from} to {span.to}: {problem}")
      if pauses.wait() { continue } else { fail problem }
    }

    return answer
  }
}

// The pause that `ask` makes after this many failures, for a caller that makes one attempt at a
// time.
pub fn pause_after(failures: Positive) -> Duration {
  backoff.with_jitter(
    backoff.delay_after(failures, first_pause, longest_pause),
    Random.below(1 << 32),
  )
}

pub fn ask(request: Request, attempts: Positive) -> Answer {
  claim if succeeds { result.request == request }
  claim before Calculator.calculate(asked) { identical(asked, request) }
  claim 1 <= Calculator.calculate.calls.size <= attempts

  // It returns the calculator's own answer, and never drops one that's for this request.
  claim if succeeds {
    any Calculator.calculate(_) returned :answered(given) { identical(given, result) }
  }

  claim every Calculator.calculate(_) returned reply {
    if reply is :answered(given) and given.request == request { succeeds }
  }

  first_answer("the calculator", request.span, attempts, () => ask_once(request))
}

pub fn ask_rough(request: Request, attempts: Positive) -> Estimate {
  claim if succeeds { result.request == request }
  claim before RoughCalculator.estimate(asked) { identical(asked, request) }
  claim 1 <= RoughCalculator.estimate.calls.size <= attempts

  // It sets no deadline and cancels nothing, so it can't stop the run.
  claim never uses tasks except [tasks.is_canceled, backoff.Backoff.wait, RoughCalculator.estimate]

  // It returns the end that the rough calculator gave for this very request.
  claim if succeeds {
    any RoughCalculator.estimate(_) returned :answered(given) {
      given.request == request and identical(given.end, result.end)
    }
  }

  answer =
    first_answer("the rough calculator", request.span, attempts, () => { ask_rough_once(request) })

  Estimate { request: answer.request, end: answer.end }
}
