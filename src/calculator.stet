// The outside calculator, which is accurate but slow.
import backoff
import system
import tasks
import ./spans { Positive }
import ./trajectory { Answer, Request }

pub port Calculator {
  calculate(request: Request) within forever -> answered(Answer) | failed(Text)
}

pub type Problem = failed(Text) | wrong_request | no_answer

pub Problem is Shown {
  fn text(self) -> LogLine {
    match self {
      :failed(reason) => system.unquoted_line(reason)
      :wrong_request => "its answer is for another span or another starting state"
      :no_answer => "it didn't answer"
    }
  }
}

fn ask_once(request: Request) -> Answer {
  claim if succeeds { result.request == request }

  match Calculator.calculate(request) {
    :answered(answer) => if answer.request == request { answer } else { fail Problem.wrong_request }
    :failed(reason) => fail Problem.failed(reason)
    :timed_out | :canceled | :malformed => fail Problem.no_answer
  }
}

// Returns none if the task is canceled, or if no attempt gives a result. Each failure is logged.
pub fn ask(request: Request, attempts: Positive) -> Answer? {
  claim if result is some(answer) { answer.request == request }
  claim before Calculator.calculate(asked) { identical(asked, request) }
  claim 1 <= Calculator.calculate.calls.size <= attempts

  // It returns the calculator's own answer, and never drops one that's for this request.
  claim if result is some(answer) {
    any Calculator.calculate(_) returned :answered(given) { identical(given, answer) }
  }

  claim every Calculator.calculate(_) returned reply {
    if reply is :answered(given) and given.request == request { result is not none }
  }

  var pauses = backoff.Backoff.new(max_attempts: attempts, first_delay: 500ms)
  loop {
    answer = ask_once(request) catch problem {
      if tasks.is_canceled() { return none }
      span = request.span
      Log.line("the calculator failed on seconds {span.from} to {span.to}: {problem}")
      if pauses.wait() { continue } else { return none }
    }

    return answer
  }
}
