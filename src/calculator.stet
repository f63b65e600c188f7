// The outside calculator, which is accurate but slow.
import system
import tasks
import ./trajectory { Answer, Request }

pub port Calculator {
  calculate(request: Request) within forever -> answered(Answer) | failed(Text)
}

pub type Problem = failed(Text) | wrong_request | no_answer

pub Problem is Shown {
  fn text(self) -> LogLine {
    match self {
      :failed(reason) => system.unquoted_line(reason)
      :wrong_request => "its answer is for another span or another starting state"
      :no_answer => "it didn't answer"
    }
  }
}

fn ask_once(request: Request) -> Answer {
  claim if succeeds { result.request == request }

  match Calculator.calculate(request) {
    :answered(answer) => if answer.request == request { answer } else { fail Problem.wrong_request }
    :failed(reason) => fail Problem.failed(reason)
    :timed_out | :canceled | :malformed => fail Problem.no_answer
  }
}

// Returns none if the task is canceled, or if the calculator gives no result, which is logged.
pub fn ask(request: Request) -> Answer? {
  claim if result is some(answer) { answer.request == request }

  ask_once(request) catch problem {
    if not tasks.is_canceled() {
      span = request.span
      Log.line("the calculator failed on seconds {span.from} to {span.to}: {problem}")
    }

    return none
  }
}
