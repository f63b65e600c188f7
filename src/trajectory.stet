// A flight's slices, each with the state that it starts from.
import json { Json }
import ./flight { Flight }
import ./spans { Span }
import ./state { State }

// What the accurate calculator is asked for: the path over this span, from this state.
pub data Request { span: Span, start: State }

pub Request is Json

pub data RoughPassFailed { span: Span }

RoughPassFailed is Shown {
  fn text(self) -> LogLine {
    "the rough pass breaks down between seconds {@span.from} and {@span.to}"
  }
}

// Gives each slice its first starting state.
pub fn rough_pass(plan: Flight) -> List<Request> {
  var requests = List<Request>(), start = plan.start
  for span in spans.split(plan.duration, plan.slices) {
    requests.push(Request { span, start })
    if span.to < plan.duration {
      start = plan.gravity.fly(start, span) else fail RoughPassFailed { span }
    }
  }

  requests
}
