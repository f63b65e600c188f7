// One round, in which each slice that has no result is sent to the accurate calculator.
//
// The first unsettled slice has the first job, and keeps it while it pauses, so that nothing can
// delay its attempts. The later slices wait in a line. Every job that's free takes one attempt at a
// time from there, and puts a slice back if it fails.
import tasks
import ./calculator { Problem, Reply }
import ./messages { Answer, Request }
import ./numbers { Positive }
import ./trajectory { Trajectory, keeps_settled_part, next_starts_exactly }
import ./turns { Line, Turn, Turns }

// A result, and the index of the slice that it's for.
data SliceResult { index: Int, answer: Answer }

// What came of the first unsettled slice, and the results for later ones in no particular order.
data Round { first: Reply, later: List<SliceResult> }

// The calculator was asked for the first unsettled slice, from its present start and with all of
// its attempts, and gave no result.
pub spec fn went_unanswered(path: Trajectory, attempts: Positive) -> Bool {
  path.settled < path.slices.size
    and calculator.ask(path.slices[path.settled].request, attempts) failed _
}

spec fn were_given(results: [SliceResult]) -> Bool {
  every found in results { calculator.was_given(found.answer) }
}

// It says only what the calculator did.
spec fn Round.is_true_of(self, path: Trajectory, attempts: Positive) -> Bool {
  were_given(@later) and match @first {
    :answered(answer) => calculator.was_given(answer)
    :failed(_) => went_unanswered(path, attempts)
  }
}

// Runs a round and records its results. That's done only once all the calls have ended, so the path
// doesn't depend on their order. Returns the first unsettled slice's last problem, if it failed.
pub fn refine(edit path: Trajectory, jobs: Positive, attempts: Positive) -> Problem? {
  proved require next_starts_exactly(path)
  claim keeps_settled_part(old path, path)

  // Another slice settles, unless the calculator gave no result for the first unsettled one.
  claim if result is none {
    path.settled > old path.settled
  } else {
    went_unanswered(path, attempts)
  }

  // Only `take_turns` takes from the line, so its claims cover every turn.
  claim never uses Turns except [take_turns]

  // It sets no deadline, and cancels only the calls that it starts.
  claim never uses tasks except [
    tasks.all,
    tasks.map_index,
    tasks.cancel_siblings,
    tasks.sleep,
    tasks.is_canceled,
    calculator.ask_once,
  ]

  round = run_jobs(path, jobs, attempts)
  record_later(edit path, round.later)
  match round.first {
    :answered(answer) => record(edit path, path.settled, answer)
    :failed(problem) => return problem
  }

  none
}

// Runs the jobs side by side, and gathers what they found.
fn run_jobs(path: Trajectory, jobs: Positive, attempts: Positive) -> Round {
  proved require path.settled < path.slices.size
  claim result.is_true_of(path, attempts)

  // Each later slice that has no result is put in the line, and some job works through it.
  claim before Line.new(waiting, _) {
    every index in path.settled + 1..path.slices.size {
      waiting.has(index) == (path.slices[index].answer is none)
    }
  }

  claim result.first is :failed(_) or take_turns returned _

  indexes = List.filled_by(path.slices.size, index => index)
  waiting = indexes.filter(index => index > path.settled and path.slices[index].answer is none)
  var (others, round) = with Turns = Line.new(waiting, attempts) {
    // `all` starts its last function first, so the first unsettled slice is sent before the others.
    tasks.all(
      () => tasks.map_index(min(jobs - 1, waiting.size), _ => take_turns(path)),
      () => first_job(path, attempts),
    )
  }

  prove every results in others { were_given(results) }
  for results in take others {
    invariant round.is_true_of(path, attempts)

    round.later.append(results)
  }

  round
}

// Makes all the attempts at the first unsettled slice, and then joins the other jobs.
fn first_job(path: Trajectory, attempts: Positive) -> Round {
  require path.settled < path.slices.size
  claim result.is_true_of(path, attempts)

  answer = calculator.ask(path.slices[path.settled].request, attempts) catch problem {
    // A later slice may fail just because its start is a poor guess, and the next round mends
    // that. But this one's start is final, and nothing can settle without it.
    tasks.cancel_siblings()
    return Round { first: :failed(problem), later: [] }
  }

  Round { first: :answered(answer), later: take_turns(path) }
}

// Works on whichever later slice has its turn.
fn take_turns(path: Trajectory) -> List<SliceResult> {
  claim were_given(result)

  // It takes each turn that it's handed, from the slice's present start.
  claim after Turns.next(_) returned :ready(turn) { take_turn(turn: turn) called }
  claim before take_turn(request, turn) {
    last Turns.next returned :ready(turn)
      and identical(path.slices.get(turn.index)?.request, request)
  }

  // Unless the round is stopped, it only ends once the line is done. Other jobs may have ended by
  // the time it puts a slice back, so it then stays until the line is done again.
  claim is_stopped returned true or last Turns.next returned :done
  claim after Turns.put_back(_, _) returned _ {
    is_stopped returned true or Turns.next returned :done
  }

  var results = List<SliceResult>()
  while not is_stopped() {
    match Turns.next(Clock.monotonic()) {
      :ready(turn) => {
        slice = path.slices.get(turn.index) else panic("only slices get turns")
        answer = take_turn(slice.request, turn) else continue
        results.push(SliceResult { index: turn.index, answer })
      }
      :wait(time) => _ = tasks.sleep(time)
      :done => break
    }
  }

  results
}

// Whether a signal has come, or the first unsettled slice has failed. It's a function so that
// claims can ask about its calls.
fn is_stopped() -> Bool { tasks.is_canceled() }

// Makes one attempt at a later slice.
fn take_turn(request: Request, turn: Turn) -> Answer? {
  claim calculator.ask_once.calls.size == 1
  claim before calculator.ask_once(asked) { identical(asked, request) }

  // A slice that fails is put back for its next attempt, until it has had all of them.
  claim (result is none) == calculator.ask_once failed _
  claim Turns.put_back.calls.size
    == if result is none and turn.attempt.number < turn.attempt.limit { 1 } else { 0 }
  claim before Turns.put_back(next, _) {
    next.index == turn.index and next.attempt.follows(turn.attempt)
  }

  calculator.ask_once(request) catch _ {
    retry = try turn.attempt.retry()
    Turns.put_back(Turn { ..turn, attempt: retry.attempt }, Clock.monotonic() + retry.pause)
    none
  }
}

// Nothing settles here, since the first unsettled slice has no result yet.
fn record_later(edit path: Trajectory, results: [SliceResult]) {
  proved require next_starts_exactly(path)
  claim changes_only_later_slices(old path, path)

  for found in results {
    if found.index <= path.settled { panic("only later slices get turns") }
    record(edit path, found.index, found.answer)
  }
}

spec fn changes_only_later_slices(before: Trajectory, after: Trajectory) -> Bool {
  keeps_settled_part(before, after)
    and after.settled == before.settled
    and next_starts_exactly(after)
    and identical(after.slices[after.settled], before.slices[after.settled])
}

inline fn record(edit path: Trajectory, index: Int, take answer: Answer) {
  if not (0 <= index < path.slices.size and path.record(index, answer)) {
    panic("no slice moves during a round")
  }
}
