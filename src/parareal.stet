// Refines the slices in parallel and corrects their starts, round after round.
import tasks
import ./calculator
import ./correction
import ./messages { Answer, Request }
import ./numbers { Positive }
import ./stopping
import ./trajectory { Trajectory, keeps_settled_part, next_starts_exactly }
import ./turns { Line, Turn, Turns }

pub data Limits {
  jobs: Positive,      // how many slices the calculator may work on at once
  attempts: Positive,  // for each slice, in each round and each correction
  max_rounds: Positive? = none,
}

pub type Outcome = settled | round_limit | calculator_failed | interrupted

// `errors` is the standard error of the attempt that ended the run, if that exited with an error or
// crashed.
pub data Ending { outcome: Outcome, rounds: Int, errors: Text = "" }

// A result, and the index of the slice that it's for.
data SliceResult { index: Int, answer: Answer }

// What one job got done in a round. Only the first job works on the first unsettled slice, and has
// its result or its last attempt's errors.
data Work { first: Answer? = none, errors: Text = "", later: List<SliceResult> = [] }

// The calculator was asked for the first unsettled slice, from its present start and with all of
// its attempts, and gave no result.
spec fn went_unanswered(path: Trajectory, attempts: Positive) -> Bool {
  path.settled < path.slices.size
    and calculator.ask(path.slices[path.settled].request, attempts) failed _
}

// Makes one attempt at a later slice.
fn take_turn(request: Request, turn: Turn) -> Answer? {
  // A slice that fails is put back for its next attempt, until it has had all of them.
  claim (Turns.put_back called) == (result is none and turn.attempt.number < turn.attempt.limit)
  claim before Turns.put_back(next, _) {
    next.index == turn.index and next.attempt.follows(turn.attempt)
  }

  claim calculator.ask_once.calls.size == 1

  calculator.ask_once(request) catch _ {
    retry = try turn.attempt.retry()
    Turns.put_back(Turn { ..turn, attempt: retry.attempt }, Clock.monotonic() + retry.pause)
    none
  }
}

// Works on whichever later slice has its turn. It may end once the line is empty, since a job that
// puts a slice back is then free to take it again.
fn take_turns(path: Trajectory) -> List<SliceResult> {
  claim every found in result { calculator.was_given(found.answer) }

  var results = List<SliceResult>()
  while not tasks.is_canceled() {
    match Turns.next(Clock.monotonic()) {
      :ready(turn) => {
        slice = path.slices.get(turn.index) else panic("only slices get turns")
        answer = take_turn(slice.request, turn) else continue
        results.push(SliceResult { index: turn.index, answer })
      }
      :wait(time) => _ = tasks.sleep(time)
      :done => break
    }
  }

  results
}

// The first unsettled slice keeps its job while it pauses, so that nothing can delay its attempts.
fn first_job(path: Trajectory, attempts: Positive) -> Work {
  require path.settled < path.slices.size
  claim if result.first is some(answer) {
    calculator.was_given(answer)
  } else {
    went_unanswered(path, attempts)
  }

  first = calculator.ask(path.slices[path.settled].request, attempts) catch problem {
    // A later slice may fail just because its start is a poor guess, and the next round mends
    // that. But this one's start is final, and nothing can settle without it.
    tasks.cancel_siblings()
    return Work { errors: problem.errors }
  }

  Work { first, later: take_turns(path) }
}

// Sends each slice that has no result to the calculator. Results are recorded only once all the
// calls have ended, so the path doesn't depend on their order. If the first unsettled slice fails,
// this returns its last attempt's errors.
fn refine(edit path: Trajectory, limits: Limits) -> Text {
  proved require next_starts_exactly(path)
  claim keeps_settled_part(old path, path)

  // Another slice settles, unless the calculator gave no result for the first unsettled one.
  claim path.settled > old path.settled or went_unanswered(path, limits.attempts)

  // It sets no deadline, and cancels only the calls that it starts.
  claim never uses tasks except [
    tasks.map_index,
    tasks.cancel_siblings,
    tasks.sleep,
    tasks.is_canceled,
    calculator.ask,
    calculator.ask_once,
  ]

  indexes = List.filled_by(path.slices.size, index => index)
  waiting = indexes.filter(index => index > path.settled and path.slices[index].answer is none)
  jobs = with Turns = Line.new(waiting, limits.attempts) {
    tasks.map_index(min(limits.jobs, 1 + waiting.size), job => {
      if job == 0 { return first_job(path, limits.attempts) }
      Work { later: take_turns(path) }
    })
  }

  prove every work in jobs {
    every found in work.later { calculator.was_given(found.answer) }
  }

  prove if jobs[0].first is some(answer) { calculator.was_given(answer) }
  prove jobs[0].first is not none or went_unanswered(path, limits.attempts)

  if jobs[0].first is some(answer) { record(edit path, path.settled, answer) }
  spec after_first = path
  for work in jobs {
    invariant keeps_starts_and_settled_part(after_first, path)

    for found in work.later {
      invariant keeps_starts_and_settled_part(after_first, path)

      record(edit path, found.index, found.answer)
    }
  }

  jobs[0].errors
}

spec fn keeps_starts_and_settled_part(before: Trajectory, after: Trajectory) -> Bool {
  keeps_settled_part(before, after) and every index, slice in before.slices {
    identical(after.slices[index].request, slice.request)
  }
}

inline fn record(edit path: Trajectory, index: Int, take answer: Answer) {
  if not (0 <= index < path.slices.size and path.record(index, answer)) {
    panic("no slice moves during a round")
  }
}

// Works until every slice is settled, or something stops it. It doesn't correct the starts after
// its last round, so that the path keeps that round's results and mismatches.
pub fn solve(edit path: Trajectory, limits: Limits) -> Ending {
  proved require next_starts_exactly(path)
  claim keeps_settled_part(old path, path)
  claim (result.outcome == :settled) == (path.settled == path.slices.size)
  claim result.rounds == refine.calls.size
  claim 1 <= result.rounds <= path.slices.size
  claim if limits.max_rounds is some(most) { result.rounds <= most }

  // Each result that it records is one that the calculator gave.
  claim before Trajectory.record(_, _, answer) { calculator.was_given(answer) }

  // It only blames the round limit or the calculator if that is what stopped it.
  claim if result.outcome == :round_limit { limits.max_rounds == result.rounds }
  claim if result.outcome == :calculator_failed { went_unanswered(path, limits.attempts) }

  // It's only interrupted if a stop was requested, and it can't bring that about itself.
  claim if result.outcome == :interrupted { last stopping.is_requested returned true }
  claim never uses tasks except [stopping.is_requested, correction.correct, refine]

  // Nor does it give up by cutting a slice's attempts, or by a panic, even in a correction.
  claim before Line.new(_, attempts) { attempts == limits.attempts }
  claim before calculator.ask_rough(_, attempts) { attempts == limits.attempts }
  claim never panics except [take_turns, record]

  var rounds = 0
  loop {
    // Each round so far has settled a slice, and the next result will settle another.
    invariant rounds == refine.calls.size and rounds <= path.settled and next_starts_exactly(path)

    settled_before = path.settled
    errors = refine(edit path, limits)
    rounds += 1
    Log.line("round {rounds}: {path.settled} of {path.slices.size} slices are settled")

    if path.is_settled() { return Ending { outcome: :settled, rounds } }
    if stopping.is_requested() { return Ending { outcome: :interrupted, rounds } }
    if path.settled == settled_before {
      return Ending { outcome: :calculator_failed, rounds, errors }
    }

    if limits.max_rounds == rounds { return Ending { outcome: :round_limit, rounds } }
    if not correction.correct(edit path, limits.attempts) {
      return Ending { outcome: :interrupted, rounds }
    }
  }
}
