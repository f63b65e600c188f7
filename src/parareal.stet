// Refines the slices in parallel and corrects their starts, round after round.
import tasks
import ./calculator
import ./correction
import ./spans { Positive }
import ./stopping
import ./trajectory { Trajectory, keeps_settled_part, next_starts_exactly }

pub data Limits {
  jobs: Positive,          // how many slices the calculator may work on at once
  attempts: Positive = 1,  // for each slice, in each round and each correction
  max_rounds: Positive? = none,
}

pub type Outcome = settled | round_limit | calculator_failed | interrupted

pub data Ending { outcome: Outcome, rounds: Int }

// The calculator was asked for the first unsettled slice, from its present start, and gave no
// result.
spec fn went_unanswered(path: Trajectory) -> Bool {
  path.settled < path.slices.size
    and calculator.ask(path.slices[path.settled].request) returned none
}

// Sends each slice that has no result to the calculator. Results are recorded only once all the
// calls have ended, so the path doesn't depend on their order.
fn refine(edit path: Trajectory, limits: Limits) {
  proved require next_starts_exactly(path)
  claim keeps_settled_part(old path, path)

  // Another slice settles, unless the calculator gave no result for the first unsettled one.
  claim path.settled > old path.settled or went_unanswered(path)

  // It sets no deadline, and cancels only the calls that it starts.
  claim never uses tasks except [tasks.map, tasks.cancel_siblings, calculator.ask]

  indexes = List.filled_by(path.slices.size, index => index)
  waiting = indexes.filter(index => path.slices[index].answer is none)

  // The first unsettled slice is among those that are sent.
  prove indexes[path.settled] == path.settled
  prove path.slices[path.settled].answer is none
  spec first = waiting.find(path.settled) else 0

  answers = tasks.map(waiting, max_tasks: limits.jobs, index => {
    answer = calculator.ask(path.slices[index].request, limits.attempts)

    // A later slice may fail just because its start is a poor guess, and the next round mends
    // that. But this one's start is final, and nothing can settle without it.
    if answer is none and index == path.settled { tasks.cancel_siblings() }
    answer
  })

  // Without this, `solve` needs a long search to show where each recorded result came from.
  prove every answer in answers {
    if answer is some(kept) {
      any calculator.ask(_, _) returned some(given) { identical(given, kept) }
    }
  }

  // If it has no result here, the calculator gave none. Otherwise the loop below settles it.
  prove 0 <= first < waiting.size and waiting[first] == path.settled
  prove every at, answer in answers {
    answer is not none or calculator.ask(path.slices[waiting[at]].request) returned none
  }

  prove answers[first] is not none or went_unanswered(path)
  for at, index in waiting {
    invariant keeps_settled_part(old path, path)
    invariant if at > first and answers[first] is not none { path.settled > old path.settled }
    invariant identical(
      path.slices[old path.settled].request,
      old path.slices[path.settled].request,
    )

    answer = answers[at] else continue
    if not path.record(index, answer) { panic("no slice moves during a round") }
  }
}

// Works until every slice is settled, or something stops it. It doesn't correct the starts after
// its last round, so that the path keeps that round's results and mismatches.
pub fn solve(edit path: Trajectory, limits: Limits) -> Ending {
  proved require next_starts_exactly(path)
  claim keeps_settled_part(old path, path)
  claim (result.outcome == :settled) == (path.settled == path.slices.size)
  claim result.rounds == refine.calls.size
  claim 1 <= result.rounds <= path.slices.size
  claim if limits.max_rounds is some(most) { result.rounds <= most }

  // Each result that it records is one that the calculator gave.
  claim before Trajectory.record(_, _, answer) {
    any calculator.ask(_, _) returned some(given) { identical(given, answer) }
  }

  // It only blames the round limit or the calculator if that is what stopped it.
  claim if result.outcome == :round_limit { limits.max_rounds == result.rounds }
  claim if result.outcome == :calculator_failed { went_unanswered(path) }

  // It's only interrupted if a stop was requested, and it can't bring that about itself.
  claim if result.outcome == :interrupted { last stopping.is_requested returned true }
  claim never uses tasks except [stopping.is_requested, correction.correct, refine]

  // Nor does it give up by cutting a slice's attempts, or by a panic, even in a correction.
  claim before calculator.ask(_, attempts) { attempts == limits.attempts }
  claim before calculator.ask_rough(_, attempts) { attempts == limits.attempts }
  claim never panics except [refine]

  var rounds = 0
  loop {
    // Each round so far has settled a slice, and the next result will settle another.
    invariant rounds == refine.calls.size and rounds <= path.settled and next_starts_exactly(path)

    settled_before = path.settled
    refine(edit path, limits)
    rounds += 1
    Log.line("round {rounds}: {path.settled} of {path.slices.size} slices are settled")

    if path.is_settled() { return Ending { outcome: :settled, rounds } }
    if stopping.is_requested() { return Ending { outcome: :interrupted, rounds } }
    if path.settled == settled_before { return Ending { outcome: :calculator_failed, rounds } }
    if limits.max_rounds == rounds { return Ending { outcome: :round_limit, rounds } }
    if not correction.correct(edit path, limits.attempts) {
      return Ending { outcome: :interrupted, rounds }
    }
  }
}
