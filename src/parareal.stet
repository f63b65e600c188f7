// Refines the slices in parallel and corrects their starts, round after round.
import ./calculator
import ./correction
import ./numbers { Positive }
import ./round
import ./stopping
import ./trajectory { Trajectory, keeps_settled_part, next_starts_exactly }
import ./turns { Line }

pub data Limits {
  jobs: Positive,      // how many slices the calculator may work on at once
  attempts: Positive,  // for each slice, in each round and each correction
  max_rounds: Positive? = none,
}

pub type Outcome = settled | round_limit | calculator_failed | interrupted

// `errors` is the standard error of the attempt that ended the run, if that exited with an error or
// crashed.
pub data Ending { outcome: Outcome, rounds: Int, errors: Text = "" }

// Works until every slice is settled, or something stops it. It doesn't correct the starts after
// its last round, so that the path keeps that round's results and mismatches.
pub fn solve(edit path: Trajectory, limits: Limits) -> Ending {
  proved require next_starts_exactly(path)
  claim keeps_settled_part(old path, path)
  claim (result.outcome == :settled) == (path.settled == path.slices.size)
  claim result.rounds == round.refine.calls.size
  claim 1 <= result.rounds <= path.slices.size
  claim if limits.max_rounds is some(most) { result.rounds <= most }

  // Each result that it records is one that the calculator gave.
  claim before Trajectory.record(_, _, answer) { calculator.was_given(answer) }

  // It only blames the round limit or the calculator if that is what stopped it.
  claim if result.outcome == :round_limit { limits.max_rounds == result.rounds }
  claim if result.outcome == :calculator_failed { round.went_unanswered(path, limits.attempts) }

  // It's only interrupted if a stop was requested, and it can't bring that about itself.
  claim if result.outcome == :interrupted { last stopping.is_requested returned true }
  claim never uses tasks except [stopping.is_requested, correction.correct, round.refine]

  // Nor does it give up by cutting a slice's attempts, or by a panic, even in a correction.
  claim before calculator.ask(_, attempts) { attempts == limits.attempts }
  claim before Line.new(_, attempts) { attempts == limits.attempts }
  claim before calculator.ask_rough(_, attempts) { attempts == limits.attempts }
  claim never panics except [round.take_turns, round.record_later, round.record]

  var rounds = 0
  loop {
    // Each round so far has settled a slice, and the next result will settle another.
    invariant rounds == round.refine.calls.size
      and rounds <= path.settled
      and next_starts_exactly(path)

    failure = round.refine(edit path, limits.jobs, limits.attempts)
    rounds += 1
    Log.line("round {rounds}: {path.settled} of {path.slices.size} slices are settled")

    if path.is_settled() { return Ending { outcome: :settled, rounds } }
    if stopping.is_requested() { return Ending { outcome: :interrupted, rounds } }
    if failure is some(problem) {
      return Ending { outcome: :calculator_failed, rounds, errors: problem.errors }
    }

    if limits.max_rounds == rounds { return Ending { outcome: :round_limit, rounds } }
    if not correction.correct(edit path, limits.attempts) {
      return Ending { outcome: :interrupted, rounds }
    }
  }
}
