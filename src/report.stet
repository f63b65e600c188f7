// What a run returns: the path, the mismatch at each join, and how far the settled part reaches.
import json { Json }
import ./joins { Mismatch }
import ./parareal { Ending, Outcome }
import ./spans { Span }
import ./state { State }
import ./trajectory { Trajectory, Waypoint, mismatch_before }

pub data Report {
  outcome: Outcome,
  rounds: Int,
  settled_until: Int,
  joins: List<Join>,
  path: List<Leg>,
}

pub data Join { at: Int, mismatch: Mismatch? }

// One slice of the path. It has no waypoints and no end if the calculator has given no result for
// this start.
pub data Leg { span: Span, settled: Bool, start: State, waypoints: List<Waypoint>, end: State? }

pub Report is Json
pub Join is Json { writes_null = true }
pub Leg is Json { writes_null = true }

fn leg(path: Trajectory, index: Int) -> Leg {
  require 0 <= index < path.slices.size

  slice = path.slices[index]
  Leg {
    span: slice.request.span,
    settled: index < path.settled,
    start: slice.request.start,
    waypoints: slice.answer?.waypoints else [],
    end: slice.answer?.end,
  }
}

fn join_before(path: Trajectory, index: Int) -> Join {
  require 1 <= index < path.slices.size

  Join { at: path.slices[index].request.span.from, mismatch: mismatch_before(path.slices, index) }
}

pub fn of(path: Trajectory, ending: Ending) -> Report {
  proved require (ending.outcome == :settled) == path.is_settled()
  claim result.outcome == ending.outcome and result.rounds == ending.rounds
  claim result.path.size == path.plan.slices and result.joins.size == result.path.size - 1
  claim spans.is_tiling(result.path.map(leg => leg.span), path.plan.duration)
  claim identical(result.path[0].start, path.plan.start)
  claim every join in result.joins { join.at % path.plan.grid == 0 }

  // It shows the run as it stands, and holds back no result and no settled slice.
  claim every index, slice in path.slices {
    result.path[index].span == slice.request.span
      and identical(result.path[index].start, slice.request.start)
      and identical(result.path[index].end, slice.answer?.end)
      and result.path[index].settled == (index < path.settled)
  }

  // A run that stopped early never passes for a finished one, whichever field is read.
  claim (result.outcome == :settled) == result.path.all(leg => leg.settled)
  claim (result.outcome == :settled) == (result.settled_until == path.plan.duration)

  // A result is shown only beside the span and the start that it was computed from.
  claim every index, leg in result.path {
    if leg.end is some(end) {
      path.slices[index].answer is some(answer)
        and answer.request.span == leg.span
        and answer.request.start == leg.start
        and answer.end == end
        and identical(answer.waypoints, leg.waypoints)
    } else {
      leg.waypoints.is_empty()
    }
  }

  // Each mismatch is between the two states that are shown on either side of it.
  claim every index, join in result.joins {
    join.at == result.path[index].span.to
      and identical(
        join.mismatch,
        result.path[index].end.map(end => joins.mismatch(end, result.path[index + 1].start)),
      )
  }

  // An analyst who checks the report against the rule for settling agrees with every flag.
  claim every index, leg in result.path {
    leg.settled
      == (leg.end is not none
        and (index == 0
          or (result.path[index - 1].settled
            and result.joins[index - 1].mismatch is some(gap)
            and gap.position <= path.plan.tolerance.position
            and gap.velocity <= path.plan.tolerance.velocity)))
  }

  claim result.settled_until
    == (result.path.first_where(leg => not leg.settled)?.span.from else path.plan.duration)

  count = path.slices.size
  Report {
    outcome: ending.outcome,
    rounds: ending.rounds,
    settled_until: if path.settled == 0 {
      0
    } else {
      path.slices[path.settled - 1].request.span.to
    },
    joins: List.filled_by(count - 1, index => join_before(path, index + 1)),
    path: List.filled_by(count, index => leg(path, index)),
  }
}
