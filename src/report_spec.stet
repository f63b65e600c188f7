// What the report has to say. This is only here for claims and tests, and no run calls any of it.
part of report

pub data Report {
  outcome: Outcome,
  rounds: Int,
  settled_until: Int,
  joins: List<Join>,
  path: List<Leg>,
}

pub Report is Json

// The whole report as one value, which has a copy of every waypoint. The tests compare what `print`
// writes with the JSON library's text for this.
pub fn of(path: Trajectory, ending: Ending) -> Report {
  proved require (ending.outcome == :settled) == path.is_settled()
  claim result.outcome == ending.outcome and result.rounds == ending.rounds
  claim result.path.size == path.plan.slices and result.joins.size == result.path.size - 1
  claim spans.is_tiling(result.path.map(leg => leg.span), path.plan.duration)
  claim identical(result.path[0].start, path.plan.start)
  claim every join in result.joins { join.at % path.plan.grid == 0 }

  // It shows the run as it stands, and holds back no result and no settled slice.
  claim every index, slice in path.slices {
    result.path[index].span == slice.request.span
      and identical(result.path[index].start, slice.request.start)
      and identical(result.path[index].end, slice.answer?.end)
      and result.path[index].settled == (index < path.settled)
  }

  // A run that stopped early never passes for a finished one, whichever field is read.
  claim (result.outcome == :settled) == result.path.all(leg => leg.settled)
  claim (result.outcome == :settled) == (result.settled_until == path.plan.duration)

  // A result is shown only beside the span and the start that it was computed from.
  claim every index, leg in result.path {
    if leg.end is some(end) {
      path.slices[index].answer is some(answer)
        and answer.request.span == leg.span
        and answer.request.start == leg.start
        and answer.end == end
        and identical(answer.waypoints, leg.waypoints)
    } else {
      leg.waypoints.is_empty()
    }
  }

  // Each mismatch is between the two states that are shown on either side of it.
  claim every index, join in result.joins {
    join.at == result.path[index].span.to
      and identical(
        join.mismatch,
        result.path[index].end.map(end => joins.mismatch(end, result.path[index + 1].start)),
      )
  }

  // An analyst who checks the report against the rule for settling agrees with every flag.
  claim every index, leg in result.path {
    leg.settled
      == (leg.end is not none
        and (index == 0
          or (result.path[index - 1].settled
            and result.joins[index - 1].mismatch is some(gap)
            and gap.position <= path.plan.tolerance.position
            and gap.velocity <= path.plan.tolerance.velocity)))
  }

  claim result.settled_until
    == (result.path.first_where(leg => not leg.settled)?.span.from else path.plan.duration)

  count = path.slices.size
  Report {
    outcome: ending.outcome,
    rounds: ending.rounds,
    settled_until: settled_until(path),
    joins: List.filled_by(count - 1, index => join_before(path, index + 1)),
    path: List.filled_by(count, index => leg(path, index)),
  }
}

// All that `print` writes.
pub spec fn text(path: Trajectory, ending: Ending) -> [u8] {
  text_to_leg(path, ending, path.slices.size) + list_end(path.slices.size).bytes + report_end.bytes
}

// The text as far as this many joins.
spec fn text_to_join(path: Trajectory, ending: Ending, count: Int) -> [u8] {
  heading(ending.outcome, ending.rounds, settled_until(path)).bytes
    + range_list(0, count).flat_map(index => join_text(path, index).bytes)
}

// The text as far as this many legs.
spec fn text_to_leg(path: Trajectory, ending: Ending, count: Int) -> [u8] {
  join_count = path.slices.size - 1
  text_to_join(path, ending, join_count)
    + list_end(join_count).bytes
    + path_heading.bytes
    + range_list(0, count).flat_map(index => leg_text(path, index).bytes)
}

// These two are empty where there's no such item, since a spec needs a value for every index.
fn join_text(path: Trajectory, index: Int) -> Text {
  if 0 <= index < path.slices.size - 1 {
    item_text(index, join_before(path, index + 1))
  } else {
    ""
  }
}

fn leg_text(path: Trajectory, index: Int) -> Text {
  if 0 <= index < path.slices.size { item_text(index, leg(path, index)) } else { "" }
}

// The text has the same heading, joins and legs as the whole report.
pub proof fn text_shows_the_report(path: Trajectory, ending: Ending, index: Int) {
  require (ending.outcome == :settled) == path.is_settled() and 0 <= index < path.slices.size

  spec whole = of(path, ending)
  claim whole.joins.size == path.slices.size - 1 and whole.path.size == path.slices.size
  claim text_to_join(path, ending, 0)
    == heading(whole.outcome, whole.rounds, whole.settled_until).bytes
  claim if index < whole.joins.size {
    join_text(path, index) == item_text(index, whole.joins[index])
  }

  claim leg_text(path, index) == item_text(index, whole.path[index])
}
