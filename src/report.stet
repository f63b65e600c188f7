// What a run returns: the path, the mismatch at each join, and how far the settled part reaches.
import io
import json { Json }
import ./joins { Mismatch }
import ./messages { Waypoint }
import ./parareal { Ending, Outcome }
import ./spans { Span }
import ./state { State }
import ./trajectory { Trajectory, mismatch_before }

// Text is gathered until there's this much, so that short slices don't each cost a write.
const write_bytes = 64 << 10

pub data Report {
  outcome: Outcome,
  rounds: Int,
  settled_until: Int,
  joins: List<Join>,
  path: List<Leg>,
}

pub data Join { at: Int, mismatch: Mismatch? }

// One slice of the path. It has no waypoints and no end if the calculator has given no result for
// this start.
pub data Leg { span: Span, settled: Bool, start: State, waypoints: List<Waypoint>, end: State? }

pub Report is Json
pub Join is Json { writes_null = true }
pub Leg is Json { writes_null = true }

fn leg(path: Trajectory, index: Int) -> Leg {
  require 0 <= index < path.slices.size

  slice = path.slices[index]
  Leg {
    span: slice.request.span,
    settled: index < path.settled,
    start: slice.request.start,
    waypoints: slice.answer?.waypoints else [],
    end: slice.answer?.end,
  }
}

fn join_before(path: Trajectory, index: Int) -> Join {
  require 1 <= index < path.slices.size

  Join { at: path.slices[index].request.span.from, mismatch: mismatch_before(path.slices, index) }
}

fn settled_until(path: Trajectory) -> Int {
  if path.settled == 0 { 0 } else { path.slices[path.settled - 1].request.span.to }
}

// The whole report, which says what `print` has to show. A run never makes it, since it has a copy
// of every waypoint.
pub fn of(path: Trajectory, ending: Ending) -> Report {
  proved require (ending.outcome == :settled) == path.is_settled()
  claim result.outcome == ending.outcome and result.rounds == ending.rounds
  claim result.path.size == path.plan.slices and result.joins.size == result.path.size - 1
  claim spans.is_tiling(result.path.map(leg => leg.span), path.plan.duration)
  claim identical(result.path[0].start, path.plan.start)
  claim every join in result.joins { join.at % path.plan.grid == 0 }

  // It shows the run as it stands, and holds back no result and no settled slice.
  claim every index, slice in path.slices {
    result.path[index].span == slice.request.span
      and identical(result.path[index].start, slice.request.start)
      and identical(result.path[index].end, slice.answer?.end)
      and result.path[index].settled == (index < path.settled)
  }

  // A run that stopped early never passes for a finished one, whichever field is read.
  claim (result.outcome == :settled) == result.path.all(leg => leg.settled)
  claim (result.outcome == :settled) == (result.settled_until == path.plan.duration)

  // A result is shown only beside the span and the start that it was computed from.
  claim every index, leg in result.path {
    if leg.end is some(end) {
      path.slices[index].answer is some(answer)
        and answer.request.span == leg.span
        and answer.request.start == leg.start
        and answer.end == end
        and identical(answer.waypoints, leg.waypoints)
    } else {
      leg.waypoints.is_empty()
    }
  }

  // Each mismatch is between the two states that are shown on either side of it.
  claim every index, join in result.joins {
    join.at == result.path[index].span.to
      and identical(
        join.mismatch,
        result.path[index].end.map(end => joins.mismatch(end, result.path[index + 1].start)),
      )
  }

  // An analyst who checks the report against the rule for settling agrees with every flag.
  claim every index, leg in result.path {
    leg.settled
      == (leg.end is not none
        and (index == 0
          or (result.path[index - 1].settled
            and result.joins[index - 1].mismatch is some(gap)
            and gap.position <= path.plan.tolerance.position
            and gap.velocity <= path.plan.tolerance.velocity)))
  }

  claim result.settled_until
    == (result.path.first_where(leg => not leg.settled)?.span.from else path.plan.duration)

  count = path.slices.size
  Report {
    outcome: ending.outcome,
    rounds: ending.rounds,
    settled_until: settled_until(path),
    joins: List.filled_by(count - 1, index => join_before(path, index + 1)),
    path: List.filled_by(count, index => leg(path, index)),
  }
}

// An item of one of the report's lists, with what separates it from the text before it.
fn item_text<T: Json>(index: Int, item: T) -> Text {
  lines = json.pretty(json.encode(item)).replace("\n", "\n    ")
  if index == 0 { "\n    {lines}" } else { ",\n    {lines}" }
}

fn heading(outcome: Outcome, rounds: Int, until: Int) -> Text {
  """
    \{
      "outcome": "{outcome.name}",
      "rounds": {rounds},
      "settled_until": {until},
      "joins": [
    """
}

// The report's indented JSON is cut into a heading, each join, the text between the two lists, each
// leg, and an end.
fn piece_count(path: Trajectory) -> Int { 2 * path.slices.size + 2 }

fn piece(path: Trajectory, ending: Ending, index: Int) -> Text {
  count = path.slices.size
  if index <= 0 {
    heading(ending.outcome, ending.rounds, settled_until(path))
  } else if index < count {
    item_text(index - 1, join_before(path, index))
  } else if index == count {
    if count == 1 { "],\n  \"path\": [" } else { "\n  ],\n  \"path\": [" }
  } else if index <= 2 * count {
    item_text(index - count - 1, leg(path, index - count - 1))
  } else {
    "\n  ]\n}\n"
  }
}

// The pieces show all of the report, in order.
pub proof fn pieces_show_the_report(path: Trajectory, ending: Ending, index: Int) {
  require (ending.outcome == :settled) == path.is_settled() and 0 <= index < path.slices.size

  spec whole = of(path, ending)
  claim piece_count(path) == whole.joins.size + whole.path.size + 3
  claim piece(path, ending, 0) == heading(whole.outcome, whole.rounds, whole.settled_until)
  claim if index < whole.joins.size {
    piece(path, ending, 1 + index) == item_text(index, whole.joins[index])
  }

  claim piece(path, ending, whole.joins.size + 2 + index) == item_text(index, whole.path[index])
}

pub spec fn text(path: Trajectory, ending: Ending) -> [u8] {
  first_pieces(path, ending, piece_count(path))
}

spec fn first_pieces(path: Trajectory, ending: Ending, count: Int) -> [u8] {
  range_list(0, count).flat_map(index => piece(path, ending, index).bytes)
}

// Prints the report, and makes the text of only one slice at a time.
pub fn print(path: Trajectory, ending: Ending) {
  proved require (ending.outcome == :settled) == path.is_settled()
  claim if succeeds { io.printed() == text(path, ending) }
  claim fails == io.write_stdout failed _

  var unwritten = List<u8>()
  for index in 0..piece_count(path) {
    invariant io.printed() is some(out) and out + unwritten == first_pieces(path, ending, index)

    if unwritten.size >= write_bytes { io.write_stdout(replace(edit unwritten, [])) }
    unwritten.extend(piece(path, ending, index))
  }

  io.write_stdout(unwritten)
}
