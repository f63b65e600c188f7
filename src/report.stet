// What a run returns: the path, the mismatch at each join, and how far the settled part reaches.
part report_spec

import io
import json { Json }
import ./joins { Mismatch }
import ./messages { Waypoint }
import ./parareal { Ending, Outcome }
import ./spans { Span }
import ./state { State }
import ./trajectory { Trajectory, mismatch_before }

// Text is gathered until there's this much, so that short slices don't each cost a write.
const write_bytes = 64 << 10

pub data Join { at: Int, mismatch: Mismatch? }

// One slice of the path. It has no waypoints and no end if the calculator has given no result for
// this start.
pub data Leg { span: Span, settled: Bool, start: State, waypoints: List<Waypoint>, end: State? }

pub Join is Json { writes_null = true }
pub Leg is Json { writes_null = true }

// Prints the report as indented JSON, and makes the text of only one slice at a time.
pub fn print(path: Trajectory, ending: Ending) {
  proved require (ending.outcome == :settled) == path.is_settled()
  claim if succeeds { io.printed() == text(path, ending) }
  claim fails == io.write_stdout failed _

  var unwritten = List<u8>()
  write(edit unwritten, heading(ending.outcome, ending.rounds, settled_until(path)))

  join_count = path.slices.size - 1
  for index in 0..join_count {
    invariant io.printed() is some(out) and out + unwritten == text_to_join(path, ending, index)

    write(edit unwritten, item_text(index, join_before(path, index + 1)))
  }

  write(edit unwritten, list_end(join_count))
  write(edit unwritten, path_heading)
  for index in 0..path.slices.size {
    invariant io.printed() is some(out) and out + unwritten == text_to_leg(path, ending, index)

    write(edit unwritten, item_text(index, leg(path, index)))
  }

  write(edit unwritten, list_end(path.slices.size))
  write(edit unwritten, report_end)
  io.write_stdout(unwritten)
}

// Adds to what's waiting to be printed, and prints that once there's enough of it. So a long
// slice's text is gone before the next one's is made.
inline fn write(edit unwritten: List<u8>, piece: Str) {
  unwritten.extend(piece)
  if unwritten.size >= write_bytes { io.write_stdout(replace(edit unwritten, [])) }
}

fn settled_until(path: Trajectory) -> Int {
  if path.settled == 0 { 0 } else { path.slices[path.settled - 1].request.span.to }
}

fn join_before(path: Trajectory, index: Int) -> Join {
  require 1 <= index < path.slices.size

  Join { at: path.slices[index].request.span.from, mismatch: mismatch_before(path.slices, index) }
}

fn leg(path: Trajectory, index: Int) -> Leg {
  require 0 <= index < path.slices.size

  slice = path.slices[index]
  Leg {
    span: slice.request.span,
    settled: index < path.settled,
    start: slice.request.start,
    waypoints: slice.answer?.waypoints else [],
    end: slice.answer?.end,
  }
}

fn heading(outcome: Outcome, rounds: Int, until: Int) -> Text {
  """
    \{
      "outcome": "{outcome.name}",
      "rounds": {rounds},
      "settled_until": {until},
      "joins": [
    """
}

const path_heading = ",\n  \"path\": ["
const report_end = "\n}\n"

// An item of one of the report's lists, with what separates it from the text before it.
fn item_text<T: Json>(index: Int, item: T) -> Text {
  lines = json.pretty(json.encode(item)).replace("\n", "\n    ")
  if index == 0 { "\n    {lines}" } else { ",\n    {lines}" }
}

// An empty list closes on the line that opened it.
fn list_end(item_count: Int) -> Str {
  if item_count == 0 { "]" } else { "\n  ]" }
}
