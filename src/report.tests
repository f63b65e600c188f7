import system { FakeStdout }
import ./calculator { Calculator, RoughCalculator }
import ./flight { Flight }
import ./messages { Answer }
import ./parareal { Limits }
import ./samples {
  Detailed, Few, Unwanted, coasting, end_at, end_first_slices_at, first_pass, on_line,
}

with RoughCalculator = Unwanted {}, Stdout, Console = FakeStdout.new()

// The report on the sample flight, when its first slices have these ends.
fn report_with(ends: [F64]) -> Report {
  var path = first_pass(coasting())
  end_first_slices_at(edit path, ends, speed: 2.0)
  of(path, Ending { outcome: if path.is_settled() { :settled } else { :interrupted }, rounds: 1 })
}

test "the settled part reaches to the first slice that isn't settled" {
  expect report_with([]).settled_until == 0
  expect report_with([7.5, 14.0, 19.0, 25.0]).settled_until == 6
  expect report_with([7.5, 13.0, 19.0, 25.0]).settled_until == 12
}

test "what isn't known is written as null" {
  report = report_with([8.0])
  expect json.encode(report.joins)
    == `[{"at":3,"mismatch":{"position":1,"velocity":0}},`
      + `{"at":6,"mismatch":null},{"at":9,"mismatch":null}]`
  expect json.encode(report.path[1])
    == `{"span":{"from":3,"to":6},"settled":false,`
      + `"start":{"position":{"x":7,"y":0,"z":0},"velocity":{"x":2,"y":0,"z":0}},"waypoints":[],"end":null}`
}

test "a mismatch that's too large for a float is written as Infinity" {
  var path = first_pass(Flight { ..coasting(), start: on_line(-1e308) })
  end_at(edit path, 0, on_line(1e308))
  expect json.encode(of(path, Ending { outcome: :round_limit, rounds: 1 }).joins[0])
    == `{"at":3,"mismatch":{"position":"Infinity","velocity":0}}`
}

test "a leg has the waypoints of its result" {
  var path = first_pass(coasting())
  waypoints: List<Waypoint> = [Waypoint { at: 4, state: on_line(9.0, 2.0) }]
  expect path.record(1, Answer { request: path.slices[1].request, end: on_line(13.0), waypoints })
  report = of(path, Ending { outcome: :interrupted, rounds: 1 })
  expect report.path.map(leg => leg.waypoints) == [[], waypoints, [], []]
}

test "a state is written with all of its digits" (state: State) {
  expect json.decode<State>(json.encode(state)) == state
}

// Expects the bytes that the JSON library gives for the whole report, with no more of them held for
// one write than a small buffer and a slice.
fn expect_printed_in_pieces(slices: Int, seconds_each: Int, fails_from: u16?) {
  var path = first_pass(Flight { ..coasting(), duration: slices * seconds_each, slices })
  ending = with Calculator = Detailed { fails_from } {
    parareal.solve(edit path, Limits { jobs: 1, attempts: 1 })
  }

  print(path, ending)
  pieces = Stdout.write_unbuffered.calls.map(call => copy call.args.data)
  expect pieces.flat_map(piece => piece) == "{json.pretty(json.encode(of(path, ending)))}\n".bytes
  expect pieces.all(piece => piece.size <= 70_000 + 400 * seconds_each)
}

test "any report is printed whole, and a few slices at a time" (
  slices: Few,
  seconds_each: Few,
  fails_from: u16?,
) {
  expect_printed_in_pieces(slices, seconds_each, fails_from)
}

test "a report of one slice, of long slices or of very many is printed whole, and in pieces" {
  (slices, seconds_each) = each((1, 1), (3, 1000), (3000, 1))
  expect_printed_in_pieces(slices, seconds_each, none)
}
