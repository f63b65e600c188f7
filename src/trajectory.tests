import ./calculator { RoughCalculator }
import ./samples {
  Scaling, Unwanted, coasting, end_at, end_first_slices_at, first_pass, on_line, past_a_faint_mass,
  place_of, rough_ends, starts, without_gravity,
}

with RoughCalculator = Unwanted {}

test "the rough pass starts each slice where the last one ends" {
  expect starts(rough_pass(coasting(), attempts: 1)) == [1.0, 7.0, 13.0, 19.0]
}

test "a rough pass that hits the mass says where" {
  plan = Flight { ..past_a_faint_mass(), start: on_line(-12.0, 2.0) }
  expect rough_pass(plan, attempts: 1) fails RoughPassFailed {
    span: Span { from: 3, to: 6 },
    errors: "",
  }
}

test "the rough pass doesn't fly the last slice, so it can't break down there" {
  path = rough_pass(Flight { ..past_a_faint_mass(), start: on_line(-21.0, 2.0) }, attempts: 1)
  expect starts(path) == [-21.0, -15.0, -9.0, -3.0]
}

test "a rough calculator is asked about each slice but the last, and its ends are remembered"
    with RoughCalculator = Scaling { factor: 3.0 } {
  path = rough_pass(without_gravity(4), attempts: 1)
  expect starts(path) == [1.0, 3.0, 9.0, 27.0]
  expect rough_ends(path) == [3.0, 9.0, 27.0, none]
  expect RoughCalculator.estimate.calls.map(call => place_of(call.args.request))
    == [(0, 1.0), (2, 3.0), (4, 9.0)]
}

test "a rough calculator isn't asked about a flight of one slice"
    with RoughCalculator = Scaling { factor: 3.0 } {
  expect starts(rough_pass(without_gravity(1), attempts: 1)) == [1.0]
  expect RoughCalculator.estimate never called
}

test "the rough pass breaks down at the slice that uses up its attempts"
    with RoughCalculator = Scaling { factor: 3.0, fails_at: [(2, 3.0)] } {
  expect rough_pass(without_gravity(4), attempts: 2) fails RoughPassFailed {
    span: Span { from: 2, to: 4 },
    errors: "no license",
  }

  expect RoughCalculator.estimate.calls.map(call => call.args.request.span.from) == [0, 2, 2]
}

test "a slice isn't settled until all the earlier ones are" {
  var path = first_pass(coasting())
  end_at(edit path, 3, on_line(25.0, 2.0))
  end_at(edit path, 1, on_line(13.0, 2.0))
  expect path.settled == 0
  end_at(edit path, 0, on_line(7.0, 2.0))
  expect path.settled == 2
  end_at(edit path, 2, on_line(19.0, 2.0))
  expect path.is_settled()
}

test "an open join holds back the good ones after it" {
  var path = first_pass(coasting())
  end_first_slices_at(edit path, [7.5, 13.75, 19.0, 25.0], speed: 2.0)
  expect path.settled == 2
  expect mismatch_before(path.slices, 2) == Mismatch { position: 0.75, velocity: 0.0 }
}

test "a result for another start or another span is refused" {
  var path = first_pass(coasting())
  request = each(
    Request { span: Span { from: 0, to: 3 }, start: on_line(1.000000000000001, 2.0) },
    Request { span: Span { from: 0, to: 4 }, start: on_line(1.0, 2.0) },
  )
  expect not path.record(0, Answer { request, end: on_line(7.0, 2.0) })
  expect path == first_pass(coasting())
}

test "a slice keeps its result only while its start stays the same" {
  var path = first_pass(coasting())
  end_first_slices_at(edit path, [8.0, 13.0, 19.0, 25.0], speed: 2.0)
  late = path.slices[1].answer else panic("it was just recorded")
  moved = [on_line(8.0, 2.0), on_line(13.0, 2.0), on_line(19.0, 2.5)]
  path.restart(moved.map(start => Guess { start }))
  expect path.slices.map(slice => slice.answer is not none) == [true, false, true, false]
  expect not path.record(1, late)
}

test "a second result doesn't replace the first" {
  var path = first_pass(coasting())
  end_at(edit path, 0, on_line(7.0, 2.0))
  expect not path.record(0, Answer { request: path.slices[0].request, end: on_line(8.0, 2.0) })
  expect path.slices[0].answer?.end == on_line(7.0, 2.0)
}
