import ./calculator { RoughCalculator }
import ./samples {
  Scaling, Unwanted, coasting, end_at, end_first_slices_at, first_pass, on_line, past_a_faint_mass,
  place_of, rough_ends, starts, without_gravity,
}

with RoughCalculator = Unwanted {}

fn speeds(path: Trajectory) -> List<F64> {
  path.slices.map(slice => slice.request.start.velocity.x)
}

// Answers as a calculator that knows of an engine, which adds 1 to the speed as each slice ends.
fn answer_slices(edit path: Trajectory, indexes: [Int]) {
  for index in indexes {
    start = path.slices[index].request.start
    speed = start.velocity.x
    end_at(edit path, index, on_line(start.position.x + 3.0 * speed, speed + 1.0))
  }
}

test "a difference that doesn't depend on the state is corrected in one pass" {
  var path = first_pass(coasting())
  answer_slices(edit path, [0, 1, 2, 3])
  expect correct(edit path, attempts: 1)
  expect starts(path) == [1.0, 7.0, 16.0, 28.0] and speeds(path) == [2.0, 3.0, 4.0, 5.0]
}

test "a slice that a correction moves loses its result" {
  var path = first_pass(coasting())
  answer_slices(edit path, [0, 1, 2, 3])
  expect correct(edit path, attempts: 1)
  expect path.slices.map(slice => slice.answer is not none) == [true, false, false, false]
}

test "a slice with no result passes on the earlier corrections" {
  var path = first_pass(coasting())
  answer_slices(edit path, [0, 2, 3])
  expect correct(edit path, attempts: 1)
  expect starts(path) == [1.0, 7.0, 16.0, 25.0] and speeds(path) == [2.0, 3.0, 3.0, 4.0]
}

test "where gravity breaks down, the next slice starts at the accurate end" {
  var path = first_pass(past_a_faint_mass())
  end_at(edit path, 0, on_line(0.0, 2.0))
  answer_slices(edit path, [1])
  expect correct(edit path, attempts: 1)
  expect starts(path) == [1.0, 0.0, 13.0, 22.0] and speeds(path) == [2.0, 2.0, 3.0, 3.0]
}

test "a canceled correction leaves the last round's results alone" {
  var path = first_pass(coasting())
  answer_slices(edit path, [0, 1, 2, 3])
  before = path
  expect not tasks.limit_waits(0s, () => correct(edit path, attempts: 1))
  expect path == before
}

test "the rough calculator is only asked about a start that has moved"
    with RoughCalculator = Scaling { factor: 2.0 } {
  var path = first_pass(without_gravity(5))
  expect starts(path) == [1.0, 2.0, 4.0, 8.0, 16.0]

  // The second slice's move cancels the gap at its end, so the third stays where it is.
  end_first_slices_at(edit path, [3.0, 2.0, 9.0], speed: 0.0)
  expect correct(edit path, attempts: 1)
  expect starts(path) == [1.0, 3.0, 4.0, 9.0, 18.0]
  expect rough_ends(path) == [2.0, 6.0, 8.0, 18.0, none]
  expect RoughCalculator.estimate.calls[4..].map(call => place_of(call.args.request))
    == [(2, 3.0), (6, 9.0)]
}

test "a slice that uses up the rough calculator's attempts has no rough end, and the correction goes on"
    with RoughCalculator = Scaling { factor: 2.0, fails_at: [(2, 3.0)] } {
  var path = first_pass(without_gravity(4))
  end_first_slices_at(edit path, [3.0, 5.0, 9.0], speed: 0.0)
  expect correct(edit path, attempts: 2)
  expect starts(path) == [1.0, 3.0, 5.0, 11.0]
  expect rough_ends(path) == [2.0, none, 10.0, none]
  expect RoughCalculator.estimate.calls[3..].map(call => call.args.request.span.from) == [2, 2, 4]
}

test "where a corrected start isn't finite, the next slice starts at the best end"
    with RoughCalculator = Scaling { factor: 1.0 } {
  var path = first_pass(without_gravity(3))
  end_first_slices_at(edit path, [1e308, 1.5e308], speed: 0.0)
  expect correct(edit path, attempts: 1)
  expect starts(path) == [1.0, 1e308, 1.5e308] and rough_ends(path) == [1.0, 1e308, none]
}

test "once a correction is canceled, it asks nothing more and keeps no new rough end"
    with RoughCalculator = Scaling { factor: 2.0 } {
  var path = first_pass(without_gravity(6))
  end_first_slices_at(edit path, [3.0], speed: 0.0)
  before = path
  expect not tasks.limit_waits(1500ms, () => correct(edit path, attempts: 3))
  expect path == before
  expect RoughCalculator.estimate.calls[5..].map(call => call.args.request.span.from) == [2, 4]
}
