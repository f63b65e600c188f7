import ./calculator { RoughCalculator }
import ./messages { Answer }
import ./samples {
  Scaling, Unwanted, coasting, on_line, past_a_faint_mass, place_of, without_gravity,
}
import ./trajectory { rough_pass }

with RoughCalculator = Unwanted {}

fn starts(path: Trajectory) -> List<(F64, F64)> {
  path.slices.map(slice => (slice.request.start.position.x, slice.request.start.velocity.x))
}

// Answers as a calculator that knows of an engine, which adds 1 to the speed as each slice ends.
fn answer_slices(edit path: Trajectory, indexes: [Int]) {
  for index in indexes {
    request = path.slices[index].request
    speed = request.start.velocity.x
    end = on_line(request.start.position.x + 3.0 * speed, speed + 1.0)
    expect path.record(index, Answer { request, end })
  }
}

test "a difference that doesn't depend on the state is corrected in one pass" {
  var path = rough_pass(coasting(), attempts: 1)
  answer_slices(edit path, [0, 1, 2, 3])
  expect correct(edit path, attempts: 1)
  expect starts(path) == [(1.0, 2.0), (7.0, 3.0), (16.0, 4.0), (28.0, 5.0)]
}

test "a slice that moves loses its result" {
  var path = rough_pass(coasting(), attempts: 1)
  answer_slices(edit path, [0, 1, 2, 3])
  expect correct(edit path, attempts: 1)
  expect path.slices.map(slice => slice.answer is not none) == [true, false, false, false]
}

test "a slice with no result passes on the earlier corrections" {
  var path = rough_pass(coasting(), attempts: 1)
  answer_slices(edit path, [0, 2, 3])
  expect correct(edit path, attempts: 1)
  expect starts(path) == [(1.0, 2.0), (7.0, 3.0), (16.0, 3.0), (25.0, 4.0)]
}

test "where the rough calculator breaks down, the next slice starts at the accurate end" {
  var path = rough_pass(past_a_faint_mass(), attempts: 1)
  expect path.record(0, Answer { request: path.slices[0].request, end: on_line(0.0, 2.0) })
  answer_slices(edit path, [1])
  expect correct(edit path, attempts: 1)
  expect starts(path) == [(1.0, 2.0), (0.0, 2.0), (13.0, 3.0), (22.0, 3.0)]
}

test "a canceled correction leaves the last round's results alone" {
  var path = rough_pass(coasting(), attempts: 1)
  answer_slices(edit path, [0, 1, 2, 3])
  before = path
  expect not tasks.limit_waits(0s, () => correct(edit path, attempts: 1))
  expect path == before
}

// Records that the first slices end at rest at these places.
fn end_at(edit path: Trajectory, ends: [F64]) {
  for index, x in ends {
    expect path.record(index, Answer { request: path.slices[index].request, end: on_line(x) })
  }
}

fn places(path: Trajectory) -> List<F64> {
  path.slices.map(slice => slice.request.start.position.x)
}

fn rough_ends(path: Trajectory) -> List<F64?> {
  path.slices.map(slice => slice.rough?.end.position.x)
}

test "the rough calculator is only asked about a start that has moved"
    with RoughCalculator = Scaling { factor: 2.0 } {
  var path = rough_pass(without_gravity(5), attempts: 1)
  expect places(path) == [1.0, 2.0, 4.0, 8.0, 16.0]

  // The second slice's move cancels the gap at its end, so the third stays where it is.
  end_at(edit path, [3.0, 2.0, 9.0])
  expect correct(edit path, attempts: 1)
  expect places(path) == [1.0, 3.0, 4.0, 9.0, 18.0]
  expect rough_ends(path) == [2.0, 6.0, 8.0, 18.0, none]
  expect RoughCalculator.estimate.calls[4..].map(call => place_of(call.args.request))
    == [(2, 3.0), (6, 9.0)]
}

test "a slice that uses up its attempts has no rough end, and the correction goes on"
    with RoughCalculator = Scaling { factor: 2.0, fails_at: [(2, 3.0)] } {
  var path = rough_pass(without_gravity(4), attempts: 1)
  end_at(edit path, [3.0, 5.0, 9.0])
  expect correct(edit path, attempts: 2)
  expect places(path) == [1.0, 3.0, 5.0, 11.0]
  expect rough_ends(path) == [2.0, none, 10.0, none]
  expect RoughCalculator.estimate.calls[3..].map(call => call.args.request.span.from) == [2, 2, 4]
}

test "where the sum isn't finite, the next slice starts at the best end"
    with RoughCalculator = Scaling { factor: 1.0 } {
  var path = rough_pass(without_gravity(3), attempts: 1)
  end_at(edit path, [1e308, 1.5e308])
  expect correct(edit path, attempts: 1)
  expect places(path) == [1.0, 1e308, 1.5e308] and rough_ends(path) == [1.0, 1e308, none]
}

test "once a correction is canceled, it asks nothing more and keeps no new rough end"
    with RoughCalculator = Scaling { factor: 2.0 } {
  var path = rough_pass(without_gravity(6), attempts: 1)
  end_at(edit path, [3.0])
  before = path
  expect not tasks.limit_waits(1500ms, () => correct(edit path, attempts: 3))
  expect path == before
  expect RoughCalculator.estimate.calls[5..].map(call => call.args.request.span.from) == [2, 4]
}
