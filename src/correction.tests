import ./samples { coasting, on_line, past_a_faint_mass }
import ./trajectory { Answer, rough_pass }

fn starts(path: Trajectory) -> List<(F64, F64)> {
  path.slices.map(slice => (slice.request.start.position.x, slice.request.start.velocity.x))
}

// Answers as a calculator that knows of an engine, which adds 1 to the speed as each slice ends.
fn answer_slices(edit path: Trajectory, indexes: [Int]) {
  for index in indexes {
    request = path.slices[index].request
    speed = request.start.velocity.x
    end = on_line(request.start.position.x + 3.0 * speed, speed + 1.0)
    expect path.record(index, Answer { request, end })
  }
}

test "a difference that doesn't depend on the state is corrected in one pass" {
  var path = rough_pass(coasting())
  answer_slices(edit path, [0, 1, 2, 3])
  expect correct(edit path)
  expect starts(path) == [(1.0, 2.0), (7.0, 3.0), (16.0, 4.0), (28.0, 5.0)]
}

test "a slice that moves loses its result" {
  var path = rough_pass(coasting())
  answer_slices(edit path, [0, 1, 2, 3])
  expect correct(edit path)
  expect path.slices.map(slice => slice.answer is not none) == [true, false, false, false]
}

test "a slice with no result passes on the earlier corrections" {
  var path = rough_pass(coasting())
  answer_slices(edit path, [0, 2, 3])
  expect correct(edit path)
  expect starts(path) == [(1.0, 2.0), (7.0, 3.0), (16.0, 3.0), (25.0, 4.0)]
}

test "where the rough calculator breaks down, the next slice starts at the accurate end" {
  var path = rough_pass(past_a_faint_mass())
  expect path.record(0, Answer { request: path.slices[0].request, end: on_line(0.0, 2.0) })
  answer_slices(edit path, [1])
  expect correct(edit path)
  expect starts(path) == [(1.0, 2.0), (0.0, 2.0), (13.0, 3.0), (22.0, 3.0)]
}

test "a canceled correction leaves the last round's results alone" {
  var path = rough_pass(coasting())
  answer_slices(edit path, [0, 1, 2, 3])
  before = path
  expect not tasks.limit_waits(0s, () => correct(edit path))
  expect path == before
}
