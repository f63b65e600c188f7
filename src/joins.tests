import vectors { vec3 }
import ./samples { on_line }

test "a mismatch is a straight-line distance" {
  moved = State { position: vec3(2.0, -3.0, 6.0), velocity: vec3(0.0, 3.0, -4.0) }
  expect mismatch(on_line(0.0), moved) == Mismatch { position: 7.0, velocity: 5.0 }
}

test "both distances have to be within tolerance, and may be just on it" {
  tolerance = Tolerance { position: 2.0, velocity: 0.5 }
  expect tolerance.allows(mismatch(on_line(0.0), on_line(2.0, 0.5)))
  expect not tolerance.allows(mismatch(on_line(0.0), on_line(2.001, 0.0)))
  expect not tolerance.allows(mismatch(on_line(0.0), on_line(0.0, 0.501)))
}

test "a tiny or a huge mismatch isn't lost" {
  exact = Tolerance { position: 0.0, velocity: 0.0 }
  expect not exact.allows(mismatch(on_line(0.0), on_line(1e-300)))

  loosest = Tolerance { position: F64.max_value(), velocity: 0.0 }
  expect not loosest.allows(mismatch(on_line(-1e308), on_line(1e308)))
}

test "an allowed join never jumps further than the tolerance along an axis" (a: State, b: State) {
  gap = mismatch(a, b)
  for axis in 0..3 {
    expect (a.position - b.position).component(axis).abs() <= gap.position
    expect (a.velocity - b.velocity).component(axis).abs() <= gap.velocity
  }
}
