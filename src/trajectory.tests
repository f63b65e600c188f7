import ./samples { coasting, on_line }

test "the rough pass starts each slice where the last one ends" {
  expect rough_pass(coasting()).map(request => request.start.position.x) == [1.0, 7.0, 13.0, 19.0]
}

test "a rough pass that hits the origin says where" {
  expect rough_pass(Flight { ..coasting(), start: on_line(-12.0, 2.0) }) fails RoughPassFailed {
    span: Span { from: 3, to: 6 },
  }
}
