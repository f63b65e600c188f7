fn bounds(duration: Positive, count: Positive) -> List<(Int, Int)> {
  split(duration, count).map(span => (span.from, span.to))
}

expect bounds(1, 1) == [(0, 1)]
expect bounds(3, 3) == [(0, 1), (1, 2), (2, 3)]
expect bounds(11, 3) == [(0, 4), (4, 8), (8, 11)]

test "the longest flight splits without overflow" {
  expect bounds(Int.max_value(), 1) == [(0, Int.max_value())]
  expect bounds(Int.max_value(), 2) == [(0, 1 << 62), (1 << 62, Int.max_value())]
}

test "listing the seconds of each span gives the seconds of the flight" {
  duration = each(1..=20)
  for count in 1..=duration {
    var seconds = List<Int>()
    for span in split(duration, count) {
      for second in span.from..span.to { seconds.push(second) }
    }

    expect seconds == List.filled_by(duration, second => second)
  }
}
