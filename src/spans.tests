fn bounds(duration: Positive, count: Positive, grid: Positive = 1) -> List<(Int, Int)> {
  split(duration, count, grid).map(span => (span.from, span.to))
}

expect bounds(1, 1) == [(0, 1)]
expect bounds(3, 3) == [(0, 1), (1, 2), (2, 3)]
expect bounds(11, 3) == [(0, 4), (4, 8), (8, 11)]
expect bounds(600, 4, grid: 60) == [(0, 180), (180, 360), (360, 480), (480, 600)]

test "the last span takes the seconds after the last whole step" {
  expect bounds(610, 4, grid: 60) == [(0, 180), (180, 360), (360, 480), (480, 610)]
  expect bounds(119, 3, grid: 30) == [(0, 30), (30, 60), (60, 119)]
  expect bounds(59, 1, grid: 30) == [(0, 59)]
}

test "the longest flight splits without overflow" {
  expect bounds(Int.max_value(), 1) == [(0, Int.max_value())]
  expect bounds(Int.max_value(), 2) == [(0, 1 << 62), (1 << 62, Int.max_value())]
  expect bounds(Int.max_value(), 1, grid: Int.max_value()) == [(0, Int.max_value())]
  expect bounds(Int.max_value(), 2, grid: 1 << 61) == [(0, 1 << 62), (1 << 62, Int.max_value())]
}

test "listing the seconds of each span gives the seconds of the flight" {
  duration = each(1..=20)
  grid = each(1, 2, 7)
  for count in 1..=duration / grid {
    var seconds = List<Int>()
    for span in split(duration, count, grid) {
      for second in span.from..span.to { seconds.push(second) }
    }

    expect seconds == List.filled_by(duration, second => second)
  }
}

test "the spans are as long as dealing out the steps one at a time makes them" {
  duration = each(1..=40)
  grid = each(1, 2, 3, 7)
  for count in 1..=duration / grid {
    var lengths = List.filled(count, 0), left = duration, turn = 0
    while left >= grid {
      lengths[turn % count] += grid
      left -= grid
      turn += 1
    }

    lengths[count - 1] += left
    expect split(duration, count, grid).map(span => span.to - span.from) == lengths
  }
}
