import ./samples { earth_mu, on_circle, on_line, to_the_end }

// How far a flight by gravity is from a circular orbit after about one turn, in km.
fn error_with(step: Positive) -> F64 {
  end = Gravity { mu: earth_mu, step }.fly(on_circle(0), Span { from: 0, to: 6000 }, to_the_end)
    else panic("a circular orbit doesn't break down")
  (end.position - on_circle(6000).position).length()
}

// Flies around the Earth in spans that each take just one step.
fn in_single_steps(start: State, step: Positive, count: Positive) -> State? {
  var state = start
  for _ in 0..count {
    state = try Gravity { mu: earth_mu, step }.fly(state, Span { from: 0, to: step }, to_the_end)
  }

  state
}

test "gravity follows a circular orbit to within a meter" { expect error_with(20) < 0.001 }

test "half of gravity's step gives about a sixteenth of the error" {
  expect 15.0 < error_with(20) / error_with(10) < 20.0
}

test "gravity flies for just the span's time, whatever the step" {
  empty_space = Gravity { mu: 0.0, step: each(1, 5, 11, 12, 13, Int.max_value()) }
  expect empty_space.fly(on_line(1.0, 2.0), Span { from: 100, to: 112 }, to_the_end)
    == on_line(25.0, 2.0)
}

test "in empty space a flight is a straight line, wherever it starts and in any unit of length" {
  unit = (2.0).powi(each(-600, 0, 600))
  x = F64(each(-12..=12)) * unit
  speed = F64(each(-2..=2)) * unit
  expect Gravity { mu: 0.0, step: 3 }.fly(on_line(x, speed), Span { from: 0, to: 6 }, to_the_end)
    == on_line(x + 6.0 * speed, speed)
}

test "gravity gives no state where its arithmetic breaks down" {
  start = each(on_line(0.0), on_line(1e308, 1e308))
  expect Gravity { mu: earth_mu, step: 10 }.fly(start, Span { from: 0, to: 10 }, to_the_end) is none
}

test "a flight by gravity can be stopped partway, however long the span is" {
  endless = Span { from: 0, to: Int.max_value() }
  var checks = 0
  end = Gravity { mu: 0.0, step: 1 }.fly(on_line(1.0), endless, () => {
    checks += 1
    checks < 3
  })

  expect end is none and checks == 3
}

test "a span that isn't a whole number of steps takes shorter ones, and never longer" {
  span = Span { from: 100, to: 700 }
  (step, shortened) = each((61, 60), (66, 60), (299, 200), (599, 300), (601, 600))
  expect Gravity { mu: earth_mu, step }.fly(on_circle(100), span, to_the_end)
    == in_single_steps(on_circle(100), shortened, 600 / shortened)
}
