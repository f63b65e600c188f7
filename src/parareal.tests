import sim
import tasks
import ./calculator { Calculator, Problem, RoughCalculator }
import ./flight { Flight }
import ./gravity { Gravity }
import ./joins { Tolerance }
import ./messages { Answer, Request }
import ./samples {
  Creeping, Scaling, Unwanted, earth_mu, end_at, first_pass, no_license, on_circle, on_line,
  place_of, resting, to_the_end, without_gravity,
}
import ./state { State }

// Knows a slightly heavier Earth than the rough pass does, and takes shorter steps.
fn accurate_end(request: Request) -> State {
  Gravity { mu: earth_mu * 1.001, step: 10 }.fly(request.start, request.span, to_the_end)
    else panic("the orbit doesn't break down")
}

// What the calculator does with the slice that starts at `FakeCalculator.trouble_at`.
type Trouble = fails_once | always_fails | stale

shared type FakeCalculator { trouble: Trouble? = none, trouble_at: Int = 0 }

FakeCalculator is Calculator {
  fn calculate(edit self, request: Request) -> Calculator.calculate {
    if request.span.from == @trouble_at and @trouble is some(trouble) {
      if trouble is :fails_once { @trouble = none }
      if trouble is not :stale { return :ok(:failed(no_license)) }
      other = Request { ..request, start: on_circle(1) }
      return :ok(:answered(Answer { request: other, end: accurate_end(other) }))
    }

    Sim.delay(60_000)
    :ok(:answered(Answer { request, end: accurate_end(request) }))
  }
}

with Calculator = FakeCalculator {}, RoughCalculator = Unwanted {}

// A flight of about one turn.
fn orbit(slices: Positive, tolerance: F64 = 1e-6) -> Trajectory {
  first_pass(Flight {
    start: on_circle(0),
    duration: 6000,
    slices,
    gravity: Gravity { mu: earth_mu, step: 60 },
    tolerance: Tolerance { position: tolerance, velocity: tolerance / 1000.0 },
  })
}

// The plain way to get the settled end: one slice after another, with no guesses.
fn serial_end(path: Trajectory) -> State {
  var start = path.plan.start
  for slice in path.slices[..path.settled] {
    start = accurate_end(Request { ..slice.request, start })
  }

  start
}

test "with no tolerance, the path is just what a serial run gives" {
  var path = orbit(each(1, 2, 7, 12), tolerance: 0.0)
  expect solve(edit path, Limits { jobs: each(1, 3), attempts: 1 }).outcome == :settled
  expect path.settled_end() == serial_end(path)
}

test "an orbit settles in far fewer rounds than it has slices" {
  var path = orbit(40)
  expect solve(edit path, Limits { jobs: 40, attempts: 1 })
    == Ending { outcome: :settled, rounds: 4 }
  expect (path.settled_end().position - serial_end(path).position).length() < 1e-4
}

test "slices run side by side, up to the number of jobs" {
  sim.set_max_delay(0ms)
  (jobs, time) = each((1, 8m), (3, 3m), (8, 1m))
  var path = orbit(8)
  began = Clock.monotonic()
  expect solve(edit path, Limits { jobs, attempts: 1, max_rounds: 1 })
    == Ending { outcome: :round_limit, rounds: 1 }
  expect Clock.monotonic() - began == time
}

test "a settled slice isn't sent again" {
  var path = orbit(3, tolerance: 0.0)
  _ = solve(edit path, Limits { jobs: 1, attempts: 1 })
  expect Calculator.calculate.calls.map(call => call.args.request.span.from)
    == [0, 2000, 4000, 2000, 4000, 4000]
}

test "a slice that has a result isn't sent again, even if it isn't settled" {
  var path = orbit(4)
  end_at(edit path, 2, accurate_end(path.slices[2].request))
  _ = solve(edit path, Limits { jobs: 1, attempts: 1, max_rounds: 1 })
  expect Calculator.calculate.calls.map(call => call.args.request.span.from) == [0, 1500, 4500]
}

test "a failure on a guessed start doesn't end the run"
    with Calculator = FakeCalculator { trouble: :fails_once, trouble_at: 3000 } {
  var path = orbit(6, tolerance: 0.0)
  expect solve(edit path, Limits { jobs: 6, attempts: 1 }).outcome == :settled
  expect path.settled_end() == serial_end(path)
}

test "a second attempt saves a run that one failure would end"
    with Calculator = FakeCalculator { trouble: :fails_once } {
  (attempts, outcome) = each((1, Outcome.calculator_failed), (2, Outcome.settled))
  var path = orbit(3)
  expect solve(edit path, Limits { jobs: 3, attempts }).outcome == outcome
}

test "a slice is tried only as often as the limit says"
    with Calculator = FakeCalculator { trouble: :always_fails } {
  var path = orbit(1)
  expect solve(edit path, Limits { jobs: 1, attempts: 3 }).outcome == :calculator_failed
  expect Calculator.calculate.calls.size == 3
}

test "a slice that never gets its own result ends the run, with the earlier ones settled"
    with Calculator = FakeCalculator {
      trouble: each(Trouble.always_fails, Trouble.stale),
      trouble_at: 3000,
    } {
  var path = orbit(6, tolerance: 0.0)
  expect solve(edit path, Limits { jobs: 6, attempts: 1 })
    == Ending { outcome: :calculator_failed, rounds: 4 }
  expect path.settled == 3 and path.settled_end() == serial_end(path)
}

test "the other calls are dropped once the first unsettled slice has failed"
    with Calculator = FakeCalculator { trouble: :always_fails } {
  var path = orbit(100)
  began = Clock.monotonic()
  expect solve(edit path, Limits { jobs: 4, attempts: 1 })
    == Ending { outcome: :calculator_failed, rounds: 1 }
  expect Clock.monotonic() - began < 1m
}

test "a slice's failure drops the other calls only in a round where it's the first unsettled one"
    with Calculator = FakeCalculator { trouble: :always_fails, trouble_at: 1000 } {
  sim.set_max_delay(0ms)
  var path = orbit(6, tolerance: 0.0)
  began = Clock.monotonic()
  expect solve(edit path, Limits { jobs: 1, attempts: 1 })
    == Ending { outcome: :calculator_failed, rounds: 2 }

  // The other five slices took a minute each in the first round, and no time in the second.
  expect Clock.monotonic() - began == 5m
  expect path.slices.map(slice => slice.answer is not none)
    == [true, false, false, false, false, false]
}

test "a run ends with an attempt's errors only if that attempt ended it" {
  (time, outcome, errors) =
    each((1m, Outcome.calculator_failed, "second"), (100ms, Outcome.interrupted, ""))
  for written in ["first", "second"][..if outcome is :interrupted { 1 } else { 2 }] {
    Calculator.calculate.answer_next(:ok(:failed(Problem {
      reason: "it crashed",
      errors: written,
    })))
  }

  var path = orbit(1)
  expect tasks.cancel_when(
    () => solve(edit path, Limits { jobs: 1, attempts: 2 }),
    () => { _ = tasks.sleep(time) },
  ) == Ending { outcome, rounds: 1, errors }
}

test "a canceled run keeps the results that it has" {
  var path = orbit(8)
  ending = tasks.limit_waits(90s, () => solve(edit path, Limits { jobs: 2, attempts: 1 }))
  expect ending == Ending { outcome: :interrupted, rounds: 1 }
  expect path.settled == 1 and path.slices.count(slice => slice.answer is not none) == 2
}

test "a flight of over six years settles in two rounds" with Calculator = Creeping {} {
  var path = resting(2, 100_000_001)
  expect solve(edit path, Limits { jobs: 2, attempts: 1 })
    == Ending { outcome: :settled, rounds: 2 }
  expect path.settled_end() == on_line(3.0)
}

type Doublings = Int where 0 <= it <= 50

test "a run that nothing stops settles, whatever its size" (
  more_slices: u8,
  doublings: Doublings,
  more_jobs: u8,
) with Calculator = Creeping {} {
  slices = 2 + Int(more_slices)
  var path = resting(slices, 1 << doublings)
  expect solve(edit path, Limits { jobs: 1 + Int(more_jobs), attempts: 1 })
    == Ending { outcome: :settled, rounds: 2 }
  expect path.settled_end() == on_line(F64(1 + slices))
}

test "the order of the answers doesn't change the path" {
  var one_by_one = orbit(4), together = orbit(4)
  _ = solve(edit one_by_one, Limits { jobs: 1, attempts: 1 })
  _ = simulate(only: [], () => solve(edit together, Limits { jobs: 4, attempts: 1 }))
  expect together == one_by_one
}

test "whatever fails, the settled part is what a serial run gives" {
  var path = orbit(4, tolerance: 0.0)
  ending = simulate(() => solve(edit path, Limits { jobs: 3, attempts: 1 }))
  expect path.settled_end() == serial_end(path)
  expect ending.outcome == if path.settled == 4 { :settled } else { :calculator_failed }
}

test "however wrong the rough calculator is, and whatever fails, the settled part is exact"
    with Calculator = Creeping {}, RoughCalculator = Scaling { factor: each(0.0, -7.0, 1e60) } {
  var path = first_pass(without_gravity(5))
  ending = simulate(() => solve(edit path, Limits { jobs: 3, attempts: 1 }))
  expect path.settled_end() == on_line(F64(1 + path.settled))
  expect ending.outcome == if path.settled == 5 { :settled } else { :calculator_failed }
}

// The numbers are small, so that a correction often leaves a start where it was.
type Small = Int where -2 <= it <= 2

// What a calculator does with one slice. It fails from a start that leaves `fails_on` over when
// it's divided by 5.
data Rule { factor: Small, offset: Small, fails_on: Small? }

fn Rule.end_from(self, x: F64) -> F64? {
  if @fails_on is some(remainder) and x % 5.0 == F64(remainder) { return none }
  F64(@factor) * x + F64(@offset)
}

data Ruled { rules: List<Rule> }

fn Ruled.answer(self, request: Request) -> Answer? {
  (from, x) = place_of(request)
  Answer { request, end: on_line(try @rules[from / 2].end_from(x)) }
}

Ruled is Calculator {
  fn calculate(self, request: Request) -> Calculator.calculate {
    :ok(:answered(@answer(request) else return :ok(:failed(no_license))))
  }
}

Ruled is RoughCalculator {
  fn estimate(self, request: Request) -> RoughCalculator.estimate {
    :ok(:answered(@answer(request) else return :ok(:failed(no_license))))
  }
}

// The starts that a run ends with, and all that it asked the rough calculator.
data Course { starts: List<F64>, rounds: Int, asked: List<(Int, F64)> }

// A plain model of a run with a rough calculator, which shares no code with the real one.
fn modeled(accurate: [Rule], rough: [Rule], max_rounds: Int) -> Course {
  count = accurate.size
  var starts: List<F64> = [1.0]
  var rough_ends = List<F64?>(), asked = List<(Int, F64)>(), rounds = 0, settled = 0
  for index in 0..count - 1 {
    asked.push((2 * index, starts[index]))
    end = F64(rough[index].factor) * starts[index] + F64(rough[index].offset)
    rough_ends.push(end)
    starts.push(end)
  }

  loop {
    rounds += 1
    ends = List.filled_by(count, index => accurate[index].end_from(starts[index]))
    settled_before = settled
    while settled < count and ends[settled] is not none {
      if settled > 0 and ends[settled - 1] != starts[settled] { break }
      settled += 1
    }

    if settled == count or settled == settled_before or rounds == max_rounds { break }

    old_starts = starts
    starts[settled] = ends[settled - 1] else panic("a settled slice has a result")
    for index in settled..count - 1 {
      best = ends[index] else old_starts[index + 1]
      starts[index + 1] = best
      if starts[index] == old_starts[index] { continue }

      asked.push((2 * index, starts[index]))
      old_end = rough_ends[index]
      rough_ends[index] = rough[index].end_from(starts[index])
      if old_end is some(earlier) and rough_ends[index] is some(later) {
        starts[index + 1] = best + (later - earlier)
      }
    }
  }

  Course { starts, rounds, asked }
}

type RoundLimit = Int where 1 <= it <= 8

test "a run with a rough calculator agrees with a plain model" (
  accurate: [Rule; 7],
  rough: [Rule; 7],
  max_rounds: RoundLimit,
) {
  // A first pass that fails would leave nothing to compare.
  reliable = Ruled { rules: rough.map(rule => Rule { ..rule, fails_on: none }) }
  var path = with RoughCalculator = reliable { first_pass(without_gravity(7)) }

  with Calculator = Ruled { rules: accurate }, RoughCalculator = Ruled { rules: rough } {
    ending = solve(edit path, Limits { jobs: 1, attempts: 1, max_rounds })
    course = Course {
      starts: samples.starts(path),
      rounds: ending.rounds,
      asked: RoughCalculator.estimate.calls.map(call => place_of(call.args.request)),
    }

    expect course == modeled(accurate, rough, max_rounds)
  }
}
