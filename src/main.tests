// These tests run the real main on a simulated machine, with a simulated calculator program.
import json
import system { FakeStdout }
import tasks
import unix { SignalKind }
import server/scenarios { CommandResult, run_command, start_command }
import ./joins { Mismatch }
import ./messages { Answer, Request }
import ./report { Report }
import ./samples {
  Detailed, Few, Unwanted, coasting, coasting_json, faint_mass_json, first_pass, no_gravity_json,
  on_line,
}

// Takes a minute over each slice, and knows of an engine that adds 1 to the speed as the slice
// ends. With `--crash-at SECOND`, it fails on the slice that starts then, and with `--babble-at
// SECOND` it follows that slice's answer with blank lines for ever. With `--slow` it takes most of
// a day, and with `--round` it starts from the nearest whole position.
fn engine() -> u8 {
  var request = json.decode<Request>(io.read_stdin()) catch e { return io.report(2, "{e}") }
  if Env.args() is [option] and option == "--round" {
    request.start = on_line(request.start.position.x.round(), request.start.velocity.x)
  }

  Log.line("chatter before the last line")
  if is_asked_to("--crash-at", request) { return io.report(9, "crashed") }

  _ = tasks.sleep(if Env.args() is [option] and option == "--slow" { 23h } else { 1m })
  speed = request.start.velocity.x
  end = on_line(request.start.position.x + speed * F64(request.span.seconds()), speed + 1.0)
  Console.print(json.encode(Answer { request, end }))
  while is_asked_to("--babble-at", request) and tasks.sleep(1s) is :woke {
    Console.print("\n".repeat(100))
  }

  0
}

// What's shown when a crash of `engine` ends the run.
const engine_errors =
  "the last attempt's standard error ended with:\n  chatter before the last line\n  crashed\n"

fn is_asked_to(wanted: Str, request: Request) -> Bool {
  Env.args() is [option, second] and option == wanted and second.to_int() == request.span.from
}

fn with_flight(text: Str, scene: fn()) {
  scenarios.run(
    main,
    autostart: false,
    files: [("flight.json", text)],
    other_programs: _ => engine(),
    scene,
  )
}

fn report_in(run: CommandResult) -> Report {
  json.decode<Report>(run.stdout) catch e { panic("the report can't be read") }
}

test "a flight settles on the accurate path" with scenarios {
  with_flight(coasting_json, () => {
    run = run_command("flight.json --calculator engine")
    expect run.exit_code == 0
    expect run.stderr == "round 1: 1 of 4 slices are settled\nround 2: 4 of 4 slices are settled\n"

    printed = report_in(run)
    expect printed.outcome == :settled and printed.rounds == 2 and printed.settled_until == 12
    expect printed.path.filter_map(leg => leg.end)
      == [on_line(7.0, 3.0), on_line(16.0, 4.0), on_line(28.0, 5.0), on_line(43.0, 6.0)]
  })
}

test "at the round limit, the open joins are reported" with scenarios {
  with_flight(coasting_json, () => {
    run = run_command("flight.json -c engine --max-rounds 1")
    printed = report_in(run)
    expect run.exit_code == 1 and printed.outcome == :round_limit and printed.settled_until == 3
    expect printed.joins.map(join => join.at) == [3, 6, 9]
    expect printed.joins.all(join => join.mismatch == Mismatch { position: 0.0, velocity: 1.0 })
  })
}

test "--jobs sets how many slices run side by side" with scenarios {
  with_flight(coasting_json, () => {
    (jobs, time) = each((1, 4m), (2, 2m), (4, 1m))
    began = Clock.monotonic()
    _ = run_command("flight.json -c engine --max-rounds 1 --jobs {jobs}")
    expect time <= Clock.monotonic() - began < time + 10s
  })
}

test "by default, there's a job for each processor" with scenarios {
  with_flight(coasting_json, () => {
    (processors, time) = each((1, 4m), (2, 2m), (4, 1m))
    began = Clock.monotonic()
    _ = run_command("STET_CORES={processors} flight.json -c engine --max-rounds 1")
    expect time <= Clock.monotonic() - began < time + 10s
  })
}

test "by default, a slice is tried three times" with scenarios {
  with_flight(coasting_json, () => {
    expect run_command("flight.json -c engine -- --crash-at 0").stderr
      == "the calculator failed on seconds 0 to 3: it exited with code 9: crashed\n".repeat(3)
        + "round 1: 0 of 4 slices are settled\n"
        + engine_errors
  })
}

test "when the calculator fails, the settled part is still reported" with scenarios {
  with_flight(coasting_json, () => {
    run = run_command("flight.json -c engine -- --crash-at 6")
    printed = report_in(run)
    expect run.exit_code == 1 and printed.outcome == :calculator_failed
    expect printed.settled_until == 6
    expect run.stderr.contains(
      "the calculator failed on seconds 6 to 9: it exited with code 9: crashed\n"
    )
  })
}

test "a calculator that rounds its request gets none of its answers used" with scenarios {
  with_flight(coasting_json.replace(`"x": 1`, `"x": 1.000000000000001`), () => {
    run = run_command("flight.json -c engine -j 1 --attempts 1 -- --round")
    expect run.exit_code == 1 and report_in(run).path.all(leg => leg.end is none)
    expect run.stderr
      == "the calculator failed on seconds 0 to 3: "
        + "its answer is for another span or another starting state\n"
        + "round 1: 0 of 4 slices are settled\n"
  })
}

test "a calculator that takes too long is stopped, and tried again" with scenarios {
  with_flight(coasting_json, () => {
    run = run_command("flight.json -c engine -j 1 --timeout 30s --attempts 2")
    expect run.exit_code == 1 and report_in(run).outcome == :calculator_failed
    expect run.stderr
      == "the calculator failed on seconds 0 to 3: \"engine\": it timed out\n".repeat(2)
        + "round 1: 0 of 4 slices are settled\n"

    // The limit is on each attempt, and not on the run.
    expect run_command("flight.json -c engine -j 1 --timeout 61s").exit_code == 0
  })
}

test "by default, a calculator may take as long as it needs" with scenarios {
  with_flight(coasting_json, () => {
    began = Clock.monotonic()
    run = run_command("flight.json -c engine -j 4 --max-rounds 1 -- --slow")
    expect report_in(run).settled_until == 3 and Clock.monotonic() - began >= 23h
  })
}

test "after each signal, the settled part is still reported" with scenarios {
  with_flight(coasting_json, () => {
    (signal, code) = each(
      (SignalKind.int, 130),
      (SignalKind.term, 143),
      (SignalKind.hup, 129),
      (SignalKind.xcpu, 152),
      (SignalKind.usr1, 138),
      (SignalKind.usr2, 140),
    )
    process = start_command("flight.json -c engine -j 4")
    _ = tasks.sleep(90s)
    process.signal(signal)
    expect process.wait_for_exit(5s) == code

    printed = json.decode<Report>(process.stdout()) catch _ { panic("the report can't be read") }
    expect printed.outcome == :interrupted and printed.settled_until == 3
  })
}

test "a warning that's followed by SIGTERM still gives one whole report" with scenarios {
  with_flight(coasting_json, () => {
    process = start_command("flight.json -c engine -j 4")
    _ = tasks.sleep(90s)
    process.signal(:usr1)
    process.signal(:term)
    expect process.wait_for_exit(5s) == 143

    printed = json.decode<Report>(process.stdout()) catch _ { panic("the report can't be read") }
    expect printed.outcome == :interrupted and printed.settled_until == 3
  })
}

test "SIGQUIT ends a run at once, with no report" with scenarios {
  with_flight(coasting_json, () => {
    process = start_command("flight.json -c engine -j 4")
    _ = tasks.sleep(90s)
    process.signal(:quit)
    expect process.wait_for_exit(100ms) == 131 and process.stdout().is_empty()
  })
}

test "a limit of zero is refused" with scenarios {
  with_flight(coasting_json, () => {
    option = each("--jobs 0", "--attempts 0", "--timeout 0s", "--max-rounds 0")
    expect run_command("flight.json -c engine {option}").exit_code == 2
  })
}

test "an answer's limit has to be a whole number from 1 up" with scenarios {
  with_flight(coasting_json, () => {
    run = run_command(
      "flight.json -c engine --max-answer-bytes {each("0", "-1", "1.5", "1e3", "1M", "all")}"
    )
    expect run.exit_code == 2 and run.stdout.is_empty() and run.stderr.contains("max-answer-bytes")
  })
}

test "an answer that's too long is a failed attempt like any other" with scenarios {
  with_flight(coasting_json, () => {
    run = run_command(
      "flight.json -c engine -j 4 --attempts 2 --max-answer-bytes 1000 -- --babble-at 3"
    )
    printed = report_in(run)
    expect run.exit_code == 1 and printed.outcome == :calculator_failed
    expect printed.settled_until == 3 and printed.path[1].end is none

    failures = (
      "the calculator failed on seconds 3 to 6: "
        + "its answer is longer than 1000 bytes (see --max-answer-bytes)\n"
    ).repeat(2)
    expect run.stderr
      == "{failures}round 1: 1 of 4 slices are settled\n"
        + "{failures}round 2: 1 of 4 slices are settled\n"
  })
}

test "whatever fails, a report that's printed is true" with scenarios {
  with_flight(coasting_json, () => {
    run = simulate(() => run_command("flight.json -c engine -j 2"))
    if run.exit_code != 0 and run.stdout.is_empty() { return }
    printed = report_in(run)
    settled_ends = printed.path.filter(leg => leg.settled).filter_map(leg => leg.end?.position.x)
    expect settled_ends == [7.0, 16.0, 28.0, 43.0][..printed.settled_until / 3]
    expect (run.exit_code == 0) == (printed.settled_until == 12)
  })
}

test "a flight that's missing or wrong is refused" with scenarios {
  with_flight(coasting_json.replace("12", "3"), () => {
    expect run_command("other.json -c engine") == CommandResult {
      exit_code: 2,
      stderr: "trajectory: can't read the flight: \"other.json\": no such file or folder\n",
    }

    expect run_command("flight.json -c engine") == CommandResult {
      exit_code: 2,
      stderr: "trajectory: can't read the flight: there are more slices than seconds\n",
    }
  })
}

test "a flight is warned of a short step exactly when it has one, once and before anything else" (
  grid: Few,
  more_seconds: u8,
  has_rough_calculator: Bool,
) with scenarios {
  duration = 2 * grid + more_seconds
  var last_step = duration
  while last_step > grid { last_step -= grid }

  with_flight(json.encode(Flight { ..coasting(), duration, slices: 2, grid }), () => {
    // Whichever calculator starts first fails at once, which leaves a line in the log.
    rough = if has_rough_calculator {
      "--rough engine --rough-arg --crash-at --rough-arg 0"
    } else {
      ""
    }

    log = run_command("flight.json -c engine --attempts 1 {rough} -- --crash-at 0").stderr
    if last_step == grid {
      expect not log.contains("grid")
    } else {
      expect log.count("multiple of grid") == 1
      expect log.starts_with(
        "duration isn't a multiple of grid, so the last step is only {last_step} of {grid} seconds\n"
      )
    }
  })
}

test "a flight whose rough pass breaks down is refused" with scenarios {
  with_flight(faint_mass_json.replace(`"x": 1`, `"x": -12`), () => {
    expect run_command("flight.json -c engine") == CommandResult {
      exit_code: 2,
      stderr: "trajectory: the rough pass breaks down between seconds 3 and 6\n",
    }
  })
}

test "a flight in empty space may start at the origin, or cross it" with scenarios {
  with_flight(coasting_json.replace(`"x": 1`, each(`"x": 0`, `"x": -12`)), () => {
    expect run_command("flight.json -c engine").exit_code == 0
  })
}

test "a rough calculator that knows of the engine saves a round" with scenarios {
  with_flight(each(coasting_json, no_gravity_json), () => {
    run = run_command("flight.json -c engine --rough engine")
    expect run.exit_code == 0 and run.stderr == "round 1: 4 of 4 slices are settled\n"
    expect report_in(run).path.filter_map(leg => leg.end)
      == [on_line(7.0, 3.0), on_line(16.0, 4.0), on_line(28.0, 5.0), on_line(43.0, 6.0)]
  })
}

test "each calculator gets only its own arguments" with scenarios {
  with_flight(no_gravity_json, () => {
    failure = "the rough calculator failed on seconds 3 to 6: it exited with code 9: crashed\n"
    expect run_command("flight.json -c engine --rough engine --rough-arg --crash-at --rough-arg 3")
      == CommandResult {
        exit_code: 2,
        stderr: failure.repeat(3)
          + engine_errors
          + "trajectory: the rough pass breaks down between seconds 3 and 6\n",
      }

    expect run_command("flight.json -c engine --rough engine --attempts 1 -- --crash-at 0").stderr
      == "the calculator failed on seconds 0 to 3: it exited with code 9: crashed\n"
        + "round 1: 0 of 4 slices are settled\n"
        + engine_errors
  })
}

test "the limits on an attempt apply to the rough calculator, and gravity doesn't stand in for it"
    with scenarios {
  with_flight(coasting_json, () => {
    (limit, reason) = each(
      ("--timeout 30s", `"quick": it timed out`),
      ("--max-answer-bytes 9", "its answer is longer than 9 bytes (see --max-answer-bytes)"),
    )
    expect run_command("flight.json -c engine --rough quick --attempts 2 {limit}")
      == CommandResult {
        exit_code: 2,
        stderr: "the rough calculator failed on seconds 0 to 3: {reason}\n".repeat(2)
          + "trajectory: the rough pass breaks down between seconds 0 and 3\n",
      }
  })
}

test "--rough-arg needs --rough, and so does a flight with no gravity" with scenarios {
  with_flight(no_gravity_json, () => {
    run = run_command("flight.json -c engine --rough-arg 30")
    expect run.exit_code == 2 and run.stderr.contains("--rough-arg needs --rough")
    expect run_command("flight.json -c engine") == CommandResult {
      exit_code: 2,
      stderr: "trajectory: can't read the flight: \"gravity\": is needed\n",
    }
  })
}

// Where a calculator fails, which `broken` does on every slice that starts at or after a second.
table Stage        | options: Str                                   | ends_the_run: Bool {
  first_slice      | "-c broken -- 0"                               | true
  later_slice      | "-c broken -- 6"                               | true
  past_round_limit | "-c broken --max-rounds 1 -- 6"                | false
  first_pass       | "-c broken --rough broken --rough-arg 3 -- 12" | true
  correction       | "-c engine --rough broken --rough-arg 12"      | false
}

// Coasts at a speed of 2, and fails at any other. Each line of its errors ends with its slice and
// the time, which tell the attempts apart.
fn broken(line_lengths: [u8]) -> u8 {
  [second] = Env.args() else return engine()
  request = json.decode<Request>(io.read_stdin()) catch e { return io.report(2, "{e}") }
  if request.span.from < (second.to_int() else 0) and request.start.velocity.x == 2.0 {
    Console.print(json.encode(Answer { request, end: on_line(F64(1 + 2 * request.span.to), 2.0) }))
    return 0
  }

  mark = "slice {request.span.from} at {Clock.now()}"
  for length in line_lengths { io.print_error("{"#".repeat(length)}<{mark}>") }
  1
}

test "all that's kept of the errors is shown once, for just the attempt that ends the run" (
  stage: Stage,
  earlier: List<u8>,
  repeats: Few,
) with scenarios {
  lengths = earlier.flat_map(length => List.filled(1 + repeats / 10, length)) + [0]
  scenarios.run(
    main,
    autostart: false,
    files: [("flight.json", coasting_json)],
    other_programs: _ => broken(lengths),
    () => {
      log = run_command("flight.json -j 1 {stage.options}").stderr.lines()
      summaries = log.filter(line => line.contains("failed on seconds"))
      shown = log.filter(line => line.ends_with(">") and not summaries.has(line))
      expect summaries.size >= 3 and summaries.all(line => line.contains("code 1: <slice "))

      last_line = summaries[summaries.size - 1].cut_text("code 1: ").1 else ""
      written = lengths.map(length => "{"#".repeat(length)}{last_line}\n").join("")
      kept = if stage.ends_the_run { written.last_bytes(4096) } else { "" }
      expect shown.map(line => line.trim()).join("\n") == kept.trim()
    },
  )
}

test "however far a flight settles, the run prints its report and exits with its outcome's code" (
  slices: Few,
  seconds_each: Few,
  fails_from: u16?,
) with Stdout, Console = FakeStdout.new() {
  plan = Flight { ..coasting(), duration: slices * seconds_each, slices }
  limits = Limits { jobs: 1, attempts: 1 }
  with Calculator = Detailed { fails_from }, RoughCalculator = Unwanted {} {
    var path = first_pass(plan)
    ending = parareal.solve(edit path, limits)
    expect compute(plan, limits) == exit_code(ending.outcome)
    expect Stdout.write_unbuffered.calls.flat_map(call => copy call.args.data)
      == "{json.pretty(json.encode(report.of(path, ending)))}\n".bytes
  }
}
