// These tests run the real main on a simulated machine.
import server/scenarios { CommandResult, run_command }

fn with_flight(text: Str, scene: fn()) {
  scenarios.run(main, autostart: false, files: [("flight.json", text)], scene)
}

test "the slices are printed" with scenarios {
  with_flight(`{"duration":5,"slices":2}`, () => {
    expect run_command("flight.json").stdout == `[{"from":0,"to":3},{"from":3,"to":5}]` + "\n"
  })
}

test "a flight that's missing or wrong is refused" with scenarios {
  with_flight(`{"duration":2,"slices":3}`, () => {
    expect run_command("other.json") == CommandResult {
      exit_code: 2,
      stderr: "trajectory: can't read the flight: \"other.json\": no such file or folder\n",
    }

    expect run_command("flight.json") == CommandResult {
      exit_code: 2,
      stderr: "trajectory: can't read the flight: there are more slices than seconds\n",
    }
  })
}
