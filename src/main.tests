// These tests run the real main on a simulated machine.
import server/scenarios { CommandResult, run_command }
import ./samples { coasting_json }

fn with_flight(text: Str, scene: fn()) {
  scenarios.run(main, autostart: false, files: [("flight.json", text)], scene)
}

test "the rough pass is printed" with scenarios {
  with_flight(coasting_json, () => {
    last = `{"span":{"from":9,"to":12},"start":{"position":{"x":19,"y":0,"z":0}`
    expect run_command("flight.json").stdout.contains(last)
  })
}

test "a flight that's missing or wrong is refused" with scenarios {
  with_flight(coasting_json.replace("12", "3"), () => {
    expect run_command("other.json") == CommandResult {
      exit_code: 2,
      stderr: "trajectory: can't read the flight: \"other.json\": no such file or folder\n",
    }

    expect run_command("flight.json") == CommandResult {
      exit_code: 2,
      stderr: "trajectory: can't read the flight: there are more slices than seconds\n",
    }
  })
}
