// trajectory FLIGHT
//
// Reads a flight, and prints its rough pass as JSON.
import cli
import io
import json
import system
import ./flight
import ./trajectory

const exit_bad_input: u8 = 2
const exit_output_lost: u8 = 3

// Computes a spacecraft's path in time slices.
data Options {
  flight: cli.File,  // a JSON file that describes the flight
}

Options is cli.Cli { flight as "FLIGHT" }

fn report_error(exit_code: u8, message: Str) -> u8 {
  io.report(exit_code, "trajectory: {system.unquoted_line(message)}")
}

fn main() -> u8 {
  options = cli.read<Options>("trajectory") catch e { return cli.report(e) }
  plan = flight.parse(io.read(options.flight.path())) catch e {
    return report_error(exit_bad_input, "can't read the flight: {e}")
  }

  path = trajectory.rough_pass(plan) catch e { return report_error(exit_bad_input, "{e}") }
  io.write_stdout("{json.encode(path.slices.map(slice => slice.request))}\n") catch e {
    return report_error(exit_output_lost, "the output is incomplete: {e}")
  }

  0
}
