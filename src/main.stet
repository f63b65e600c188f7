// trajectory FLIGHT --calculator PROGRAM [-- ARGUMENT...]
//
// Reads a flight, has the calculator refine its slices, and prints a report as JSON.
must only panic explicitly

import cli
import cores
import exec
import io
import json
import sockets
import system
import ./calculator { Calculator }
import ./flight
import ./parareal { Limits, Outcome }
import ./program { Program }
import ./report
import ./spans { Positive }
import ./trajectory

const exit_bad_input: u8 = 2
const exit_output_lost: u8 = 3

// How long a run has to stop its calculators after a signal.
const grace_period = 1m

type Timeout = Duration where it > 0s, "has to be more than 0s"

// Computes a spacecraft's path by refining its time slices in parallel.
data Options {
  flight: cli.File,         // a JSON file that describes the flight
  arguments: List<Text>,    // passed on to the calculator
  calculator: cli.Setting,  // the accurate calculator, which is run for each slice
  jobs: Positive?,          // how many slices to run at once (default: one for each processor)
  attempts: Positive = 3,   // how many times to try a slice in one round
  timeout: Timeout?,        // stop an attempt that takes longer than this, such as 10m
  max_rounds: Positive?,    // stop after this many rounds, even if some slices aren't settled
}

Options is cli.Cli {
  flight as "FLIGHT",
  arguments as "ARGUMENT",
  calculator as "-c --calculator PROGRAM",
  jobs as "-j --jobs"
}

table exit_code(outcome: Outcome) -> u8 {
  :settled => 0
  :round_limit or :calculator_failed or :interrupted => 1
}

fn report_error(code: u8, message: Str) -> u8 {
  io.report(code, "trajectory: {system.unquoted_line(message)}")
}

fn main() -> u8 {
  options = cli.read<Options>("trajectory") catch e { return cli.report(e) }
  plan = flight.parse(io.read(options.flight.path())) catch e {
    return report_error(exit_bad_input, "can't read the flight: {e}")
  }

  var path = trajectory.rough_pass(plan) catch e { return report_error(exit_bad_input, "{e}") }
  limits = Limits {
    jobs: options.jobs else cores.count(),
    attempts: options.attempts,
    max_rounds: options.max_rounds,
  }

  command = exec.any_program(options.calculator.setting(), options.arguments)
  outside = Program { command, timeout: options.timeout else forever }

  // A signal stops the calculators, and what has settled so far is still printed.
  (ending, received) = with Calculator = outside {
    sockets.until_signal([:int, :term, :hup], grace_period, () => parareal.solve(edit path, limits))
  }

  io.write_stdout("{json.pretty(json.encode(report.of(path, ending)))}\n") catch e {
    return report_error(exit_output_lost, "the output is incomplete: {e}")
  }

  if received is some(signal) { Signals.exit_with_signal(signal) }
  exit_code(ending.outcome)
}
