// trajectory FLIGHT --calculator PROGRAM [--rough PROGRAM [--rough-arg TEXT]...] [-- ARGUMENT...]
//
// Reads a flight, has the calculator refine its slices, and prints a report as JSON.
must only panic explicitly

import cli
import cores
import exec
import io
import system
import tasks
import ./calculator { Calculator, RoughCalculator }
import ./flight { Flight }
import ./numbers { Positive }
import ./parareal { Limits, Outcome }
import ./program { Program }
import ./report
import ./stopping
import ./trajectory

const exit_bad_input: u8 = 2
const exit_output_lost: u8 = 3

type Timeout = Duration where it > 0s, "has to be more than 0s"

// Computes a spacecraft's path by refining its time slices in parallel.
data Options {
  flight: cli.File,         // a JSON file that describes the flight
  arguments: List<Text>,    // passed on to the calculator
  calculator: cli.Setting,  // the accurate calculator, which is run for each slice
  jobs: Positive?,          // how many slices to run at once (default: one for each processor)
  attempts: Positive = 3,   // how many times to try a slice in one round
  timeout: Timeout?,        // stop an attempt that takes longer than this, such as 10m
  max_rounds: Positive?,    // stop after this many rounds, even if some slices aren't settled

  // stop an attempt that writes more than this on its standard output
  max_answer_bytes: Positive = program.default_max_answer_bytes,

  rough: cli.Setting?,                 // a quick calculator to use in place of the flight's gravity
  rough_arguments: List<cli.AnyText>,  // give the rough calculator one argument
}

Options is cli.Cli {
  flight as "FLIGHT",
  arguments as "ARGUMENT",
  calculator as "-c --calculator PROGRAM",
  jobs as "-j --jobs",
  rough as "--rough PROGRAM",
  rough_arguments as "--rough-arg TEXT"
}

table exit_code(outcome: Outcome) -> u8 {
  :settled => 0
  :round_limit or :calculator_failed or :interrupted => 1
}

fn report_error(code: u8, message: Str) -> u8 {
  io.report(code, "trajectory: {system.unquoted_line(message)}")
}

// Nothing in an answer shows whether the calculator took a short last step, or skipped it.
fn warn_of_short_step(plan: Flight) {
  seconds = plan.duration % plan.grid
  if seconds == 0 { return }
  Log.line(
    "duration isn't a multiple of grid, so the last step is only {seconds} of {plan.grid} seconds"
  )
}

// Shows the standard error of the attempt that ended the run.
fn show_errors(errors: Str) {
  if errors.is_blank() { return }
  Log.line("the last attempt's standard error ended with:")

  // Stack traces are often indented by tabs, which the log would show as escapes.
  for line in errors.lines() {
    Log.line(system.unquoted_line("  {line.replace("\t", "    ")}"))
  }
}

// Computes a flight and prints its report. Returns the exit code.
fn compute(plan: Flight, limits: Limits) -> u8 {
  warn_of_short_step(plan)
  var path = trajectory.rough_pass(plan, limits.attempts) catch e {
    // Nothing has settled yet, so a run that's stopped here has no report.
    if stopping.is_requested() { return exit_code(:interrupted) }
    show_errors(e.errors)
    return report_error(exit_bad_input, "{e}")
  }

  ending = parareal.solve(edit path, limits)
  show_errors(ending.errors)
  tasks.uncanceled(forever, () => report.print(path, ending)) catch e {
    return report_error(exit_output_lost, "the output is incomplete: {e}")
  }

  exit_code(ending.outcome)
}

// The report on the path as the run left it has been printed, and nothing else has.
spec fn has_printed_the_run() -> Bool {
  any parareal.solve(solved, _) returned ending { io.printed() == report.text(solved, ending) }
}

fn main() -> u8 {
  // There's one run, of the flight that was read, and with the round limit that was asked for.
  claim parareal.solve.calls.size <= 1
  claim before parareal.solve(path, limits) {
    (any flight.parse(_, _) returned plan { identical(path.plan, plan) })
      and any cli.read<Options>(_, _, _, _, _) returned given {
        limits.max_rounds == given.max_rounds
      }
  }

  // The flight's gravity is kept exactly when no rough calculator was named.
  claim before trajectory.rough_pass(plan, _) {
    any cli.read<Options>(_, _, _, _, _) returned given {
      (plan.gravity is none) == (given.rough is not none)
    }
  }

  // A rough calculator is only asked if one was named.
  claim before calculator.ask_rough(_, _) {
    any cli.read<Options>(_, _, _, _, _) returned given { given.rough is not none }
  }

  // The accurate calculator isn't asked unless the first rough pass has got through.
  claim before calculator.ask_once(_) { trajectory.rough_pass returned _ }

  // It begins with no results, so all that it reports came from the calculator.
  claim before parareal.solve(path, _) { path.slices.all(slice => slice.answer is none) }

  // Once a flight is accepted, its report is printed however the run ends, unless the write fails.
  claim trajectory.rough_pass never returned _ or has_printed_the_run() or io.write_stdout failed _

  // Only `report.print` prints, so a run never holds all of its report's text.
  claim never uses io.write_stdout except [report.print, cli.report]
  claim never uses report.of

  // Signals are caught from the first rough pass until the last byte of the report is written.
  claim before trajectory.rough_pass(_, _) { stopping.is_catching_signals() }
  claim before parareal.solve(_, _) { stopping.is_catching_signals() }
  claim before io.write_stdout(_) { stopping.is_catching_signals() }

  // The exit code of a run is 0 exactly when the whole flight is settled and printed.
  claim every parareal.solve(solved, _) returned _ {
    (result == 0) == (solved.is_settled() and io.write_stdout never failed)
  }

  // Without a run, only the command line's own answers, such as --help, exit with 0.
  claim result != 0 or parareal.solve called or cli.read failed _

  options = cli.read<Options>("trajectory") catch e { return cli.report(e) }
  if options.rough is none and not options.rough_arguments.is_empty() {
    return report_error(exit_bad_input, "--rough-arg needs --rough (see --help)")
  }

  plan = flight.parse(io.read(options.flight.path()), options.rough is not none) catch e {
    return report_error(exit_bad_input, "can't read the flight: {e}")
  }

  limits = Limits {
    jobs: options.jobs else cores.count(),
    attempts: options.attempts,
    max_rounds: options.max_rounds,
  }

  command = exec.any_program(options.calculator.setting(), options.arguments)
  accurate = Program {
    command,
    timeout: options.timeout else forever,
    max_answer_bytes: options.max_answer_bytes,
  }

  rough = if options.rough is some(name) {
    words = options.rough_arguments.map(word => word.text())
    Program { ..accurate, command: exec.any_program(name.setting(), words) }
  } else {
    copy accurate  // The port needs a provider, but is proved never to be called.
  }

  // A signal stops the calculators, and what has settled so far is still printed.
  (code, received) = stopping.until_stopped(() => {
    with Calculator = accurate, RoughCalculator = rough { compute(plan, limits) }
  })

  // Ending by the signal would hide that the report was lost.
  if received is some(signal) and code != exit_output_lost { stopping.end_by(signal) }
  code
}
