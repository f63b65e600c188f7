// A calculator that's another program. It's started for each slice, reads a request on its standard
// input, and writes an answer on its standard output.
import exec
import json
import tasks
import unix { Process, ProcessControl, SignalKind }
import ./calculator { Calculator, Problem, Reply, RoughCalculator }
import ./messages { Answer, Request }
import ./numbers { Positive }

// How long a calculator's own processes, such as a pool or a `tee`, get to end after it exits.
const helpers_grace = 5s

// A calculator may log for hours, so only this much is kept, from the end of its errors.
const kept_error_bytes = 4096

pub const default_max_answer_bytes = 256 << 20

pub data Program { command: Command, timeout: Duration, max_answer_bytes: Positive }

type TooLong {}

// In either role, it passes on the answer that it read, and never reads one that's over the limit.
pub Program is Calculator {
  fn calculate(self, request: Request) -> Calculator.calculate {
    claim if result is :ok(:answered(answer)) { was_read(answer) }
    claim before json.decode_strict<Answer>(source, _, _) { source.size <= @max_answer_bytes }

    :ok(@reply_to(request))
  }
}

pub Program is RoughCalculator {
  fn estimate(self, request: Request) -> RoughCalculator.estimate {
    claim if result is :ok(:answered(answer)) { was_read(answer) }
    claim before json.decode_strict<Answer>(source, _, _) { source.size <= @max_answer_bytes }

    :ok(@reply_to(request))
  }
}

// The answer is just as it was read, so the request in it is the program's own.
spec fn was_read(answer: Answer) -> Bool {
  any json.decode_strict<Answer>(_, _, _) returned given { identical(given, answer) }
}

fn Program.reply_to(self, request: Request) -> Reply {
  // Many attempts together can fill the memory, though each is within the limit. One that's
  // isolated is then stopped, and the run goes on.
  tasks.isolated(() => @attempt(request)) catch stop {
    failure(if stop.reason == :memory { "there's no memory left for its answer" } else { "{stop}" })
  }
}

fn Program.attempt(self, request: Request) -> Reply {
  // In a tree, stopping a wrapper script also stops whatever it started.
  options = exec.Start { input_permit: exec.any_input(), group: :tree(helpers_grace) }
  var output = List<u8>()
  run = exec.run_streaming(
    @command,
    options,
    timeout: @timeout,
    input: "{json.encode(request)}\n".bytes,
    stop: exec.StopOptions { error_bytes: kept_error_bytes },
    chunk => {
      invariant output.size <= @max_answer_bytes

      // Failing here stops the calculator and its processes.
      if chunk.size > @max_answer_bytes - output.size { fail TooLong {} }
      output.extend(chunk)
    },
  ) catch e {
    return match e {
      TooLong(_) =>
        failure("its answer is longer than {@max_answer_bytes} bytes (see --max-answer-bytes)")
      exec.RunError(error) => describe_error(error)
    }
  }

  if run.output_if_ok() is none { return :failed(describe_exit(run)) }

  // A calculator may add fields of its own, such as its step count.
  answer = json.decode_strict<Answer>(output, ignores_unknown_names: true) catch e {
    return failure("its answer can't be read: {e}")
  }

  :answered(answer)
}

fn failure(take reason: Text) -> Reply { :failed(Problem { reason }) }

fn describe_error(error: exec.RunError) -> Reply {
  match error.reason {
    :exited(_) | :killed(_) => :failed(describe_exit(error.result))
    :output_incomplete => failure("it left a process running")
    else => failure("{error}")
  }
}

// Says how the program ended, with the last line of its errors, which usually has the reason.
fn describe_exit(run: exec.RunResult) -> Problem {
  ending = match run.status {
    :killed(signal) => "it was killed by signal {signal}"
    else => "it exited with code {run.code()}"
  }

  errors = run.error.utf8_lossy()
  reason = if errors.trim().lines().last() is some(line) { "{ending}: {line}" } else { ending }
  Problem { reason, errors }
}

// Returns whether the signal was sent. This is here since no other module may signal a process.
pub fn signal_own_process(signal: SignalKind) -> Bool {
  own_id = Process.pid()
  own_id > 1 and ProcessControl.signal(own_id, signal) is :done
}
