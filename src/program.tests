import exec { FakeExec, FakeStreams, Script, Scripts }
import ./samples { on_line }
import ./spans { Span }

with Exec, Scripts = FakeExec.new(), Net = FakeStreams.new()

const request_json = `{"span":{"from":3,"to":6},"start":{"position":{"x":0.1,"y":0,"z":0},"velocity":{"x":2,"y":0,"z":0}}}`
const end_json = `{"position":{"x":6.1,"y":0,"z":0},"velocity":{"x":2,"y":0,"z":0}}`
const answer_json = "\{\"request\":{request_json},\"end\":{end_json},\"steps\":30}"

fn request() -> Request {
  Request { span: Span { from: 3, to: 6 }, start: on_line(0.1, 2.0) }
}

fn reply_from(
  script: Script,
  max_answer_bytes: Positive = default_max_answer_bytes,
) -> Calculator.calculate {
  Exec.register("calc", script)
  program = Program { command: "calc", max_answer_bytes }
  with Calculator = program { Calculator.calculate(request()) }
}

fn printing(output: Str) -> Script { Script { steps: [:read_to_end, :stdout(output)] } }

test "the request goes to its input, and the answer comes from its output" {
  expect reply_from(printing(answer_json))
    == :answered(Answer { request: request(), end: on_line(6.1, 2.0) })
  expect Exec.stdin_of(0) == "{request_json}\n"
}

test "the answer of a program that fails isn't used" {
  steps: List<exec.ScriptStep> = [
    :read_to_end,
    :stdout(answer_json),
    :stderr("step 1\nno license\n"),
  ]
  expect reply_from(Script { code: 7, steps }) == :failed("it exited with code 7: no license")
}

test "only the end of a program's errors is kept, however much it writes there" {
  progress_bar = "\rworking".repeat(each(1_000, 100_000))
  steps: List<exec.ScriptStep> = [:read_to_end, :stderr(progress_bar), :stderr(": no license\n")]
  expect reply_from(Script { code: 7, steps }) == :failed(
    "it exited with code 7: " + (progress_bar + ": no license\n").last_bytes(4096).trim()
  )
}

fn too_long(limit: Int) -> Calculator.calculate {
  :failed("its answer is longer than {limit} bytes (see --max-answer-bytes)")
}

// What a program may do before or after it prints a good answer.
type Padding = spaces(u16) | errors(u16) | pause

fn Padding.step(self) -> exec.ScriptStep {
  match self {
    :spaces(count) => :stdout(" ".repeat(count))
    :errors(count) => :stderr("x".repeat(count))
    :pause => :sleep(1s)
  }
}

test "an answer is used exactly when all of the output fits the limit" (
  earlier: List<Padding>,
  later: List<Padding>,
  room: i8,
) {
  var steps: List<exec.ScriptStep> = [:read_to_end]
  steps.append(earlier.map(padding => padding.step()))
  steps.push(:stdout(answer_json))
  steps.append(later.map(padding => padding.step()))
  printed = steps.sum(step => if step is :stdout(text) { text.size } else { 0 })

  limit = printed + room
  expect reply_from(Script { steps }, limit)
    == if room >= 0 {
      :answered(Answer { request: request(), end: on_line(6.1, 2.0) })
    } else {
      too_long(limit)
    }
}

test "a program is stopped at its first byte too many, and isn't waited for" {
  steps: List<exec.ScriptStep> = [
    :read_to_end,
    :stdout(answer_json),
    :sleep(1m),
    :stdout("\n"),
    :sleep(1h),
  ]
  script = Script { steps, code: each(0, 7), ignores_signals: each(false, true) }
  began = Clock.monotonic()
  expect reply_from(script, answer_json.size) == too_long(answer_json.size)
  expect 1m <= Clock.monotonic() - began < 1m + 2s
}

test "an answer that's damaged or not finite isn't used" {
  output = each(
    "",
    answer_json.first_bytes(150),
    answer_json + answer_json,
    answer_json.replace("6.1", `"NaN"`),
    answer_json.replace("6.1", "1e999"),
  )
  expect reply_from(printing(output)) is :failed(reason)
    and reason.starts_with("its answer can't be read: ")
}

fn reply_with_waypoints(times: [Int]) -> Calculator.calculate {
  points = times.map(at => "\{\"at\":{at},\"state\":{end_json}}").join(",")
  reply_from(printing(answer_json.replace(`"steps":30`, "\"waypoints\":[{points}]")))
}

test "waypoints are read" {
  expect reply_with_waypoints([4, 5]) is :answered(answer)
    and answer.waypoints.map(point => point.at) == [4, 5]
}

test "waypoints that would repeat a second or go back in time are refused" {
  (first, second) = each((3, 4), (5, 6), (4, 4), (5, 4))
  expect reply_with_waypoints([first, second]) == :failed(
    "its answer can't be read: the waypoints have to be in order, between the span's ends"
  )
}
