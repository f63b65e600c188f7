import exec { FakeExec, FakeStreams, Script, Scripts }
import ./samples { on_line }
import ./spans { Span }

with Exec, Scripts = FakeExec.new(), Net = FakeStreams.new()

const request_json = `{"span":{"from":3,"to":6},"start":{"position":{"x":0.1,"y":0,"z":0},"velocity":{"x":2,"y":0,"z":0}}}`
const end_json = `{"position":{"x":6.1,"y":0,"z":0},"velocity":{"x":2,"y":0,"z":0}}`
const answer_json = "\{\"request\":{request_json},\"end\":{end_json},\"steps\":30}"

fn request() -> Request {
  Request { span: Span { from: 3, to: 6 }, start: on_line(0.1, 2.0) }
}

fn calc(max_answer_bytes: Positive) -> Program {
  Program { command: "calc", timeout: forever, max_answer_bytes }
}

fn reply_from(script: Script, max_answer_bytes: Positive = default_max_answer_bytes) -> Reply {
  Exec.register("calc", script)
  ended = with Calculator = calc(max_answer_bytes) { Calculator.calculate(request()) }
  :ok(reply) = ended else panic("a program answers or fails")
  reply
}

fn printing(output: Str) -> Script { Script { steps: [:read_to_end, :stdout(output)] } }

test "the request goes to a program's input, and the answer comes from its output" {
  expect reply_from(printing(answer_json))
    == :answered(Answer { request: request(), end: on_line(6.1, 2.0) })
  expect Exec.stdin_of(0) == "{request_json}\n"
}

test "the answer of a program that fails isn't used" {
  steps: List<exec.ScriptStep> = [
    :read_to_end,
    :stdout(answer_json),
    :stderr("step 1\nno license\n"),
  ]
  expect reply_from(Script { code: 7, steps }) == :failed(Problem {
    reason: "it exited with code 7: no license",
    errors: "step 1\nno license\n",
  })
}

test "only the end of a program's errors is kept, however much it writes there" {
  progress_bar = "\rworking".repeat(each(1_000, 100_000))
  steps: List<exec.ScriptStep> = [:read_to_end, :stderr(progress_bar), :stderr(": no license\n")]
  errors = (progress_bar + ": no license\n").last_bytes(4096)
  expect reply_from(Script { code: 7, steps })
    == :failed(Problem { reason: "it exited with code 7: {errors.trim()}", errors })
}

fn too_long(limit: Int) -> Reply {
  :failed(Problem { reason: "its answer is longer than {limit} bytes (see --max-answer-bytes)" })
}

// What a program may do before or after it prints a good answer.
type Padding = spaces(u16) | errors(u16) | pause

fn Padding.step(self) -> exec.ScriptStep {
  match self {
    :spaces(count) => :stdout(" ".repeat(count))
    :errors(count) => :stderr("x".repeat(count))
    :pause => :sleep(1s)
  }
}

test "an answer is used exactly when all of the output fits the limit" (
  earlier: List<Padding>,
  later: List<Padding>,
  room: i8,
) {
  var steps: List<exec.ScriptStep> = [:read_to_end]
  steps.append(earlier.map(padding => padding.step()))
  steps.push(:stdout(answer_json))
  steps.append(later.map(padding => padding.step()))
  printed = steps.sum(step => if step is :stdout(text) { text.size } else { 0 })

  limit = printed + room
  expect reply_from(Script { steps }, limit)
    == if room >= 0 {
      :answered(Answer { request: request(), end: on_line(6.1, 2.0) })
    } else {
      too_long(limit)
    }
}

test "a program is stopped at its first byte too many, and isn't waited for" {
  steps: List<exec.ScriptStep> = [
    :read_to_end,
    :stdout(answer_json),
    :sleep(1m),
    :stdout("\n"),
    :sleep(1h),
  ]
  script = Script { steps, code: each(0, 7), ignores_signals: each(false, true) }
  began = Clock.monotonic()
  expect reply_from(script, answer_json.size) == too_long(answer_json.size)
  expect 1m <= Clock.monotonic() - began < 1m + 2s
}

test "an answer that's damaged or not finite isn't used" {
  output = each(
    "",
    answer_json.first_bytes(150),
    answer_json + answer_json,
    answer_json.replace("6.1", `"NaN"`),
    answer_json.replace("6.1", "1e999"),
  )
  expect reply_from(printing(output)) is :failed(problem)
    and problem.reason.starts_with("its answer can't be read: ")
}

fn reply_with_waypoints(times: [Int]) -> Reply {
  points = times.map(at => "\{\"at\":{at},\"state\":{end_json}}").join(",")
  reply_from(printing(answer_json.replace(`"steps":30`, "\"waypoints\":[{points}]")))
}

test "an answer's waypoints are read" {
  expect reply_with_waypoints([4, 5]) is :answered(answer)
    and answer.waypoints.map(point => point.at) == [4, 5]
}

test "waypoints that would repeat a second or go back in time are refused" {
  (first, second) = each((3, 4), (5, 6), (4, 4), (5, 4))
  expect reply_with_waypoints([first, second]) == :failed(Problem {
    reason: "its answer can't be read: the waypoints have to be in order, between the span's ends",
  })
}

type TimeField = from | at | to

// Has each calculator answer with one time written this way, and the others as far apart as they
// can be. Returns the time that both read, or why both refused it.
fn time_read(field: TimeField, written: Str) -> Text {
  from = if field is :from { written } else { "0" }
  to = if field is :to { written } else { "9223372036854775807" }
  points = if field is :at { "\{\"at\":{written},\"state\":{end_json}}" } else { "" }
  output = answer_json.replace(`"from":3,"to":6`, "\"from\":{from},\"to\":{to}")
  reply = reply_from(printing(output.replace(`"steps":30`, "\"waypoints\":[{points}]")))
  with RoughCalculator = calc(default_max_answer_bytes) {
    expect RoughCalculator.estimate(request()) == :ok(reply)
  }

  answer = match reply {
    :answered(answer) => answer
    :failed(problem) => return problem.reason.cut_text("{field}\": ").1 else problem.reason
  }

  match field {
    :from => "{answer.request.span.from}"
    :at => "{answer.waypoints[0].at}"
    :to => "{answer.request.span.to}"
  }
}

type Mark = lower | upper_with_sign

// One of the ways to write a number: with more zeros at its end, and with its point moved.
data Spelling { zeros: u8, exponent: i8?, mark: Mark }

fn Spelling.of(self, whole: Positive, fraction: Str) -> Text {
  exponent = Int(@exponent else 0)
  padding = "0".repeat(exponent.abs())
  digits = "{padding}{whole}{fraction}{padding}"
  point = padding.size + "{whole}".size - exponent
  var written: Text = digits[min(digits.skip(0, "0"), point - 1)..point]
  after_point = digits[point..] + "0".repeat(@zeros)
  if not after_point.is_empty() { written.add(".{after_point}") }
  if @exponent is none { return written }
  match @mark {
    :lower => "{written}e{exponent}"
    :upper_with_sign =>
      "{written}E{if exponent < 0 { "-" } else { "+" }}{exponent.abs().zero_pad(3)}"
  }
}

type Second = Int where 1 <= it < 9223372036854775807

test "a time is judged by its exact value, however it's written" (
  field: TimeField,
  second: Second,
  spelling: Spelling,
  places: u8,
) {
  expect time_read(field, spelling.of(second, "")) == "{second}"
  expect time_read(field, spelling.of(second, "0".repeat(places) + "1")) == "must be a whole number"
}

test "a time at the extremes is judged by its exact value, and what isn't a number is refused" {
  (written, expected) = each(
    ("-0.0e5", "0"),
    ("0e999999999999999999999", "0"),
    ("50e-1", "5"),
    ("9007199254740993.0", "9007199254740993"),
    (`"9007199254740993"`, "9007199254740993"),
    ("9.223372036854775806e18", "9223372036854775806"),
    ("9223372036854775808", "is out of range"),
    ("1e999999999", "is out of range"),
    ("-1e999999999", "is out of range"),
    ("1e18446744073709551617", "is out of range"),
    ("1e-999999999", "must be a whole number"),
    ("1.25e1", "must be a whole number"),
    ("5.0000000000000000001", "must be a whole number"),
    (`"5"`, "must be a whole number"),
    (`"5.0000000000000000000"`, "must be a whole number"),
    ("true", "must be a whole number"),
    ("null", "is null"),
  )
  expect time_read(:from, written) == expected
}
