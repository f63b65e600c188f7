# Reviews

## 2027-01-07, at dfb2ca4
One bug, which costs time. No wrong answer or panic was found.

### Bug: a flight that fails partway sits idle for minutes
**Input.** Take example/flight.json, with `"slices": 200` and a start velocity of
`{"x": 0, "y": 7, "z": 0}`, so that the spacecraft comes down after 18 minutes. Run it with
`--jobs 4 --calculator example/calculator.py`. For a plainer case, take a spacecraft at rest, with a
`mu` of 0 and 10000 seconds in 1000 slices, and run `--jobs 4` with this calculator:

    #!/bin/sh
    read -r q; f=${q#*'"from":'}; f=${f%%,*}
    [ "$f" -ge 100 ] && { echo "the spacecraft hit the ground" >&2; exit 1; }
    s=${q#*'"start":'}; echo "{\"request\":$q,\"end\":${s%?}}"

**Right answer.** The report, in seconds. The calculator fails at once, and NOTES.md gives a slice
at most 1.5 seconds of pauses in a round. `--jobs` is how many slices run at once, and nothing says
that other slices wait while one pauses. Three attempts should cost about three times what one does,
plus a few seconds for each round.

**What it did.** It gave the same report as with `--attempts 1`, but far later, and with the
processors mostly idle. Each failing slice adds about a quarter of a second to a round.

| Flight | `--attempts 1` | The default, 3 attempts |
|-|-|-|
| The example, coming down | 8 s | 153 s |
| At rest, in 1000 slices | 0.5 s | 283 s |

### Known gaps, for the owner to decide
README.md or NOTES.md names each of these. They were tried, and could hurt a user.
1. **A `duration` that's off the `grid` can give a wrong end with no warning.** 239 seconds in 3
   slices, with a `grid` of 60, gives slices of 60, 60 and 119 seconds. A calculator that only takes
   whole steps then gave the state at 180 as the end at 239, and the run was `settled`, with exit
   code 0. Should such a flight be refused, or warned of? This is the open question in NOTES.md.
2. **A report that's too large for the memory loses the whole run.** Printing takes over twice the
   report's size. A year in 365 slices, with a waypoint each second, settled on a machine of 24 GB,
   and was then killed with nothing printed. Each answer was under 20 MB. A 5 GB report took 11 GB.
   Should the report be written a slice at a time?
3. **A slow reader loses the report after SIGTERM.** With a reader that paused for 63 seconds, the
   report of a settled flight was cut off at 1 MiB, and the program ended by that signal.
4. **A calculator that hangs on a later slice holds up the run,** with no message, unless there's a
   `--timeout`. A signal still gave the settled part.
5. **A rough calculator that fails in the first pass gives no path at all.** The flight that comes
   down, in 24 slices, settles its first 900 seconds with `gravity`. With the example's `--rough`,
   it's refused with exit code 2.
6. **A misspelled `waypoints` in an answer is dropped silently,** since unknown fields are accepted.
7. **The tolerance doesn't bound the path's error.** A day of the example in 96 slices, with joins
   within 1 m and 1 mm/s, ended 443 m from a run in one slice.

### What else was tried, and held
- 600 random durations, slice counts and grids, up to 2^63 - 1, against a separate model. Bad grids,
  and flights that were cut short, doubled, piped in or had repeated fields.
- The figures for rounds and for `grid` in README.md, and a tolerance of 0 against one slice.
- Answers with missing, repeated, huge or odd fields, and extreme floats there and back. A 1.1 GB
  answer of waypoints, 50,000 slices, and odd arguments and limits on the command line.
- Each of the six signals, SIGQUIT and SIGKILL, sent to the program alone and to all of its
  processes. None was left running, and the six always gave the settled part.
- Up to 64 calculators that print without end under a memory limit, more jobs than the limit on
  open files allows, and closed or full standard streams.
- Not tried: enough slices to use up the memory.

### What's called proved
In a scratch copy, each of these slips left every claim proved, so README.md now names the gaps:
canceling the first unsettled slice when a later one fails, a panic in the middle of a round, and
ending by a signal that never came.

## 2027-01-07, a second review, at 4b47bf7
The code is as it was above, so that bug and those gaps still stand. One more bug, which stops a run
with a message. No wrong path or panic was found.

### Bug: an answer is refused if a whole second is written with an exponent
**Input.** A spacecraft at rest, with a `mu` of 0 and 2592000 seconds (30 days) in 30 slices. This
calculator gives a waypoint each noon. It prints the time with `%g`, as one that keeps its times in
floats might, and no digit is lost:

    #!/bin/sh
    read -r q; f=${q#*'"from":'}; f=${f%%,*}; s=${q#*'"start":'}; s=${s%?}
    printf '{"request":%s,"end":%s,"waypoints":[{"at":%g,"state":%s}]}' \
        "$q" "$s" $((f + 43200)) "$s"

**Right answer.** `settled`, with exit code 0. README.md asks for times in whole seconds, and
`1.08e+06` is valid JSON for exactly 1080000. NOTES.md only limits how a flight's whole numbers are
written, not an answer's. With `%.1f`, which writes `1080000.0`, the flight does settle.

**What it did.** It settled 12 days, and refused every answer from the millionth second on, where
`%g` begins to use an exponent. The outcome was `calculator_failed`, with exit code 1 and the
misleading `"waypoints[0].at": must be a whole number`. A repeated `request` is refused in the same
way: `"to": 12.0` is accepted, and `"to": 1.2e1` isn't.

### More gaps, for the owner to decide
Each was tried, and could hurt a user. NOTES.md names 9 to 11, and nothing names the others.

8. **`--timeout` counts time that isn't the calculator's.** One that writes 110 MB in a tenth of a
   second never timed out in 16 slices with `--timeout 1s --jobs 1`, but did 24 times with
   `--jobs 16`. In one of two trials, suspending the program past the timeout also failed an attempt
   that needed a quarter of it. With 3 attempts these runs still settled.
9. **A calculator that starts a lasting helper on each call never settles a slice,** though its
   answers are right. Each attempt waits 5 seconds, and fails with `it left a process running`.
10. **A second flight is passed over silently.** `tmp/main a.json b.json --calculator …` computes
    only a.json, and exits with 0, if the calculator ignores its arguments. Should `--` be needed?
11. **A calculator's reason for failing is lost unless it's on the last line.** Of an error with a
    stack trace after it, all that's shown is `at Main.main(Main.java:9)`.
12. **Ctrl-C loses a report that's piped,** as into `| cat`, since it ends the reader too. The
    program says that its output is incomplete. Should README.md warn of it?
13. **A calculator can't read the terminal,** as for a password. Its attempts fail with a clear
    message, after a line of advice (`use group: :inherit`) that a user can't act on.

### What else was tried, and held
- Eccentric, escaping and grazing orbits, with and without `--rough`, and a `gravity` with the wrong
  units or a far too long step. Each ended within 10 cm of a run in one slice. Wildly wrong rough
  calculators still gave the exact serial path at a tolerance of 0.
- 2,000 runs that were sent one to three different signals at random moments after the first round.
  Each printed a report whose results fitted their starts, and ended by a signal that it was sent.
- A real terminal: Ctrl-C, Ctrl-Z and then `fg` or `kill`, and closing it. Also `nohup`, suspending
  every process, a real limit on processor time or file size, and a reader of the log that quits.
- The program's file replaced during a run, the program as its own calculator, a calculator that
  signals its group or floods standard error, and a helper that leaves its session. A calculator
  gets the user's environment, limits and signal mask.
- Answers with a million unknown fields or levels, another answer inside or after them, or a
  byte-order mark. Arguments that are empty, aren't UTF-8 or look like the program's own options.
- 240 MB answers among thousands of small ones, good answers among endless ones under a memory
  limit, and 100,000 slices with 200 jobs. A flight of a million slices gave its report within about
  2 seconds of a failure or a signal.
- Still not tried: running until the slices use up the memory.
