# Notes

## Open questions about the spec
None.

## Rules that must always hold
1. My flight has as many slices as I asked for, each join is on my grid, and every whole second is
   in exactly one slice.
2. A slice is called settled only if all the earlier ones are, the accurate calculator has worked it
   out, and its join is within my tolerance.
3. A result or a rough end is used only with the slice and the start that it was computed from.
4. My path begins at the state that I gave, and a part that has settled never changes.
5. If the accurate calculator answers, every round settles at least one more slice, however wrong my
   rough calculator is and however often it fails in a correction. So my run ends.
6. My rough calculator only chooses starts. Nothing that it says is ever reported as a slice's
   result, or settles a slice.
7. A run that stops early still gives me what has settled, even after a scheduler's warning or a
   calculator that prints without end. It never passes for a finished one, and it's only called
   interrupted if a signal stopped it.
8. An answer within my limit is never refused for its size, and no part of a longer one is used.
9. A time in an answer is judged by its exact value, however it's written.
10. No more calculators run at once than `--jobs`, and only the first unsettled slice may keep
    others waiting while it pauses.
11. Printing my report never needs memory for all of its slices' text at once.

## Other rules that a user would notice
### The command line and the flight
- Every operand after the flight goes to the calculator, even with no `--` before it. So a second
  flight isn't computed, and nothing says so.
- `--rough-arg` takes the next argument whatever it is, even if it starts with a dash.
- A flight is refused if it has an unknown field, a `gravity` or a `grid` that's null, or a whole
  number that's written with a point or an exponent.
- A flight that's too short is refused with `there are more slices than steps`, or with `there are
  more slices than seconds` if it's short of those too.
- There's no upper limit on a flight's seconds or slices, so a huge number of slices can use up the
  memory, at about 1 KB each.

### Slices and joins
- Second `t` runs from `t` to `t + 1`. A flight of 10 seconds has seconds 0 to 9, and its path ends
  with the state at time 10.
- A slice's join is at its start: the gap between its starting state and the accurate end of the
  slice before it. The first slice has none. So the settled part may end at a join that's still
  open.
- A mismatch that's exactly on the tolerance is within it. One too large for a float is printed as
  `"Infinity"`.
- -0 is the same starting state as 0, since some JSON writers drop the sign.
- A slice whose start didn't change keeps its result and its rough end, and isn't sent again.

### The rough pass and the corrections
- Without `--rough`, a flight whose first rough pass overflows, or lands exactly on the point mass,
  is refused. If that happens in a correction, the next slice starts at the best end. With a `mu` of
  0 there's no mass, and the origin is like any other place.
- The rough calculator is asked about a slice that has moved even if it has no old rough end, and so
  even if the answer is never used.

### Answers, from either calculator
- An answer's unknown fields are ignored, so a misspelled `waypoints` is dropped with no message.
- An answer's `waypoints` can't be null. Bad ones fail the attempt, even the rough calculator's.
- A time that's above 2^63 - 1 fails its attempt with `is out of range`.
- Each running attempt's output is held in memory, so together they can take `--jobs` times
  `--max-answer-bytes`. One that finds no memory left fails with `there's no memory left for its
  answer`, after a trace on standard error, and the run goes on.

### Attempts and jobs
- The pause between attempts starts at up to half a second, and doubles up to 10 seconds. A later
  slice then waits for a free job, and goes before the slices that haven't been tried.
- Without `--timeout`, a calculator that hangs holds up the whole run with no message, even on a
  poor guess for a later slice.
- The report is the same for any number of jobs, if every attempt gives the same answer.
- Once the first unsettled slice has used up its attempts, the other calls are dropped. Which of the
  later slices have results then depends on `--jobs`, `--attempts` and timing, but the settled part
  doesn't.
- With more jobs than the limit on open files allows, the extra attempts fail, and the run takes
  more rounds.

### Either calculator's processes and errors
- A calculator that's stopped, for any reason, is sent SIGTERM along with its processes, and what's
  left of them is killed a second later.
- The processes that a calculator starts get 5 seconds to end after it exits, which count toward
  `--timeout`. If one is still running then, it's killed, and the attempt has failed. So a
  calculator that starts a lasting helper on each call never settles a slice.
- A failed attempt's line ends with the last line of its standard error if it exited with an error
  or crashed, but not if it timed out or its answer was refused.
- When the last 4 KB of its standard error are shown, they follow a heading, and each line is
  indented. A tab becomes four spaces, and other control characters are escaped. If they're blank,
  nothing is shown.

### Signals
- A scheduler's warning stops the run even if the program was started with that signal ignored.
- A warning sets no time limit on stopping and printing. If SIGINT, SIGTERM or SIGHUP comes as well,
  that signal's minute applies, and the program ends by it.
- A signal during a correction drops that correction, so the report has the last round's results.
