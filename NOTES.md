# Notes

## Open questions about the spec
None.

## Rules that must always hold
1. Every whole second of my flight is in exactly one slice.
2. A slice is called settled only if all the earlier ones are, the calculator has worked it out, and
   its join is within my tolerance.
3. A result is used only with the slice and the starting state that it was computed from.
4. My path begins at the state that I gave, and a part that has settled never changes.
5. If the calculator answers, every round settles at least one more slice, so my run ends.
6. A run that stops early still gives me what has settled, and never passes for a finished one.
7. A scheduler's warning, or a calculator that prints without end, never costs me what has settled.
8. An answer within my limit is never refused for its size, and no part of a longer one is used.
9. A run is only called interrupted if a signal stopped it.
10. My rough calculator only chooses starts. Nothing that it says is ever reported as a slice's
    result, or settles a slice.
11. A rough end is used only with the slice and the start that it was computed from.
12. However wrong my rough calculator is, and however often it fails in a correction, each round
    still settles a slice if the accurate one answers.
13. Every join is at a multiple of my grid, counted from the start of the flight.
14. An accepted flight has exactly as many slices as I asked for.
15. Printing my report never needs memory for all of its slices' text at once.
16. No more calculators run at once than `--jobs`, and only the first unsettled slice may keep
    others waiting while it pauses.
17. A time in an answer is judged by its exact value, however it's written.

## Other rules that a user would notice
- A slice's join is at its start: the gap between its starting state and the accurate end of the
  slice before it. The first slice has none. So the settled part may end at a join that's still
  open.
- Second `t` runs from `t` to `t + 1`. A flight of 10 seconds has seconds 0 to 9, and its path ends
  with the state at time 10.
- The calculator is a program that the analyst names, and that exchanges JSON.
- Without `--rough`, the rough pass has one point mass. Any other force is known only to the
  calculator, and reaches the starting states through the corrections.
- With `--rough`, a flight's `gravity` may be left out, but can't be null. Nor can its `grid`.
- `--rough-arg` takes the next argument whatever it is, even if it starts with a dash.
- The rough calculator's answer is refused for bad waypoints, though they're never used.
- What these notes say of a calculator's attempts, output and processes goes for the rough one too.
- An attempt has no time limit by default. So a calculator that hangs, even on a poor guess for a
  later slice, holds up the whole run.
- -0 is the same starting state as 0, since some JSON writers drop the sign.
- Slices differ in length by at most one step of the `grid`, which is a second by default. Those
  with more whole steps come first. The last slice's leftover seconds may make it longer than the
  one before it: 610 seconds in 4 slices, with a `grid` of 60, has its joins at 180, 360 and 480.
- A flight has at least one whole step for each slice, or it's refused with `there are more slices
  than steps`. If it's short of seconds too, the message is `there are more slices than seconds`.
- There's no upper limit on a flight's seconds or slices, so a huge number of slices can use up the
  memory, at about 1 KB each.
- A flight file with an unknown field is refused. An answer with one is accepted.
- A flight's whole numbers can't be written with a point or an exponent, and an answer's `waypoints`
  can't be null.
- A time in an answer that's above 2^63 - 1 fails its attempt with `is out of range`.
- Every operand after the flight goes to the calculator, even with no `--` before it.
- With more jobs than the limit on open files allows, the extra attempts fail, and the run takes
  more rounds.
- Without `--rough`, a flight whose first rough pass overflows, or lands exactly on the point mass,
  is refused. If that happens in a later correction, the next slice just starts at the best end
  that's known. With a `mu` of 0 there's no mass, and the origin is like any other place.
- A mismatch that's exactly on the tolerance is within it. One too large for a float is printed as
  `"Infinity"`.
- The report is the same for any number of jobs, if every attempt gives the same answer.
- Once the first unsettled slice has used up its attempts, the other calls are dropped. Which of the
  later slices have results then depends on how far the other jobs had got, so on `--jobs`,
  `--attempts` and timing, but the settled part doesn't.
- A slice whose start didn't change keeps its result and its rough end, and isn't sent again.
- The rough calculator is asked about a slice that has moved even if it has no old rough end. That
  isn't a wasted call, even if the answer is never used.
- Each running attempt's output is held in memory, so together they can take `--jobs` times
  `--max-answer-bytes`. One that finds no memory left fails with `there's no memory left for its
  answer`, after a trace on standard error, and the run goes on.
- The pause between attempts starts at up to half a second, and doubles up to 10 seconds. A later
  slice then waits for a free job, and goes before the slices that haven't been tried.
- A calculator that's stopped, for its answer's size or any other reason, is sent SIGTERM along with
  its processes, and what's left of them is killed a second later.
- The processes that a calculator starts get 5 seconds to end after it exits, which count toward
  `--timeout`. If one is still running then, it's killed, and the attempt has failed.
- Of a calculator's standard error, only the last 4 KB are kept. The last line of that is shown if
  it exits with an error or crashes, but not if it times out or its answer is refused.
- When all 4 KB are shown, they follow a heading, and each line is indented. A tab becomes four
  spaces, and other control characters are escaped. If they're blank, nothing is shown.
- After SIGINT, SIGTERM or SIGHUP, a run has a minute to stop its calculators and print its report.
  A second Ctrl-C ends it at once, with no report.
- After a scheduler's warning there's no such limit, since a warning never cuts a report short. If
  one of those three signals comes as well, its minute applies, and the program ends by it.
- A warning stops the run even if the program was started with that signal ignored.
- A signal during a correction drops that correction, so the report has the last round's results.
- A signal during the first rough pass ends the run with no report, since nothing has settled yet.
