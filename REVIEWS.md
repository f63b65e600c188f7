# Reviews

## 2027-01-07, at dfb2ca4
One bug, which costs time. No wrong answer or panic was found.

### Bug: a flight that fails partway sits idle for minutes
**Input.** Take example/flight.json, with `"slices": 200` and a start velocity of
`{"x": 0, "y": 7, "z": 0}`, so that the spacecraft comes down after 18 minutes. Run it with
`--jobs 4 --calculator example/calculator.py`. For a plainer case, take a spacecraft at rest, with a
`mu` of 0 and 10000 seconds in 1000 slices, and run `--jobs 4` with this calculator:

    #!/bin/sh
    read -r q; f=${q#*'"from":'}; f=${f%%,*}
    [ "$f" -ge 100 ] && { echo "the spacecraft hit the ground" >&2; exit 1; }
    s=${q#*'"start":'}; echo "{\"request\":$q,\"end\":${s%?}}"

**Right answer.** The report, in seconds. The calculator fails at once, and NOTES.md gives a slice
at most 1.5 seconds of pauses in a round. `--jobs` is how many slices run at once, and nothing says
that other slices wait while one pauses. Three attempts should cost about three times what one does,
plus a few seconds for each round.

**What it did.** It gave the same report as with `--attempts 1`, but far later, and with the
processors mostly idle. Each failing slice adds about a quarter of a second to a round.

| Flight | `--attempts 1` | The default, 3 attempts |
|-|-|-|
| The example, coming down | 8 s | 153 s |
| At rest, in 1000 slices | 0.5 s | 283 s |

### Known gaps, for the owner to decide
README.md or NOTES.md names each of these. They were tried, and could hurt a user.
1. **A `duration` that's off the `grid` can give a wrong end with no warning.** 239 seconds in 3
   slices, with a `grid` of 60, gives slices of 60, 60 and 119 seconds. A calculator that only takes
   whole steps then gave the state at 180 as the end at 239, and the run was `settled`, with exit
   code 0. Should such a flight be refused, or warned of? This is the open question in NOTES.md.
2. **A report that's too large for the memory loses the whole run.** Printing takes over twice the
   report's size. A year in 365 slices, with a waypoint each second, settled on a machine of 24 GB,
   and was then killed with nothing printed. Each answer was under 20 MB. A 5 GB report took 11 GB.
   Should the report be written a slice at a time?
3. **A slow reader loses the report after SIGTERM.** With a reader that paused for 63 seconds, the
   report of a settled flight was cut off at 1 MiB, and the program ended by that signal.
4. **A calculator that hangs on a later slice holds up the run,** with no message, unless there's a
   `--timeout`. A signal still gave the settled part.
5. **A rough calculator that fails in the first pass gives no path at all.** The flight that comes
   down, in 24 slices, settles its first 900 seconds with `gravity`. With the example's `--rough`,
   it's refused with exit code 2.
6. **A misspelled `waypoints` in an answer is dropped silently,** since unknown fields are accepted.
7. **The tolerance doesn't bound the path's error.** A day of the example in 96 slices, with joins
   within 1 m and 1 mm/s, ended 443 m from a run in one slice.

### What else was tried, and held
- 600 random durations, slice counts and grids, up to 2^63 - 1, against a separate model. Bad grids,
  and flights that were cut short, doubled, piped in or had repeated fields.
- The figures for rounds and for `grid` in README.md, and a tolerance of 0 against one slice.
- Answers with missing, repeated, huge or odd fields, and extreme floats there and back. A 1.1 GB
  answer of waypoints, 50,000 slices, and odd arguments and limits on the command line.
- Each of the six signals, SIGQUIT and SIGKILL, sent to the program alone and to all of its
  processes. None was left running, and the six always gave the settled part.
- Up to 64 calculators that print without end under a memory limit, more jobs than the limit on
  open files allows, and closed or full standard streams.
- Not tried: enough slices to use up the memory.

### What's called proved
In a scratch copy, each of these slips left every claim proved, so README.md now names the gaps:
canceling the first unsettled slice when a later one fails, a panic in the middle of a round, and
ending by a signal that never came.
