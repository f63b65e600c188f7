# Trajectory in Time Slices

This program computes a long spacecraft path on many processors. It's for analysts whose path
calculator is accurate but slow, and uses only one.

It cuts the flight into slices of time, and guesses where each one starts by a quick rough pass. In
each round, it then sends the slices to your calculator side by side, and uses the answers to
correct its guesses. It stops when the slices agree at every join. This is called the parareal
method. A slice is *settled* once it has a result, it starts close enough to where the slice before
it ends, and all the earlier slices are settled too.

## Running the example
The example is six hours of a low Earth orbit, in 24 slices, and its calculator needs Python 3. Run
these commands from the project's top:

    stet build
    tmp/main example/flight.json --calculator example/calculator.py > tmp/report.json

A line on standard error shows the progress after each round. The flight settles in 6 rounds, and
the report begins like this:

```json
{
  "outcome": "settled",
  "rounds": 6,
  "settled_until": 21600,
  "joins": [
    {
      "at": 900,
      "mismatch": {
        "position": 0,
        "velocity": 0
      }
    },
```

Each round sends every unsettled slice again, so a run only beats the calculator alone if you have
more processors than it takes rounds.

The built-in rough pass only knows the gravity of one point mass, so any other force reaches the
starts through the corrections. Your own quick calculator can take its place. Here it's the same
one, with steps of 30 seconds, and since it knows of the Earth's bulge the flight settles in 2
rounds:

    tmp/main example/flight.json --calculator example/calculator.py \
        --rough example/calculator.py --rough-arg 30 > tmp/report.json

**The example shows the method, and is too quick to gain from it.** Its rough calculator saves
rounds, but is slow to start. On four processors the run took 4.1 seconds with it, against 2.4
without.

## Options
| Option | Meaning |
|-|-|
| `--jobs N` | This many slices run at once. The default is one for each processor, up to 256. Beyond 16, it's at most one for each GB of memory. |
| `--attempts N` | A slice is tried this many times in one round, or in one rough pass or correction. The default is 3. |
| `--timeout 10m` | It stops an attempt that takes longer. There's no limit by default. |
| `--max-rounds N` | It stops after this many rounds, even if some slices aren't settled. |
| `--max-answer-bytes N` | It stops an attempt that writes more than this on its standard output. The default is 268435456 (256 MiB). |
| `--rough PROGRAM` | This quick calculator is used in place of the flight's `gravity`. |
| `--rough-arg TEXT` | It gives the rough calculator one argument. Repeat it for more. |
| `-- ARGUMENT...` | These are passed on to the accurate calculator. |

**`--timeout` is time on the clock,** so a machine that's busy or suspended counts against an
attempt.

## The flight
A flight is a JSON file, such as [example/flight.json](example/flight.json). Time is in seconds from
the start of the flight, and any one unit of length will do.

| Field | Meaning |
|-|-|
| `start` | The first state: a `position` and a `velocity`, each with `x`, `y` and `z`. |
| `duration`, `slices` | The flight's length in whole seconds, and how many slices to cut it into. |
| `grid` | Optional: the length of your calculator's step, in whole seconds. The default is 1. |
| `gravity` | For the rough pass: the `mu` of a point mass at the origin, and the longest `step` in whole seconds. With `--rough` it may be left out, and is checked but never used. |
| `tolerance` | How far apart the `position` and the `velocity` may be at a join. |

**The tolerance is for each join, and not for the whole path.** Small jumps grow along an orbit:
over a day, joins within 1 m and 1 mm/s moved the example's end by 200 m. A tolerance of 0 gives
just what running the slices one after another would, if the calculator treats -0 as 0.

**Set `grid` if your calculator takes fixed steps,** since a slice that begins between two of them
can throw its output off. In 64 slices, and with steps of 10 seconds (`-- 10`), the example loses 60
of its 71 five-minute states. With `"grid": 10` it has them all.

Every join is then at a multiple of `grid`, in the rough pass too. The flight's whole steps are
shared evenly among the slices, and the earliest get one extra where they don't divide. A flight
with fewer whole steps than slices is refused. Waypoints and the `step` in `gravity` needn't agree
with the grid.

If `duration` isn't a multiple of `grid`, the last slice also takes the seconds that are left over,
which can make it longer than the slice before it. Your calculator has to end that slice with a
short step. The run begins with a warning of that, since **the program can't tell whether the short
step was taken.** If your calculator skips it, an earlier state is reported as the flight's end.

## The calculator
Your calculator is a program. It's started once for each attempt at a slice, and reads a request on
its standard input:

    {"span": {"from": 0, "to": 900}, "start": STATE}

It writes an answer on its standard output, and exits with 0:

    {"request": REQUEST, "end": STATE, "waypoints": [{"at": 300, "state": STATE}]}

`request` repeats what it computed from, with all of its digits, or the answer is refused.
`waypoints` is optional. Their times are whole seconds, in order, strictly between `from` and `to`.

**A calculator can't read the terminal,** as for a password. If it tries, the attempt fails. The
message advises `group: :inherit`, but you can't set that.

An answer's `at`, `from` and `to` may be any JSON spelling of a whole number, such as `12.0` or
`1.2e1`, and are never rounded. **A time is taken as written, so it needs all of its digits.** `%g`
writes 1234572 as `1.23457e+06`, and a waypoint with that time is reported at 1234570.

Every byte of one attempt's standard output counts toward `--max-answer-bytes`, even white space.
At the first byte too many, the calculator and its processes are stopped, nothing that it wrote is
used, and the attempt has failed.

A failure on a later slice doesn't end the run, since its start may only be a poor guess. The run
stops when the first unsettled slice has used up its attempts. While a later slice pauses between
attempts, other slices run in its place. The first unsettled one keeps its job while it pauses.

Each failed attempt gets one line on standard error. If the attempt that ends the run exited with an
error or crashed, the last 4 KB of its own standard error are shown too. That also goes for the
rough calculator's first pass.

## The rough calculator
A rough calculator gets the same requests, and its answers are checked in the same way, but only
their `end` is used, and only to choose starts. `--attempts`, `--timeout` and `--max-answer-bytes`
apply to it too. It's asked about one slice at a time, earliest first, and never about the last. So
it has to be quick to start as well as to run. Its calls don't count as rounds.

In the first pass, each slice starts at the rough end of the one before it. If a slice uses up its
attempts there, the flight is refused, and the accurate calculator is never started.

In a correction, the first unsettled slice starts where the settled part ends. After it, each slice
gives the next one's start as

    best end + (new rough end - old rough end)

The best end is the slice's accurate end, or the next slice's old start if it has no result. Old
rough ends are remembered, so it's only asked about a start that has just moved. If the start didn't
move, a rough end is missing or the sum isn't finite, the next slice starts at the best end. A slice
that uses up its attempts here has no rough end until it moves again, and the run goes on.

## The report
The report is printed as JSON on standard output, while progress and failures go to standard error.

| Field | Meaning |
|-|-|
| `outcome` | `settled`, `round_limit`, `calculator_failed` or `interrupted`. |
| `rounds` | How many rounds were run. |
| `settled_until` | The time that the settled part reaches. Anything after it is provisional. |
| `joins` | Each join's time, `at`, and its `mismatch` in position and velocity. That's null if the slice before it has no result. |
| `path` | Each slice's `span`, whether it's `settled`, and its `start`, `waypoints` and `end`. The end is null if it has no result. |

The exit code is 0 if the whole flight is settled, 1 if only a part or none is, 2 for a bad command
line or flight, and 3 if the report couldn't be written.

## Stopping a run
SIGINT, SIGTERM or SIGHUP stops the calculators and prints the report, and the program then ends by
that signal. So does a batch scheduler's warning: SIGXCPU, SIGUSR1 or SIGUSR2. In the first rough
pass they do the same, but there's no report. SIGQUIT ends the program at once, with no report.

**Ctrl-C loses a piped report,** as in `| gzip`, since it ends the reader too. Send the report to a
file, or stop just this program with `kill`.

The report is also lost, or cut short, by any other signal that ends the program, such as SIGKILL,
and by a second Ctrl-C. After SIGINT, SIGTERM or SIGHUP, a run has only a minute to stop and print,
so a slow reader can lose the report too. So can running out of memory, other than in an attempt.
Printing takes two to three times the text of the largest slice.

## What's proved, and what's only tested
What's proved holds for every flight that's accepted, whatever either calculator answers or fails
to. The proofs begin at the flight and the answers as they were read, and end at the parts of the
report that are turned into text. Reading and writing JSON, and running a calculator's process, are
only tested.

### The slices cover your flight
**Proved.** The slices cover every whole second exactly once. There are as many as the flight asks
for, and every join is at a multiple of its `grid`. They're cut to differ by at most one `grid`
step, and any spare whole steps go to the earliest. The path begins at the flight's starting state.

**Only tested.** The slices keep those lengths through the run. A valid flight is accepted, and a
bad one is refused. A flight gets one warning if its last step is short, and otherwise none.

### You can rely on what's settled
**Proved.** A slice is reported as settled exactly when all the earlier ones are, it has a result,
and its join is within tolerance. `settled_until` is where those slices end, and they never change.
Each result is one that the accurate calculator gave. It's kept and reported only with the span and
the start in its `request`, and a slice keeps it until that start moves. No more bytes than the size
limit are ever read as an answer.

**Checked at run time.** Each state is finite, waypoints are in order inside their slice, a settled
slice has a result, and each answer still fits its slice when it's recorded.

**Only tested.** The distance between two states is measured correctly, which the proofs take for
granted. A time in an answer is read as its exact value, or refused. The size limit is the one that
`--max-answer-bytes` or its default gives, and every byte counts toward it. An answer that fits is
used, and a longer one is stopped at once with none of it used.

**Taken on trust.** A calculator really computed from the request that it repeats.

### The rough pass only chooses starts
**Proved.** Neither the first pass nor a correction gives a slice a result, or settles one. Each
rough end is one that the rough calculator gave, and is kept and used only with the span and the
start in its `request`. That calculator is never asked about the last slice, and in a correction
it's only asked about an unsettled slice whose start has moved.

With `--rough` the flight's `gravity` is never used, and without it no rough calculator is asked.
`gravity` crosses a slice in equal steps, and none is longer than its `step`, apart from rounding.
The accurate calculator isn't asked unless the first pass succeeds.

**Only tested.** The arithmetic of a rough step and of the correction is right, and converges
quickly. Each calculator is the program that was named for it, with its own arguments. The rough one
is asked about every start that has moved, once and in order, and the run does what this page says
when that calculator uses up its attempts.

### A run makes progress, and doesn't give up early
**Proved.** A round settles at least one more slice, unless no attempt at the first unsettled slice
gives a result. A run takes no more rounds than it has slices, or than `--max-rounds`. A correction
never crashes.

Unless a round is stopped, each slice in it is tried until it has a result or has had all of its
attempts. For a later slice, that's proved in two halves, which are tested together. The line in
which slices wait never loses one that's put back. Each job puts back a slice that fails and has
attempts left, and keeps taking slices until the line is empty.

**Only tested.** A round doesn't crash, and the answers for its later slices all get recorded. It's
stopped once the first unsettled slice has failed, and never by a later slice's failure. `--jobs`,
`--attempts`, `--timeout`, their defaults and the pauses between attempts work as described. No
slice waits while a job is free, and the first unsettled one is never retried late. An attempt that
finds no memory left fails by itself.

**Not promised.** A run may never get to its end, since a calculator with no `--timeout` can take
forever.

### The report and the exit code tell the truth
**Proved.** Whatever the outcome, the report is printed, unless writing it fails. It shows every
slice as the run left it, with its result and whether it's settled. The outcome is `settled` exactly
when every slice is, which is exactly when `settled_until` is the flight's duration. A run that no
signal ends exits with 0 exactly when the whole flight is settled and printed.

The outcome is only `calculator_failed` if the first unsettled slice got no result, only
`round_limit` if the run reached `--max-rounds`, and only `interrupted` if it was told to stop.

**Only tested.** The report's pieces make up the right JSON, and are printed a few slices at a time.
The exit codes other than 0 are the ones above. Only the end of a calculator's standard error is
kept, and it's shown when this page says.

### Stopping a run is safe
**Proved.** The program asks to catch SIGINT, SIGTERM, SIGHUP and a scheduler's three warnings, from
before the first pass until the report is written.

**Only tested.** Each of those six signals stops the run and both calculators, even in the middle of
the first pass or a correction, and doesn't cut short a report that's being written. Nothing but a
signal tells a run to stop, and the program ends by a signal only if it got one. A calculator's own
processes get time to end, and none outlives the run.

## Working on the program
Start reading at src/main.stet. src/parareal.stet runs the rounds, src/round.stet has one round's
schedule, and src/correction.stet chooses the next starts. [NOTES.md](NOTES.md) has the rules that
must always hold, and the smaller ones that this page leaves out.

    stet prove --thorough
    stet test --thorough --scripts

The tests in src/ compare whole runs with a serial calculation and with a plain model of the
corrections, and simulate lost and late answers. The scripts in test/ run the built program with
real calculators and signals, and share test/kit.py. Two more are run by hand:
`slow/many_warnings.py`, which takes about a minute, and `slow/large_report.py`, which measures
memory.
