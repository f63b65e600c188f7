# Trajectory in Time Slices

Computes a long spacecraft path on many processors, by the parareal method. It makes a rough pass
with simple gravity steps, sends each time slice to your accurate calculator, carries the
differences forward into better starting states, and repeats until the joins agree.

    stet build
    tmp/main example/flight.json --calculator example/calculator.py > report.json

The example is six hours of a low Earth orbit, and its calculator needs Python 3. Its 24 slices
settle in 6 rounds. Each round sends every unsettled slice again, so a run only beats the calculator
alone if you have more processors than it takes rounds.

Your own quick calculator can make the rough pass. Here it's the same one, with steps of 30 seconds:

    tmp/main example/flight.json --calculator example/calculator.py \
        --rough example/calculator.py --rough-arg 30 > report.json

That knows of the Earth's bulge, so the flight settles in 2 rounds, which saves 4 of the 6.

| Option | Meaning |
|-|-|
| `--jobs N` | How many slices run at once. The default is one for each processor, up to 256. Beyond 16, it's at most one for each GB of memory. |
| `--attempts N` | How many times a slice is tried in one round, or in one rough pass or correction. The default is 3. |
| `--timeout 10m` | Stops an attempt that takes longer. There's no limit by default. |
| `--max-rounds N` | Stops after this many rounds, even if some slices aren't settled. |
| `--max-answer-bytes N` | Stops an attempt that writes more than this on its standard output. The default is 268435456 (256 MiB). |
| `--rough PROGRAM` | A quick calculator to use in place of the flight's `gravity`. |
| `--rough-arg TEXT` | Gives the rough calculator one argument. Repeat it for more. |
| `-- ARGUMENT...` | Passed on to the accurate calculator. |

## The flight
See [example/flight.json](example/flight.json). Time is in seconds from the start of the flight, and
any one unit of length will do.

| Field | Meaning |
|-|-|
| `start` | The first state: a `position` and a `velocity`, each with `x`, `y` and `z`. |
| `duration`, `slices` | The flight's length in whole seconds, and how many slices to cut it into. |
| `grid` | Optional: the length of your calculator's step, in whole seconds. The default is 1. |
| `gravity` | For the rough pass: the `mu` of a point mass at the origin, and the longest `step` in whole seconds. With `--rough` it may be left out, and is checked but never used. |
| `tolerance` | How far apart the `position` and the `velocity` may be at a join. |

**The tolerance is for each join, and not for the whole path.** Small jumps grow along an orbit: over
a day, joins within 1 m and 1 mm/s moved the example's end by 200 m. A tolerance of 0 gives just what
running the slices one after another would, if the calculator treats -0 as 0.

**Set `grid` if your calculator takes fixed steps,** since a slice that begins between two of them
can throw its output off. In 64 slices, and with steps of 10 seconds (`-- 10`), the example loses 60
of its 71 five-minute states. With `"grid": 10` it has them all.

Every join is then at a multiple of `grid`, in the rough pass too. The flight's whole steps are
shared evenly among the slices, and the earliest get one extra where they don't divide. A flight
with fewer whole steps than slices is refused. Waypoints and the `step` in `gravity` needn't agree
with the grid.

If `duration` isn't a multiple of `grid`, the last slice also takes the seconds that are left over,
so your calculator has to end it with a short step. The run begins with a warning of that, since
**the program can't tell whether the short step was taken.** If your calculator skips it, an earlier
state is reported as the flight's end.

## The calculator
It's started once for each slice, and reads a request on its standard input:

    {"span": {"from": 0, "to": 900}, "start": STATE}

It writes an answer on its standard output, and exits with 0:

    {"request": REQUEST, "end": STATE, "waypoints": [{"at": 300, "state": STATE}]}

`request` repeats what it computed from, with all of its digits, or the answer is refused.
`waypoints` is optional. Their times are whole seconds, in order, strictly between `from` and `to`.

An answer's `at`, `from` and `to` may be any JSON spelling of a whole number, such as `12.0` or
`1.2e1`, and are never rounded. **A time is taken as written, so it needs all of its digits.** `%g`
writes 1234572 as `1.23457e+06`, and a waypoint with that time is reported at 1234570.

Every byte of one attempt's standard output counts toward `--max-answer-bytes`, even white space.
At the first byte too many, the calculator and its processes are stopped, nothing that it wrote is
used, and the attempt has failed.

A failure on a later slice doesn't end the run, since its start may only be a poor guess. The run
stops when the first unsettled slice has used up its attempts. While a later slice pauses between
attempts, other slices run in its place. The first unsettled one keeps its job while it pauses.

Each failed attempt gets one line on standard error. If the attempt that ends the run exited with an
error or crashed, the last 4 KB of its own standard error are shown too. That also goes for the
rough calculator's first pass.

## The rough calculator
It gets the same requests, and its answers are checked in the same way, but only their `end` is
used, and only to choose starts. `--attempts`, `--timeout` and `--max-answer-bytes` apply to it too.
It's asked about one slice at a time, earliest first, and never about the last. So it has to be
quick to start as well as to run. Its calls don't count as rounds.

In the first pass, each slice starts at the rough end of the one before it. If a slice uses up its
attempts there, the flight is refused, and the accurate calculator is never started.

In a correction, the first unsettled slice starts where the settled part ends. After it, each slice
gives the next one's start as

    best end + (new rough end - old rough end)

The best end is the slice's accurate end, or the next slice's old start if it has no result. Old
rough ends are remembered, so it's only asked about a start that has just moved. If the start didn't
move, a rough end is missing or the sum isn't finite, the next slice starts at the best end. A slice
that uses up its attempts here has no rough end until it moves again, and the run goes on.

## The report
It's printed as JSON, while progress and failures go to standard error.

| Field | Meaning |
|-|-|
| `outcome` | `settled`, `round_limit`, `calculator_failed` or `interrupted`. |
| `rounds` | How many rounds were run. |
| `settled_until` | The time that the settled part reaches. Anything after it is provisional. |
| `joins` | Each join's time, `at`, and its `mismatch` in position and velocity. That's null if the slice before it has no result. |
| `path` | Each slice's `span`, whether it's `settled`, and its `start`, `waypoints` and `end`. The end is null if it has no result. |

The exit code is 0 if the whole flight is settled, 1 if only a part or none is, 2 for a bad command
line or flight, and 3 if the report couldn't be written.

SIGINT, SIGTERM or SIGHUP stops the calculators and prints the report, and the program then ends by
that signal. So does a batch scheduler's warning: SIGXCPU, SIGUSR1 or SIGUSR2. In the first rough
pass they do the same, but there's no report. SIGQUIT ends the program at once, with no report.

**Ctrl-C loses a piped report,** as in `| gzip`, since it ends the reader too. Send the report to a
file, or stop just this program with `kill`.

## What's proved, and what's only tested
Proved, for every flight that's accepted and whatever either calculator answers or fails to:
- The slices cover every whole second of the flight exactly once.
- There are exactly as many slices as the flight asks for, and every join is at a multiple of its
  `grid`.
- A flight is cut into slices that differ by at most one `grid` step, and any spare whole steps go
  to the earliest. That they keep those lengths through the run is only tested.
- A slice is reported as settled exactly when all the earlier ones are, it has a result, and its
  join's mismatch is within tolerance. `settled_until` is where those slices end.
- Each result is one that the accurate calculator gave, and is kept and reported only with the span
  and the starting state in its `request`. A slice keeps its result until its start moves.
- The rough calculator only chooses starts. Neither the first pass nor a correction gives a slice a
  result, or settles one.
- Each rough end is one that the rough calculator gave, and is kept and used only with the span and
  the starting state in its `request`.
- The rough calculator is never asked about the last slice. In a correction, it's only asked about
  an unsettled slice whose start has moved.
- With `--rough`, the flight's `gravity` is never used. The accurate calculator isn't asked unless
  the first pass succeeds.
- The path begins at the flight's starting state, and a settled slice never changes.
- A round settles at least one more slice, unless no attempt at the first unsettled slice gives a
  result. Only then can the outcome be `calculator_failed`. That a later slice's failure never cuts
  those attempts short is only tested.
- A run takes no more rounds than it has slices, or than `--max-rounds`. The outcome is only
  `round_limit` if it reached `--max-rounds`.
- The outcome is only `interrupted` if the run was told to stop. That nothing but a signal tells it
  to is only tested.
- No more bytes than the size limit are ever read as an answer. Passing that limit on from the
  command line is only tested.
- Whatever the outcome, the report is printed, unless writing it fails. It shows every slice as the
  run left it, with its result and whether it's settled.
- The program asks to catch SIGINT, SIGTERM, SIGHUP and a scheduler's three warnings, from before
  the first pass until the report is written.
- The outcome is `settled` exactly when every slice is, which is exactly when `settled_until` is the
  flight's duration.
- A run that no signal ends exits with 0 exactly when the whole flight is settled and printed.
- `gravity` crosses a slice in equal steps, and none is longer than its `step`, apart from rounding.

Where those proofs stop:
- They begin at the flight and the answers as they were read, and end at the parts of the report
  that are turned into text. Reading and writing JSON, and running the calculator's process, are
  only tested.
- Measuring the distance between two states is only tested. The proofs use the same measure as the
  code does.
- That a calculator really computed from the request that it repeats is taken on trust.
- They don't say that a run gets to its end. A calculator with no `--timeout` can take forever. A
  correction is proved never to crash, but that a round doesn't is only tested.

The report is lost or cut short by:
- a signal other than those six, such as SIGKILL or SIGQUIT, or a second Ctrl-C
- Ctrl-C, if the report is piped
- any signal that stops the first rough pass
- taking more than a minute to stop and print after SIGINT, SIGTERM or SIGHUP
- running out of memory, other than in an attempt. Printing takes two to three times the text of
  the largest slice.

Checked at run time: each state is finite, waypoints are in order inside their slice, a settled
slice has a result, and each answer still fits its slice when it's recorded.

Only tested:
- That a valid flight is accepted, and a bad one is refused.
- That a flight gets one warning if its last step is short, and otherwise none.
- That a time in an answer is read as its exact value, or refused.
- The arithmetic of a rough step and of the correction, and how fast it converges.
- That each calculator is the program that was named for it, with its own arguments.
- That the rough calculator is asked about every start that has moved, once and in order, and what
  follows when it uses up its attempts.
- That the answers for later slices all get recorded, and that their calls are dropped once the
  first unsettled slice has failed.
- `--jobs`, `--attempts`, `--timeout`, their defaults and the pauses between attempts. That no
  slice waits while a job is free, and that the first unsettled one is never retried late.
- That each of the six signals stops the run and both calculators, even in the middle of the first
  pass or a correction. That it doesn't cut short a report that's being written.
- `--max-answer-bytes` and its default: that every byte counts, that an answer which fits is used,
  and that a longer one is stopped at once with none of it used. That an attempt which finds no
  memory left only fails that attempt.
- That a calculator's own processes get time to end, and that none outlives the run. That only the
  end of its standard error is kept, and when that's shown.
- That the report's pieces make up the right JSON, and that it's printed a few slices at a time.
- Which exit code other than 0 is used, and that the program ends by a signal only if it got one.

The tests compare whole runs with a serial calculation and with a plain model of the corrections,
simulate lost and late answers, and run the built program with real calculators and signals.
Two scripts are run by hand: `slow/many_warnings.py`, which takes about a minute, and
`slow/large_report.py`, which measures memory.
