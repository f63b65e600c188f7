"""What the scripts share: flights, shell calculators, runs of the built program and reports."""
import json
import math
import os
import pathlib
import signal
import subprocess
import tempfile
import time

PROGRAM = os.path.abspath(os.environ["PROGRAM"])
WARNINGS = [signal.SIGXCPU, signal.SIGUSR1, signal.SIGUSR2]
STOP_SIGNALS = [signal.SIGINT, signal.SIGTERM, signal.SIGHUP, *WARNINGS]

# A run would inherit these as ignored, if the tests were started that way, as under nohup.
for kind in STOP_SIGNALS:
    signal.signal(kind, signal.SIG_DFL)

# Each shell calculator begins with this. Its states are on the x axis, at the start's velocity.
PRELUDE = r"""
read -r request
from=${request#*'"from":'}; from=${from%%,*}
to=${request#*'"to":'}; to=${to%%\}*}
x=${request#*'"x":'}; x=${x%%,*}
velocity=${request#*'"velocity":'}; velocity=${velocity%??}

# state X
state() { printf '{"position":{"x":%s,"y":0,"z":0},"velocity":%s}' "$1" "$velocity"; }

# waypoint TIME X
waypoint() { printf '{"at":%s,"state":%s}' "$1" "$(state "$2")"; }

# answer [X [WAYPOINTS]], which by default ends where it started
answer() {
  printf '{"request":%s,"end":' "$request"; state "${1-$x}"
  [ $# -lt 2 ] || printf ',"waypoints":[%s]' "$2"
  echo '}'
}

# coast [WAYPOINTS], which answers for a flight that `coasting` made
coast() { answer $((to + 1)) "$1"; }
"""


def state(x, speed=0):
    return {"position": {"x": x, "y": 0, "z": 0}, "velocity": {"x": speed, "y": 0, "z": 0}}


def states(xs, speed=0):
    return [None if x is None else state(x, speed) for x in xs]


def resting(duration, slices, **fields):
    """A flight that rests at x = 1 in empty space, and has no tolerance."""
    return {
        "start": state(1),
        "duration": duration,
        "slices": slices,
        "gravity": {"mu": 0, "step": duration},
        "tolerance": {"position": 0, "velocity": 0},
    } | fields


def coasting(duration, slices, **fields):
    """The same flight at a speed of 1, so that it's at x = t + 1 at time t."""
    return resting(duration, slices, start=state(1, speed=1), **fields)


def without_gravity(flight):
    return {field: value for field, value in flight.items() if field != "gravity"}


class Run:
    """Starts the built program in a folder of its own.

    `calculator` is a shell script that follows PRELUDE, or a command as a list. `rough` is such
    a script too.
    """

    def __init__(self, flight, calculator, *options, rough=None, **popen_options):
        self.folder = pathlib.Path(tempfile.mkdtemp(dir="."))
        (self.folder / "flight.json").write_text(json.dumps(flight))
        if rough is not None:
            (self.folder / "rough.sh").write_text(PRELUDE + rough)
            options = ("--rough", "sh", "--rough-arg", "rough.sh", *options)
        if isinstance(calculator, str):
            (self.folder / "calculator.sh").write_text(PRELUDE + calculator)
            calculator = ["sh", "calculator.sh"]
        name, *arguments = calculator
        self.process = subprocess.Popen(
            [PROGRAM, "flight.json", *options, "--calculator", name, "--", *arguments],
            cwd=self.folder,
            text=True,
            **{"stdout": subprocess.PIPE, "stderr": subprocess.PIPE} | popen_options,
        )

    def finish(self, timeout=None):
        """Waits for the end, and sets `code`, `printed` and `log`."""
        try:
            self.printed, self.log = self.process.communicate(timeout=timeout)
        finally:
            self.process.kill()
        self.code = self.process.returncode
        return self

    def has(self, name):
        return (self.folder / name).exists()

    def read(self, name):
        return (self.folder / name).read_text()

    def wait_for(self, name):
        """Waits until a calculator has made this file."""
        while not self.has(name):
            assert self.process.poll() is None, self.finish().log
            time.sleep(0.01)

    def stop(self, kind):
        """Sends a signal, and checks that the run soon ends by it."""
        self.process.send_signal(kind)
        assert self.finish(timeout=30).code == -kind, (kind, self.code, self.log)
        return self


def run(*arguments, **options):
    return Run(*arguments, **options).finish()


def expect_ended(process_ids):
    """Checks that these processes, whose ids are between spaces or lines, are gone."""
    assert process_ids.split()
    for process_id in process_ids.split():
        try:
            os.kill(int(process_id), 0)
        except ProcessLookupError:
            continue
        raise AssertionError(f"process {process_id} outlived the run")


def legs(times, starts, ends, settled=math.inf, waypoints=()):
    """A path that's cut at these times. By default, all of its slices are settled.

    `waypoints` has pairs of a time and a state.
    """
    return [
        {
            "span": {"from": begins, "to": until},
            "settled": index < settled,
            "start": start,
            "waypoints": [{"at": at, "state": it} for at, it in waypoints if begins < at < until],
            "end": end,
        }
        for index, (begins, until, start, end) in enumerate(
            zip(times[:-1], times[1:], starts, ends, strict=True)
        )
    ]


def coasted(times, settled=math.inf, waypoint_times=()):
    """The path of a `coasting` flight, in which only the settled slices have results."""
    places = [state(at + 1, speed=1) for at in times]
    ends = [end if index < settled else None for index, end in enumerate(places[1:])]
    waypoints = [(at, state(at + 1, speed=1)) for at in waypoint_times]
    return legs(times, places[:-1], ends, settled, waypoints)


def rested(times, settled=math.inf, waypoints=()):
    """The path of a `resting` flight, in which only the settled slices have results."""
    starts = [state(1)] * (len(times) - 1)
    ends = [end if index < settled else None for index, end in enumerate(starts)]
    return legs(times, starts, ends, settled, waypoints)


def mismatch(end, start):
    """The distances between two states, which are ints if they're whole, as in a report."""
    gaps = {part: math.dist(end[part].values(), start[part].values()) for part in end}
    return {part: int(gap) if gap.is_integer() else gap for part, gap in gaps.items()}


def expect_report(done, outcome, rounds, path, stopped_by=None):
    """Checks every byte of the report, and the exit code or the signal that ended the run."""
    report = {
        "outcome": outcome,
        "rounds": rounds,
        "settled_until": max((leg["span"]["to"] for leg in path if leg["settled"]), default=0),
        "joins": [
            {
                "at": after["span"]["from"],
                "mismatch": before["end"] and mismatch(before["end"], after["start"]),
            }
            for before, after in zip(path, path[1:])
        ],
        "path": path,
    }
    code = -stopped_by if stopped_by else 0 if outcome == "settled" else 1
    assert done.code == code, (done.code, done.log)
    assert done.printed == json.dumps(report, indent=2) + "\n", (done.printed, done.log)


def expect_refusal(done, reason):
    assert (done.code, done.printed) == (2, "") and reason in done.log, (done.code, done.log)
