#!/usr/bin/env python3
"""Runs the built program with real rough calculators, on flights along the x axis."""
import json
import os
import pathlib
import signal
import subprocess
import tempfile
import time

FOLDER = os.getcwd()
PROGRAM = os.path.abspath(os.environ["PROGRAM"])
SIGNALS = [signal.Signals["SIG" + name] for name in ["INT", "TERM", "HUP", "XCPU", "USR1", "USR2"]]

# Each calculator is a shell script, which begins with this.
PRELUDE = """
read -r request
from=${request#*'"from":'}; from=${from%%,*}
x=${request#*'"x":'}; x=${x%%,*}
state() { printf '{"position":{"x":%s,"y":0,"z":0},"velocity":{"x":0,"y":0,"z":0}}' "$1"; }
answer() { printf '{"request":%s,"end":%s,"waypoints":[%s]}\\n' "$request" "$(state "$1")" "$2"; }
"""
ACCURATE = "answer $((2 * x + 1))"
WITH_A_WAYPOINT = ACCURATE + r' "{\"at\":$((from + 1)),\"state\":$(state 99)}"'


def at_rest(x):
    return {"position": {"x": x, "y": 0, "z": 0}, "velocity": {"x": 0, "y": 0, "z": 0}}


def start(slices, rough, *options, accurate=ACCURATE, x=1, **fields):
    """Starts a flight whose slices take 2 seconds each, in a new working folder."""
    os.chdir(tempfile.mkdtemp(dir=FOLDER))
    flight = {"start": at_rest(x), "duration": 2 * slices, "slices": slices, **fields}
    flight["tolerance"] = {"position": 0, "velocity": 0}
    pathlib.Path("flight.json").write_text(json.dumps(flight))
    pathlib.Path("rough.sh").write_text(PRELUDE + rough)
    pathlib.Path("accurate.sh").write_text(PRELUDE + "touch started\n" + accurate)
    return subprocess.Popen(
        [PROGRAM, "flight.json", "--attempts", "1", "--rough", "sh", "--rough-arg", "rough.sh"]
        + [*options, "--calculator", "sh", "--", "accurate.sh"],
        stdout=subprocess.PIPE,
        stderr=subprocess.PIPE,
        text=True,
        # The tests may have been started with these ignored, as under nohup.
        preexec_fn=lambda: [signal.signal(kind, signal.SIG_DFL) for kind in SIGNALS],
    )


def expect_report(run, code, outcome, rounds, settled, starts, ends):
    """Checks the exit code and the whole report, and returns the log."""
    printed, log = run.communicate()
    assert run.returncode == code, (run.returncode, log)
    gaps = [None if end is None else abs(end - x) for end, x in zip(ends, starts[1:])]
    assert json.loads(printed) == {
        "outcome": outcome,
        "rounds": rounds,
        "settled_until": 2 * settled,
        "joins": [
            {"at": 2 * at, "mismatch": None if gap is None else {"position": gap, "velocity": 0}}
            for at, gap in enumerate(gaps, start=1)
        ],
        "path": [
            {
                "span": {"from": 2 * index, "to": 2 * index + 2},
                "settled": index < settled,
                "start": at_rest(x),
                "waypoints": [],
                "end": None if end is None else at_rest(end),
            }
            for index, (x, end) in enumerate(zip(starts, ends, strict=True))
        ],
    }, printed
    return log


# It's tried again, it isn't asked about the last slice, and its waypoints aren't reported.
rough = '[ "$from" = 4 ] && exit 1; mkdir tried 2> /dev/null && exit 7; ' + WITH_A_WAYPOINT
log = expect_report(start(3, rough, "--attempts", "2"), 0, "settled", 1, 3, [1, 3, 7], [3, 7, 15])
assert "the rough calculator failed on seconds 0 to 2: it exited with code 7\n" in log, log

# It gets its arguments in order, and no request twice. Gravity would break down at the origin.
rough = 'mkdir "asked-$from-$x" || exit 1; answer $(($1 * x + $2))'
run = start(4, rough, "--rough-arg", "2", "--rough-arg", "0", x=0, gravity={"mu": 1, "step": 1})
log = expect_report(run, 0, "settled", 2, 4, [0, 1, 3, 7], [1, 3, 7, 15])
assert "failed" not in log, log

# Any text can be an argument.
words = ["--jobs", "", "--", "-c", "two words"]
options = [option for word in words for option in ["--rough-arg", word]]
run = start(2, 'printf "%s\\n" "$@" > words; answer 3', *options)
expect_report(run, 0, "settled", 1, 2, [1, 3], [3, 7])
assert pathlib.Path("words").read_text().splitlines() == words

# For a slice with no result, the best end is the next one's old start.
accurate = '[ "$x" = 13 ] && exit 1; ' + ACCURATE
run = start(5, "answer $((3 * x + 1))", "--max-rounds", "2", accurate=accurate)
expect_report(run, 1, "round_limit", 2, 2, [1, 3, 6, 19, 18], [3, 7, 13, 39, 37])

# A rough calculator that's exactly right still settles nothing.
run = start(3, WITH_A_WAYPOINT, accurate="exit 1")
expect_report(run, 1, "calculator_failed", 1, 0, [1, 3, 7], [None] * 3)

# A failure in a correction leaves that slice with no rough end, and the run goes on.
rough = '[ "$from,$x" = 6,13 ] && exec yes; answer $((3 * x))'
run = start(6, rough, "--max-rounds", "3", "--max-answer-bytes", "1000")
log = expect_report(run, 1, "round_limit", 3, 4, [1, 3, 7, 15, 27, 27], [3, 7, 15, 31, 55, 55])
assert "the rough calculator failed on seconds 6 to 8: its answer is longer than 1000 bytes" in log

# An answer to an earlier request isn't used, and neither is gravity in its place.
rough = '[ -e first ] || echo "$request" > first; request=$(cat first); ' + ACCURATE
run = start(4, rough, gravity={"mu": 0, "step": 1})
printed, log = run.communicate()
assert (run.returncode, printed) == (2, "") and not os.path.exists("started"), log
assert log.endswith("the rough pass breaks down between seconds 2 and 4\n"), log


def stop_at(place, kind, on_stop):
    """Signals a run while its rough calculator and a helper hang on the request for this place."""
    rough = f"""
        echo "$from,$x" >> asked
        [ "$from,$x" = {place} ] || {{ answer $((3 * x)); exit; }}
        trap '{on_stop}' TERM
        sleep 100 & echo $$ $! > new_ids; mv new_ids ids; wait"""
    run = start(6, rough, "--attempts", "3")
    while not os.path.exists("ids"):
        assert run.poll() is None
        time.sleep(0.01)
    run.send_signal(kind)
    assert run.wait(timeout=30) == -kind, (kind, run.returncode)
    assert not any(os.path.exists(f"/proc/{id}") for id in pathlib.Path("ids").read_text().split())
    assert pathlib.Path("asked").read_text().endswith(place + "\n")
    return run


# The calculator may end at once, refuse to end, or answer as it's stopped.
stops = [(kind, "-") for kind in SIGNALS]
stops += [(signal.SIGUSR1, ""), (signal.SIGTERM, "answer 0; exit 0")]
for kind, on_stop in stops:
    for place in ["2,3", "8,81"]:
        assert stop_at(place, kind, on_stop).communicate() == ("", ""), kind
        assert not os.path.exists("started")

    # The correction had already moved a slice, and that's dropped too.
    starts = [1, 3, 9, 27, 81, 243]
    run = stop_at("6,13", kind, on_stop)
    log = expect_report(run, -kind, "interrupted", 1, 2, starts, [2 * x + 1 for x in starts])
    assert log == "round 1: 2 of 6 slices are settled\n", log

# Thousands of slices, which all move.
run = start(2000, "answer $x", accurate="answer $((x + 1))")
expect_report(run, 0, "settled", 2, 2000, range(1, 2001), range(2, 2002))
