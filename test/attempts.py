#!/usr/bin/env python3
"""Runs the built program with calculators whose attempts may fail, on flights along the x axis."""
import json
import os
import pathlib
import subprocess
import time

# Each calculator is a shell script, which goes between these two.
BEFORE = r"""
read -r request
from=${request#*'"from":'}; from=${from%%,*}
to=${request#*'"to":'}; to=${to%%\}*}
state() { printf '{"position":{"x":%s,"y":0,"z":0},"velocity":{"x":1,"y":0,"z":0}}' "$1"; }
"""
AFTER = r"""
printf '{"request":%s,"end":%s,"waypoints":[%s]}\n' "$request" "$(state $((to + 1)))" "$points"
"""


def state(second):
    return {"position": {"x": second + 1, "y": 0, "z": 0}, "velocity": {"x": 1, "y": 0, "z": 0}}


def run(duration, slices, calculator, *options):
    flight = {
        "start": state(0),
        "duration": duration,
        "slices": slices,
        "gravity": {"mu": 0, "step": duration},
        "tolerance": {"position": 0, "velocity": 0},
    }
    pathlib.Path("flight.json").write_text(json.dumps(flight))
    pathlib.Path("calc.sh").write_text(BEFORE + calculator + AFTER)
    command = [os.environ["PROGRAM"], "flight.json", *options, "-c", "sh", "--", "calc.sh"]
    return subprocess.run(command, capture_output=True, text=True)


def expect_report(done, rounds, settled_until):
    """Checks the exit code and every byte of a report in which only settled slices have results."""
    flight = json.loads(pathlib.Path("flight.json").read_text())
    duration = flight["duration"]
    length = duration // flight["slices"]
    report = {
        "outcome": "settled" if settled_until == duration else "calculator_failed",
        "rounds": rounds,
        "settled_until": settled_until,
        "joins": [
            {"at": at, "mismatch": {"position": 0, "velocity": 0} if at <= settled_until else None}
            for at in range(length, duration, length)
        ],
        "path": [
            {
                "span": {"from": at, "to": at + length},
                "settled": at < settled_until,
                "start": state(at),
                "waypoints": [],
                "end": state(at + length) if at < settled_until else None,
            }
            for at in range(0, duration, length)
        ],
    }
    assert done.returncode == (0 if settled_until == duration else 1), done
    assert done.stdout == json.dumps(report, indent=2) + "\n", done


# The slices that fail pause side by side. One after another, they'd take at least 17 seconds.
began = time.monotonic()
comes_down = '[ "$from" -lt 12 ] || { echo "the spacecraft hit the ground" >&2; exit 1; }'
done = run(144, 24, comes_down, "--jobs", "1")
assert time.monotonic() - began < 15
expect_report(done, rounds=2, settled_until=12)
assert done.stderr.count("code 1: the spacecraft hit the ground\n") == 3 * 22 + 3, done.stderr

# Each still gets all of its attempts, and no two run at once.
third_time_lucky = """
    mkdir busy || : > overlapped
    echo try >> "tries$from"
    sleep 0.01
    rmdir busy
    [ ! -e overlapped ] || exit 2
    [ "$from" = 0 ] || [ "$(wc -l < "tries$from")" -eq 3 ] || exit 1"""
expect_report(run(120, 20, third_time_lucky, "--jobs", "1"), rounds=1, settled_until=120)
