#!/usr/bin/env python3
"""Runs the built program with calculators whose attempts may fail, on flights along the x axis."""
import json
import os
import pathlib
import subprocess
import time

# Each calculator is a shell script, which goes between these two.
BEFORE = r"""
read -r request
from=${request#*'"from":'}; from=${from%%,*}
to=${request#*'"to":'}; to=${to%%\}*}
state() { printf '{"position":{"x":%s,"y":0,"z":0},"velocity":{"x":1,"y":0,"z":0}}' "$1"; }
way() { printf '{"at":%s,"state":%s}' "$1" "$(state $(($2 + 1)))"; }
respell() { request=$(printf '{"span":{"from":%s,"to":%s},"start":%s' $1 $2 "${request#*start?:}"); }
"""
AFTER = r"""
printf '{"request":%s,"end":%s,"waypoints":[%s]}\n' "$request" "$(state $((to + 1)))" "$points"
"""


def state(second):
    return {"position": {"x": second + 1, "y": 0, "z": 0}, "velocity": {"x": 1, "y": 0, "z": 0}}


def run(duration, slices, calculator, *options, rough=None):
    flight = {
        "start": state(0),
        "duration": duration,
        "slices": slices,
        "gravity": {"mu": 0, "step": duration},
        "tolerance": {"position": 0, "velocity": 0},
    }
    pathlib.Path("flight.json").write_text(json.dumps(flight))
    pathlib.Path("calc.sh").write_text(BEFORE + calculator + AFTER)
    if rough:
        pathlib.Path("rough.sh").write_text(BEFORE + rough + AFTER)
        options += ("--rough", "sh", "--rough-arg", "rough.sh")
    command = [os.environ["PROGRAM"], "flight.json", *options, "-c", "sh", "--", "calc.sh"]
    return subprocess.run(command, capture_output=True, text=True)


def expect_report(done, rounds, settled_until, times=()):
    """Checks the exit code and every byte of a report in which only settled slices have results."""
    flight = json.loads(pathlib.Path("flight.json").read_text())
    duration = flight["duration"]
    length = duration // flight["slices"]
    report = {
        "outcome": "settled" if settled_until == duration else "calculator_failed",
        "rounds": rounds,
        "settled_until": settled_until,
        "joins": [
            {"at": at, "mismatch": {"position": 0, "velocity": 0} if at <= settled_until else None}
            for at in range(length, duration, length)
        ],
        "path": [
            {
                "span": {"from": at, "to": at + length},
                "settled": at < settled_until,
                "start": state(at),
                "waypoints": [{"at": t, "state": state(t)} for t in times if at < t < at + length],
                "end": state(at + length) if at < settled_until else None,
            }
            for at in range(0, duration, length)
        ],
    }
    assert done.returncode == (0 if settled_until == duration else 1), done
    assert done.stdout == json.dumps(report, indent=2) + "\n", done


# The slices that fail pause side by side. One after another, they'd take at least 17 seconds.
began = time.monotonic()
comes_down = '[ "$from" -lt 12 ] || { echo "the spacecraft hit the ground" >&2; exit 1; }'
done = run(144, 24, comes_down, "--jobs", "1")
assert time.monotonic() - began < 15
expect_report(done, rounds=2, settled_until=12)
assert done.stderr.count("code 1: the spacecraft hit the ground\n") == 3 * 22 + 3, done.stderr

# Each still gets all of its attempts, and no two run at once.
third_time_lucky = """
    mkdir busy || : > overlapped
    echo try >> "tries$from"
    sleep 0.01
    rmdir busy
    [ ! -e overlapped ] || exit 2
    [ "$from" = 0 ] || [ "$(wc -l < "tries$from")" -eq 3 ] || exit 1"""
expect_report(run(120, 20, third_time_lucky, "--jobs", "1"), rounds=1, settled_until=120)

# A whole second may be written in any way, by either calculator.
spelled = """
    if [ "$from" = 0 ]; then
      respell 0e0 6.0E5
      points="$(way 50e-1 5),$(way 6.000000000000000000000000 6),$(way 0.7E+01 7)"
    else
      respell 6e+05 1.2e+06
      points=$(way 1.08e+06 1080000)
    fi"""
done = run(1200000, 2, spelled, "--attempts", "1", rough="respell 0.0E+00 0.6e6")
expect_report(done, rounds=1, settled_until=1200000, times=[5, 6, 7, 1080000])

# It's never rounded.
inexact = """
    case $from in
      0) at=3e0;; 6) at=0.70000000000000000001e1;; 12) at=1.35e1;; *) at=1e999999999;;
    esac
    points=$(way $at $((from + 3)))"""
done = run(24, 4, inexact, "--attempts", "1", "--jobs", "1")
expect_report(done, rounds=2, settled_until=6, times=[3])
assert done.stderr.count("must be a whole number\n") == 3, done.stderr

# A time that has lost a digit is another time.
done = run(1234572, 2, "respell $(printf '%g %g' $from $to)", "--attempts", "1")
expect_report(done, rounds=2, settled_until=617286)
assert "its answer is for another span or another starting state" in done.stderr, done.stderr

# The reason for a failure that ends the run is shown, though a stack trace follows it.
TRACE = r"""printf '%s\n' "can't open de440.bsp" "  at Main.main(line 9)" >&2"""
done = run(36, 6, f'[ "$from" != 0 ] || {{ {TRACE}; exit 1; }}; sleep 30', "--jobs", "2")
expect_report(done, rounds=1, settled_until=0)
assert done.stderr.count("can't open de440.bsp") == 1, done.stderr

done = run(18, 3, "", "--attempts", "1", rough=f'[ "$from" = 0 ] || {{ {TRACE}; exit 1; }}')
assert (done.returncode, done.stdout) == (2, "") and "can't open de440.bsp" in done.stderr, done

# Only the last attempt counts, and only if it exited with an error or crashed.
for ending, times_shown in [("kill -KILL $$", 1), ("sleep 60 & exit 4", 1), ("echo oops", 0)]:
    twice = f"mkdir tried && {{ {TRACE}; exit 1; }}; rmdir tried; {TRACE}; {ending}"
    done = run(6, 1, twice, "--attempts", "2")
    expect_report(done, rounds=1, settled_until=0)
    assert done.stderr.count("can't open de440.bsp") == times_shown, done.stderr

# No line is cut short, and none can act on the terminal.
odd_lines = r"""printf '%03000d\n\n{"a":1}\r\n\tat \033[2J\377' 0 >&2; exit 1"""
assert run(6, 1, odd_lines, "--attempts", "1").stderr.splitlines()[2:] == [
    "the last attempt's standard error ended with:",
    "  " + "0" * 3000,
    "  ",
    '  {"a":1}',
    "      at \\x1b[2J\ufffd",
]
