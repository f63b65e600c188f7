#!/usr/bin/env python3
"""Checks the example's path against a serial calculation, and its report against README.md."""
import json
import math
import pathlib
import subprocess
import sys

from kit import mismatch, run

EXAMPLE = pathlib.Path(__file__).resolve().parent.parent / "example"
CALCULATOR = [sys.executable, str(EXAMPLE / "calculator.py")]
FLIGHT = json.loads((EXAMPLE / "flight.json").read_text())


def solve(flight, *options, calculator=CALCULATOR):
    done = run(flight, calculator, *options)
    assert done.code == 0, done.log
    return json.loads(done.printed)


def timeline(legs):
    """Each waypoint and each end, as a pair of a time and a state."""
    points = []
    for leg in legs:
        points += [(point["at"], point["state"]) for point in leg["waypoints"]]
        points.append((leg["span"]["to"], leg["end"]))
    return points


whole = {"span": {"from": 0, "to": FLIGHT["duration"]}, "start": FLIGHT["start"]}
answer = subprocess.check_output(CALCULATOR, input=json.dumps(whole), text=True)
serial = timeline([whole | json.loads(answer)])

# The example settles early, and its whole path is within a meter of the serial one.
report = solve(FLIGHT)
legs = report["path"]
assert report["settled_until"] == FLIGHT["duration"]
assert report["rounds"] <= FLIGHT["slices"] / 3, report["rounds"]
for (at, state), (serial_at, serial_state) in zip(timeline(legs), serial, strict=True):
    assert at == serial_at and mismatch(state, serial_state)["position"] < 0.001, at

# The report begins as README.md shows.
shown = (EXAMPLE.parent / "README.md").read_text().split("```json\n")[1].split("```")[0]
assert json.dumps(report, indent=2).startswith(shown), shown

# The mismatches in the report are the real ones, and are within tolerance.
for before, join, after in zip(legs[:-1], report["joins"], legs[1:], strict=True):
    assert before["span"]["to"] == join["at"] == after["span"]["from"]
    for part, limit in FLIGHT["tolerance"].items():
        gap = mismatch(before["end"], after["start"])[part]
        assert gap <= limit and math.isclose(gap, join["mismatch"][part]), join

# A rough calculator saves the rounds that README.md says, and its path is as good.
ROUGH = ["--rough", CALCULATOR[0], "--rough-arg", CALCULATOR[1], "--rough-arg", "30"]
quick = solve(FLIGHT, *ROUGH)
assert (report["rounds"], quick["rounds"]) == (6, 2), (report["rounds"], quick["rounds"])
for (at, state), (serial_at, serial_state) in zip(timeline(quick["path"]), serial, strict=True):
    assert at == serial_at and mismatch(state, serial_state)["position"] < 0.001, at

# With no tolerance, not a digit is lost on the way to the calculator and back.
for options in [[], ROUGH]:
    exact = solve(FLIGHT | {"slices": 6, "tolerance": {"position": 0, "velocity": 0}}, *options)
    assert timeline(exact["path"]) == serial

# With steps of 10 seconds, a grid keeps every five-minute state in a path of 64 slices.
stepped = solve(FLIGHT | {"slices": 64, "grid": 10}, calculator=[*CALCULATOR, "10"])
assert [join["at"] % 10 for join in stepped["joins"]] == [0] * 63
states = dict(timeline(stepped["path"]))
for at, serial_state in serial:
    assert at in states and mismatch(states[at], serial_state)["position"] < 0.001, at
