#!/usr/bin/env python3
"""Runs the built program on flights with a grid, whose calculators can't start between steps."""
import json
import os
import pathlib
import subprocess

# Its arguments are its step, how far it moves in a second, and anything at all to get a waypoint.
pathlib.Path("stepper.sh").write_text(r"""
read -r request
from=${request#*'"from":'}; from=${from%%,*}
to=${request#*'"to":'}; to=${to%%\}*}
x=${request#*'"x":'}; x=${x%%,*}
state() { printf '{"position":{"x":%s,"y":0,"z":0},"velocity":{"x":1,"y":0,"z":0}}' "$1"; }
[ $((from % $1)) = 0 ] || exit 1
[ -z "$3" ] || waypoint="{\"at\":$((from + 1)),\"state\":$(state $((x + 1)))}"
end=$(state $((x + $2 * (to - from))))
printf '{"request":%s,"end":%s,"waypoints":[%s]}\n' "$request" "$end" "$waypoint"
""")
GRAVITY = {"mu": 0, "step": 30}


def state(x):
    return {"position": {"x": x, "y": 0, "z": 0}, "velocity": {"x": 1, "y": 0, "z": 0}}


def run(*options, speed=1, waypoints=False, **fields):
    """Runs a flight from x = 1. One with no gravity gets a rough calculator."""
    flight = {"start": state(1), "tolerance": {"position": 0, "velocity": 0}, **fields}
    pathlib.Path("flight.json").write_text(json.dumps(flight))
    stepper = ["stepper.sh", str(flight["grid"])]
    command = [os.environ["PROGRAM"], "flight.json", "--attempts", "1", *options]
    if "gravity" not in flight:
        command += ["--rough", "sh", *(f"--rough-arg={word}" for word in [*stepper, 1])]
    command += ["--calculator", "sh", "--", *stepper, str(speed), "yes" if waypoints else ""]
    return subprocess.run(command, capture_output=True, text=True)


def leg(begins, ends, start, end, settled=True, waypoint=False):
    return {
        "span": {"from": begins, "to": ends},
        "settled": settled,
        "start": state(start),
        "waypoints": [{"at": begins + 1, "state": state(start + 1)}] if waypoint else [],
        "end": state(end),
    }


def expect_report(done, legs, code=0, outcome="settled", rounds=1):
    """Checks the exit code and the whole report."""
    assert done.returncode == code, done
    joins = []
    for before, after in zip(legs, legs[1:]):
        gap = abs(before["end"]["position"]["x"] - after["start"]["position"]["x"])
        joins.append({"at": after["span"]["from"], "mismatch": {"position": gap, "velocity": 0}})
    assert json.loads(done.stdout) == {
        "outcome": outcome,
        "rounds": rounds,
        "settled_until": max(each["span"]["to"] for each in legs if each["settled"]),
        "joins": joins,
        "path": legs,
    }, done.stdout


def expect_refusal(done, reason):
    assert done.returncode == 2 and done.stdout == "" and reason in done.stderr, done


# The longer slices come first, and waypoints needn't be on the grid.
expect_report(
    run(duration=600, slices=4, grid=60, gravity=GRAVITY, waypoints=True),
    [
        leg(begins, ends, begins + 1, ends + 1, waypoint=True)
        for begins, ends in [(0, 180), (180, 360), (360, 480), (480, 600)]
    ],
)

# A rough calculator gets the same slices, in the first pass and in a correction.
expect_report(
    run(duration=70, slices=3, grid=10, speed=2),
    [leg(0, 30, 1, 61), leg(30, 50, 61, 101), leg(50, 70, 101, 141)],
    rounds=2,
)

# Gravity's step needn't agree with the grid.
long_steps = {"mu": 0, "step": 1000}
expect_report(
    run("--max-rounds", "1", duration=240, slices=3, grid=60, gravity=long_steps, speed=2),
    [leg(0, 120, 1, 241), leg(120, 180, 121, 241, False), leg(180, 240, 181, 301, False)],
    code=1,
    outcome="round_limit",
)

# One step is enough for a slice.
expect_report(
    run(duration=90, slices=3, grid=30, gravity=GRAVITY),
    [leg(0, 30, 1, 31), leg(30, 60, 31, 61), leg(60, 90, 61, 91)],
)

# A grid of 1 shares out the seconds.
expect_report(
    run(duration=7, slices=3, grid=1),
    [leg(0, 3, 1, 4), leg(3, 5, 4, 6), leg(5, 7, 6, 8)],
)

# The seconds after the last whole step are still flown, by the last slice.
for fields in [{"gravity": GRAVITY}, {}]:
    expect_report(
        run(duration=119, slices=3, grid=30, speed=2, **fields),
        [leg(0, 30, 1, 61), leg(30, 60, 61, 121), leg(60, 119, 121, 239)],
        rounds=2,
    )

# Such a flight gets a warning, since the calculator may not take the short step.
done = run(duration=239, slices=3, grid=60, gravity={"mu": 0, "step": 239})
expect_report(done, [leg(0, 60, 1, 61), leg(60, 120, 61, 121), leg(120, 239, 121, 240)])
assert done.stderr.splitlines() == [
    "duration isn't a multiple of grid, so the last step is only 59 of 60 seconds",
    "round 1: 3 of 3 slices are settled",
], done.stderr

for duration, slices, grid, reason in [
    (90, 4, 30, "there are more slices than steps"),
    (119, 4, 30, "there are more slices than steps"),
    (4, 5, 2, "there are more slices than seconds"),
    (600, 4, 0, "grid"),
    (600, 4, None, "grid"),
    (600, 4, 1.5, "grid"),
]:
    expect_refusal(run(duration=duration, slices=slices, grid=grid, gravity=GRAVITY), reason)
