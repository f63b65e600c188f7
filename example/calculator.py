#!/usr/bin/env python3
"""A sample accurate calculator for Earth orbits, in km and seconds.

Unlike a flight's gravity it knows of the Earth's bulge (J2), and it takes steps of one second.
Given a longer step in seconds as its argument, it makes a quick rough calculator.
"""
import json
import math
import sys

MU = 398600.4418
RADIUS = 6378.137
J2 = 1.08262668e-3
WAYPOINT_SECONDS = 300
STEP = int(sys.argv[1]) if sys.argv[1:] else 1


def rate(motion):
    x, y, z, vx, vy, vz = motion
    r = math.hypot(x, y, z)
    if r < RADIUS:
        sys.exit("the spacecraft hit the ground")
    pull = -MU / r**3
    bulge = 1.5 * J2 * (RADIUS / r) ** 2
    level = pull * (1 + bulge * (1 - 5 * (z / r) ** 2))
    return [vx, vy, vz, level * x, level * y, (level + 2 * pull * bulge) * z]


def advance(motion, seconds):
    a = rate(motion)
    b = rate([m + k * seconds / 2 for m, k in zip(motion, a)])
    c = rate([m + k * seconds / 2 for m, k in zip(motion, b)])
    d = rate([m + k * seconds for m, k in zip(motion, c)])
    return [m + (i + 2 * j + 2 * k + n) * seconds / 6 for m, i, j, k, n in zip(motion, a, b, c, d)]


def as_state(motion):
    return {"position": dict(zip("xyz", motion[:3])), "velocity": dict(zip("xyz", motion[3:]))}


request = json.load(sys.stdin)
span, start = request["span"], request["start"]
motion = [start[part][axis] for part in ("position", "velocity") for axis in "xyz"]
waypoints = []
for second in range(span["from"], span["to"], STEP):
    if second > span["from"] and second % WAYPOINT_SECONDS == 0:
        waypoints.append({"at": second, "state": as_state(motion)})
    motion = advance(motion, min(STEP, span["to"] - second))

json.dump({"request": request, "end": as_state(motion), "waypoints": waypoints}, sys.stdout)
