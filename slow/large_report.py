#!/usr/bin/env python3
"""Prints 30 days with a waypoint each second, and measures the memory that the run takes.

Run it from the project's top, after `stet build`.
"""
import hashlib
import json
import os
import subprocess

PROGRAM = os.environ.get("PROGRAM", "tmp/main")
DAY = 86400
AT_REST = {"position": {"x": 6778.137, "y": 0, "z": 0}, "velocity": {"x": 0, "y": 0, "z": 0}}
FLIGHT = {
    "start": AT_REST,
    "duration": 30 * DAY,
    "slices": 30,
    "gravity": {"mu": 0, "step": DAY},
    "tolerance": {"position": 0, "velocity": 0},
}
CALCULATOR = """
import json, sys
request = json.load(sys.stdin)
span, state = request["span"], json.dumps(request["start"])
times = range(span["from"] + 1, span["to"])
points = ",".join('{"at":%d,"state":%s}' % (at, state) for at in times)
print('{"request":%s,"end":%s,"waypoints":[%s]}' % (json.dumps(request), state, points))
"""

# The report's SHA-256, when the JSON library writes and indents all of it in one piece.
EXPECTED = "52277ca663451c41be4808d5cb5f2063f82feb771b4d4dc7d8ed01b21be78862"

command = [PROGRAM, "/dev/stdin", "--jobs", "4", "-c", "python3", "--", "-c", CALCULATOR]
run = subprocess.Popen(command, stdin=subprocess.PIPE, stdout=subprocess.PIPE)
run.stdin.write(json.dumps(FLIGHT).encode())
run.stdin.close()
digest, printed_bytes = hashlib.sha256(), 0
while piece := run.stdout.read(1 << 20):
    digest.update(piece)
    printed_bytes += len(piece)

_, status, usage = os.wait4(run.pid, 0)
peak_bytes = usage.ru_maxrss * 1024
print(f"a report of {printed_bytes >> 20} MiB took {peak_bytes >> 20} MiB")
assert status == 0 and digest.hexdigest() == EXPECTED, (status, digest.hexdigest())
assert peak_bytes < printed_bytes / 2
