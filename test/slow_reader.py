#!/usr/bin/env python3
"""Signals the built program while it waits for a slow reader to take its report."""
import json
import os
import pathlib
import signal
import subprocess
import time

WARNINGS = [signal.SIGXCPU, signal.SIGUSR1, signal.SIGUSR2]
SIGNALS = [signal.SIGINT, signal.SIGTERM, signal.SIGHUP, *WARNINGS]

# With a waypoint for each second, the report is too large for a pipe to hold.
SECONDS = 10_000
AT_REST = {"position": {"x": 1, "y": 0, "z": 0}, "velocity": {"x": 0, "y": 0, "z": 0}}

flight = {
    "start": AT_REST,
    "duration": SECONDS,
    "slices": 1,
    "gravity": {"mu": 0, "step": SECONDS},
    "tolerance": {"position": 0, "velocity": 0},
}
answer = {
    "request": {"span": {"from": 0, "to": SECONDS}, "start": AT_REST},
    "end": AT_REST,
    "waypoints": [{"at": second, "state": AT_REST} for second in range(1, SECONDS)],
}
pathlib.Path("flight.json").write_text(json.dumps(flight))
pathlib.Path("answer.json").write_text(json.dumps(answer))


def start_printing():
    """Returns a run that has begun to print its report, and the first byte of that."""
    run = subprocess.Popen(
        [os.environ["PROGRAM"], "flight.json", "--calculator", "cat", "answer.json"],
        stdout=subprocess.PIPE,
        # The tests may have been started with these ignored, as under nohup.
        preexec_fn=lambda: [signal.signal(kind, signal.SIG_DFL) for kind in SIGNALS],
    )
    return run, run.stdout.read(1)


runs = [start_printing() for _ in SIGNALS]
for kind, (run, _) in zip(SIGNALS, runs):
    run.send_signal(kind)

# A warning may be repeated, as SIGXCPU is every second.
time.sleep(0.5)
for kind, (run, _) in zip(SIGNALS, runs):
    if kind in WARNINGS:
        run.send_signal(kind)

# This is longer than the time that a canceled write, or a cleanup, gets to finish.
time.sleep(6)
for kind, (run, first_byte) in zip(SIGNALS, runs):
    printed = first_byte + run.stdout.read()
    assert printed.endswith(b"\n}\n"), f"{kind.name} cut the report short at byte {len(printed)}"
    report = json.loads(printed)
    assert report["outcome"] == "settled" and report["path"][0]["waypoints"] == answer["waypoints"]
    assert run.wait() == -kind, (kind, run.returncode)

# If the reader goes away, the exit code says that the report was lost, even after a signal.
for kind in [None, signal.SIGTERM, *WARNINGS]:
    run, _ = start_printing()
    if kind:
        run.send_signal(kind)
        time.sleep(0.2)
    run.stdout.close()
    assert run.wait() == 3, (kind, run.returncode)
