#!/usr/bin/env python3
"""Checks that a signal doesn't cut the report short, and that a lost report has its exit code."""
import select
import signal
import time

from kit import STOP_SIGNALS, WARNINGS, Run, coasted, coasting, expect_report, run

# With a waypoint for each second, the report is too large for a pipe to hold.
SECONDS = 10_000
DETAILED = """coast "$(
    at=1; while [ $at -lt $((to - 1)) ]; do
      printf '{"at":%s,"state":' $at; state $((at += 1)); printf '},'
    done
    waypoint $at $to)"
"""


def start_printing():
    """Returns a run that has begun to print its report, and is waiting for its reader."""
    running = Run(coasting(SECONDS, 1), DETAILED)
    select.select([running.process.stdout], [], [])
    return running


# After each signal, a slow reader still gets the whole report.
runs = {kind: start_printing() for kind in STOP_SIGNALS}
for kind, running in runs.items():
    running.process.send_signal(kind)

# A warning may be repeated, as SIGXCPU is every second.
time.sleep(0.5)
for kind in WARNINGS:
    runs[kind].process.send_signal(kind)

# This is longer than the time that a canceled write, or a cleanup, gets to finish.
time.sleep(6)
path = coasted([0, SECONDS], waypoint_times=range(1, SECONDS))
for kind, running in runs.items():
    expect_report(running.finish(), "settled", 1, path, stopped_by=kind)

# If the reader goes away, the exit code says that the report was lost, even after a signal.
for kind in [None, signal.SIGTERM, *WARNINGS]:
    process = start_printing().process
    if kind:
        process.send_signal(kind)
        time.sleep(0.2)
    process.stdout.close()
    assert process.wait() == 3, (kind, process.returncode)

# A report that finds the disk full isn't a success.
with open("/dev/full", "w") as full:
    assert run(coasting(12, 4), "coast", stdout=full).code == 3
