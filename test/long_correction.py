#!/usr/bin/env python3
"""Stops the built program in the middle of a correction, which waits for nothing outside it."""
import concurrent.futures
import json
import os
import pathlib
import signal
import subprocess
import time

SLICE_SECONDS = 40_000_000


def at_rest(x):
    return {"position": {"x": x, "y": 0, "z": 0}, "velocity": {"x": 0, "y": 0, "z": 0}}


# The rough pass flies two slices, and the first correction flies one slice twice. So each of them
# takes about as long as the other, which is some seconds.
flight = {
    "start": at_rest(1),
    "duration": 3 * SLICE_SECONDS,
    "slices": 3,
    "gravity": {"mu": 0, "step": 1},
    "tolerance": {"position": 0, "velocity": 0},
}
pathlib.Path("flight.json").write_text(json.dumps(flight))
calculator = ["sed", 's/.*/{"request":&,"end":%s}/' % json.dumps(at_rest(2))]


def stop_by(kind):
    began = time.monotonic()
    run = subprocess.Popen(
        [os.environ["PROGRAM"], "flight.json", "--calculator", *calculator],
        stdout=subprocess.PIPE,
        stderr=subprocess.PIPE,
        text=True,
    )
    progress = run.stderr.readline()
    rough_pass_time = time.monotonic() - began
    time.sleep(0.1)
    run.send_signal(kind)
    signaled = time.monotonic()
    printed, _ = run.communicate()
    stopping_time = time.monotonic() - signaled

    assert progress == "round 1: 1 of 3 slices are settled\n", progress
    assert run.returncode == -kind, (kind, run.returncode)
    assert printed, f"{kind.name} lost the report"
    report = json.loads(printed)
    assert (report["outcome"], report["rounds"]) == ("interrupted", 1), report
    assert report["settled_until"] == SLICE_SECONDS
    assert [leg["end"] for leg in report["path"]] == [at_rest(2)] * 3

    # It didn't fly on to the end of the slice, which could outlast the grace period.
    assert stopping_time < rough_pass_time / 4, (kind, stopping_time, rough_pass_time)


with concurrent.futures.ThreadPoolExecutor() as pool:
    list(pool.map(stop_by, [signal.SIGTERM, signal.SIGXCPU, signal.SIGUSR1, signal.SIGUSR2]))

# A first pass that would take days is stopped as well, with no report.
pathlib.Path("flight.json").write_text(json.dumps(flight | {"duration": 10**13}))
for kind in [signal.SIGTERM, signal.SIGUSR1]:
    run = subprocess.Popen(
        [os.environ["PROGRAM"], "flight.json", "--calculator", *calculator],
        stdout=subprocess.PIPE,
        stderr=subprocess.PIPE,
    )
    try:
        time.sleep(0.5)
        run.send_signal(kind)
        assert run.communicate(timeout=30) == (b"", b"") and run.returncode == -kind, kind
    finally:
        run.kill()
