#!/usr/bin/env python3
"""Checks that a signal stops a run while it flies by gravity, and so waits for nothing."""
import concurrent.futures
import signal
import time

from kit import WARNINGS, Run, expect_report, legs, resting, states

SLICE_SECONDS = 40_000_000


def start(duration):
    return Run(resting(duration, 3, gravity={"mu": 0, "step": 1}), "answer 2")


def stop_a_correction(kind):
    # The rough pass flies two slices, and the first correction flies one slice twice. So each of
    # them takes about as long as the other, which is some seconds.
    began = time.monotonic()
    running = start(3 * SLICE_SECONDS)
    progress = running.process.stderr.readline()
    rough_pass_time = time.monotonic() - began
    time.sleep(0.1)
    signaled = time.monotonic()
    done = running.stop(kind)
    stopping_time = time.monotonic() - signaled

    assert progress == "round 1: 1 of 3 slices are settled\n", progress
    times = [index * SLICE_SECONDS for index in range(4)]
    path = legs(times, states([1, 1, 1]), states([2, 2, 2]), settled=1)
    expect_report(done, "interrupted", 1, path, stopped_by=kind)

    # It didn't fly on to the end of the slice, which could outlast the grace period.
    assert stopping_time < rough_pass_time / 4, (kind, stopping_time, rough_pass_time)


# A correction is stopped in the middle of a slice, and the report has the last round's results.
with concurrent.futures.ThreadPoolExecutor() as pool:
    list(pool.map(stop_a_correction, [signal.SIGTERM, *WARNINGS]))

# A first pass that would take days is stopped, with no report.
for kind in [signal.SIGTERM, signal.SIGUSR1]:
    running = start(10**13)
    time.sleep(0.5)
    done = running.stop(kind)
    assert (done.printed, done.log) == ("", ""), kind
