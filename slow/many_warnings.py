#!/usr/bin/env python3
"""Stops many runs at once by SIGXCPU, to catch a rare race in how the program ends.

Run it from the project's top, after `stet build`.
"""
import collections
import concurrent.futures
import os
import pathlib
import signal
import subprocess
import tempfile
import time

RUNS = 40_000
COMMAND = [os.environ.get("PROGRAM", "tmp/main"), "example/flight.json", "--jobs", "1"]


def stop_a_run(started):
    calculator = ["sh", "--", "-c", ': > "$0"; exec sleep 20', started]
    run = subprocess.Popen(
        [*COMMAND, "--calculator", *calculator], stdout=subprocess.PIPE, stderr=subprocess.DEVNULL
    )
    while not started.exists() and run.poll() is None:
        time.sleep(0.005)

    run.send_signal(signal.SIGXCPU)
    printed, _ = run.communicate()
    started.unlink()
    return run.returncode, b'"outcome": "interrupted"' in printed


with tempfile.TemporaryDirectory() as folder, concurrent.futures.ThreadPoolExecutor(12) as pool:
    marks = [pathlib.Path(folder, str(number)) for number in range(RUNS)]
    endings = collections.Counter(pool.map(stop_a_run, marks))

assert endings == {(-signal.SIGXCPU, True): RUNS}, endings
