#!/usr/bin/env python3
"""Checks how calculators' processes are run: side by side, in thousands, and with helpers."""
import pathlib
import sys

from kit import expect_ended, expect_report, rested, resting, run

FLIGHT = resting(12, 4)
TIMES = [0, 3, 6, 9, 12]

# Four jobs run at once: no calculator answers until all four have started.
together = """
    mkdir -p started; touch started/$$
    until [ "$(ls started | wc -l)" -eq 4 ]; do sleep 0.05; done
    answer"""
done = run(FLIGHT, together, "--jobs", "4", "--attempts", "1", "--timeout", "30s")
expect_report(done, "settled", 1, rested(TIMES))

# Ten years can be flown in thousands of slices, with many jobs.
done = run(resting(315_576_000, 5000, gravity={"mu": 0, "step": 30}), "answer", "--jobs", "32")
times = [index * 63115 + min(index, 1000) for index in range(5001)]
expect_report(done, "settled", 1, rested(times))

# An answer isn't used if its calculator leaves a process running, and that process is ended.
leftover = "sleep 60 > /dev/null 2>&1 & echo $! > id; answer"
done = run(FLIGHT, leftover, "--jobs", "1", "--attempts", "1")
expect_report(done, "calculator_failed", 1, rested(TIMES, settled=0))
assert "it left a process running" in done.log, done.log
expect_ended(done.read("id"))

# A helper that ends by itself just after the calculator isn't a leftover. Python starts one for a
# pool of processes.
pooled = pathlib.Path("pooled.py").resolve()
pooled.write_text("""
import json, multiprocessing, sys

if __name__ == "__main__":
    request = json.load(sys.stdin)
    with multiprocessing.get_context("spawn").Pool(1) as pool:
        end = pool.apply(dict, [request["start"]])
    json.dump({"request": request, "end": end}, sys.stdout)
""")
done = run(FLIGHT, [sys.executable, pooled], "--attempts", "1")
expect_report(done, "settled", 1, rested(TIMES))

# A helper gets to finish its work, whichever streams it has open.
for streams in ["", "> /dev/null", "2> /dev/null", "> /dev/null 2>&1"]:
    for seconds in [0.01, 1]:
        helped = f"(sleep {seconds}; echo yes >> finished) {streams} & answer"
        done = run(FLIGHT, helped, "--jobs", "4", "--attempts", "1")
        expect_report(done, "settled", 1, rested(TIMES))
        assert done.read("finished") == "yes\n" * 4, streams
