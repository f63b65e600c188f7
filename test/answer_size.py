#!/usr/bin/env python3
"""Runs the built program with calculators that print up to the limit on an answer, and past it."""
import json
import os
import pathlib
import subprocess
import time

AT_REST = {"position": {"x": 1, "y": 0, "z": 0}, "velocity": {"x": 0, "y": 0, "z": 0}}

# Each calculator is a shell script, which begins with this.
PRELUDE = """
read -r request
answer() { printf '{"request":%%s,"end":%s}\\n' "$request"; }
spaces() { head -c "$1" /dev/zero | tr '\\0' ' '; }
""" % json.dumps(AT_REST, separators=(",", ":"))
ANSWER_BYTES = 181  # for either of the first two slices
ANSWERS_THE_FIRST = """case "$request" in *'"from":0,'*) answer; exit;; esac;"""


def run(slices, calculator, *options, **variables):
    """Returns the exit code, outcome, rounds and `settled_until`, and then the log."""
    flight = {
        "start": AT_REST,
        "duration": 3 * slices,
        "slices": slices,
        "gravity": {"mu": 0, "step": 30},
        "tolerance": {"position": 0, "velocity": 0},
    }
    pathlib.Path("flight.json").write_text(json.dumps(flight))
    script = PRELUDE + calculator
    done = subprocess.run(
        [os.environ["PROGRAM"], "flight.json", *options, "-c", "sh", "--", "-c", script],
        capture_output=True,
        text=True,
        env=os.environ | variables,
    )
    report = json.loads(done.stdout)
    assert all(leg["settled"] or leg["end"] is None for leg in report["path"]), report
    ending = (done.returncode, report["outcome"], report["rounds"], report["settled_until"])
    return ending, done.stderr


def is_running(process_id):
    try:
        os.kill(int(process_id), 0)
    except ProcessLookupError:
        return False
    return True


def limit(size, attempts=1):
    return "--max-answer-bytes", str(size), "--attempts", str(attempts)


def too_long(size):
    return f"its answer is longer than {size} bytes (see --max-answer-bytes)\n"


# Exactly the limit is allowed, and standard error doesn't count.
ending, log = run(1, "spaces 100000 >&2; answer", *limit(ANSWER_BYTES))
assert ending == (0, "settled", 1, 3), log
ending, log = run(1, "answer", *limit(ANSWER_BYTES - 1))
assert ending == (1, "calculator_failed", 1, 0) and too_long(ANSWER_BYTES - 1) in log, log

# The same goes for the default.
ending, log = run(1, f"answer; spaces {(256 << 20) - ANSWER_BYTES}")
assert ending == (0, "settled", 1, 3), log
ending, log = run(2, ANSWERS_THE_FIRST + "exec yes", "--attempts", "1")
assert ending == (1, "calculator_failed", 2, 3) and too_long(256 << 20) in log, log

# A larger limit holds too, even past the 1 GiB at which a JSON document stops.
ending, log = run(1, f"spaces {1 << 30}; answer", *limit((1 << 30) + ANSWER_BYTES))
assert ending == (0, "settled", 1, 3), log

# Each slice and each attempt begins at 0.
second_try = ANSWERS_THE_FIRST + "if mkdir tried; then exec yes; else answer; fi"
ending, log = run(2, second_try, *limit(ANSWER_BYTES, attempts=2))
assert ending == (0, "settled", 1, 6) and too_long(ANSWER_BYTES) in log, log

# A good beginning isn't used, and no process is waited for or left behind, however it resists.
for calculator in [
    "echo $$ > id; answer; spaces 2000; exec sleep 60",
    "trap '' TERM PIPE; sleep 60 & echo $! > id; answer; spaces 2000; wait",
    "setsid sleep 60 > /dev/null 2>&1 & echo $! > id; answer; spaces 2000",
    "answer; (sleep 0.2; spaces 2000; sleep 60) & echo $! > id",
]:
    began = time.monotonic()
    ending, log = run(1, calculator, *limit(1000))
    assert ending == (1, "calculator_failed", 1, 0) and too_long(1000) in log, (calculator, log)
    assert time.monotonic() - began < 30, calculator
    assert not is_running(pathlib.Path("id").read_text()), calculator

# Several that print without end can fill the memory before any of them reaches the limit. That
# only fails their attempts.
runaway = ANSWERS_THE_FIRST + "sleep 60 & echo $! >> ids; exec yes"
ending, log = run(5, runaway, "--jobs", "4", "--attempts", "1", STET_MEMORY="200M")
assert ending == (1, "calculator_failed", 2, 3), log
assert "the calculator failed on seconds 3 to 6: there's no memory left for its answer" in log, log
assert not any(is_running(id) for id in pathlib.Path("ids").read_text().split())
