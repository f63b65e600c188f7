#!/usr/bin/env python3
"""Checks --max-answer-bytes, with calculators that print up to the limit and past it."""
import os
import time

from kit import coasted, coasting, expect_ended, expect_report, run

SPACES = r"""spaces() { head -c "$1" /dev/zero | tr '\0' ' '; };"""
ANSWERS_THE_FIRST = '[ "$from" != 0 ] || { coast; exit; };'
ANSWER_BYTES = 196  # for either of the first two slices


def fly(slices, calculator, *options, settled, rounds=1, **variables):
    """Checks that a run settles this many slices and has no other results, and returns it."""
    flight = coasting(3 * slices, slices)
    done = run(flight, SPACES + calculator, *options, env=os.environ | variables)
    outcome = "settled" if settled == slices else "calculator_failed"
    expect_report(done, outcome, rounds, coasted(range(0, 3 * slices + 1, 3), settled))
    return done


def limit(size, attempts=1):
    return "--max-answer-bytes", str(size), "--attempts", str(attempts)


def expect_too_long(done, size):
    reason = f"its answer is longer than {size} bytes (see --max-answer-bytes)\n"
    assert reason in done.log, done.log


# Exactly the limit is allowed, and standard error doesn't count.
fly(1, "spaces 100000 >&2; coast", *limit(ANSWER_BYTES), settled=1)
expect_too_long(fly(1, "coast", *limit(ANSWER_BYTES - 1), settled=0), ANSWER_BYTES - 1)

# The default limit allows exactly 256 MiB, and stops a calculator that prints without end.
fly(1, f"coast; spaces {(256 << 20) - ANSWER_BYTES}", settled=1)
done = fly(2, ANSWERS_THE_FIRST + "exec yes", "--attempts", "1", settled=1, rounds=2)
expect_too_long(done, 256 << 20)

# A limit may be past the 1 GiB at which a JSON document stops.
fly(1, f"spaces {1 << 30}; coast", *limit((1 << 30) + ANSWER_BYTES), settled=1)

# The count of bytes begins at 0 for each slice and each attempt.
second_try = ANSWERS_THE_FIRST + "if mkdir tried; then exec yes; else coast; fi"
expect_too_long(fly(2, second_try, *limit(ANSWER_BYTES, attempts=2), settled=2), ANSWER_BYTES)

# A good beginning isn't used, and no process is waited for or left behind, however it resists.
for calculator in [
    "echo $$ > id; coast; spaces 2000; exec sleep 60",
    "trap '' TERM PIPE; sleep 60 & echo $! > id; coast; spaces 2000; wait",
    "setsid sleep 60 > /dev/null 2>&1 & echo $! > id; coast; spaces 2000",
    "coast; (sleep 0.2; spaces 2000; sleep 60) & echo $! > id",
]:
    began = time.monotonic()
    done = fly(1, calculator, *limit(1000), settled=0)
    expect_too_long(done, 1000)
    assert time.monotonic() - began < 30, calculator
    expect_ended(done.read("id"))

# Several that print without end can fill the memory before any of them reaches the limit. That
# only fails their attempts.
runaway = ANSWERS_THE_FIRST + "sleep 60 & echo $! >> ids; exec yes"
done = fly(5, runaway, "--jobs", "4", "--attempts", "1", settled=1, rounds=2, STET_MEMORY="200M")
failure = "the calculator failed on seconds 3 to 6: there's no memory left for its answer"
assert failure in done.log, done.log
expect_ended(done.read("ids"))
