#!/usr/bin/env python3
"""Checks how a slice that fails is tried again, and what the other slices do meanwhile."""
import time

from kit import coasted, coasting, expect_report, rested, resting, run

# The slices that fail pause side by side. One after another, they'd take at least 17 seconds.
began = time.monotonic()
comes_down = '[ "$from" -lt 12 ] || { echo "the spacecraft hit the ground" >&2; exit 1; }; coast'
done = run(coasting(144, 24), comes_down, "--jobs", "1")
assert time.monotonic() - began < 15
expect_report(done, "calculator_failed", 2, coasted(range(0, 145, 6), settled=2))
assert done.log.count("code 1: the spacecraft hit the ground\n") == 3 * 22 + 3, done.log

# With one job, each slice gets all of its attempts, and no two run at once.
third_time_lucky = """
    mkdir busy || : > overlapped
    echo try >> "tries$from"
    sleep 0.01
    rmdir busy
    [ ! -e overlapped ] || exit 2
    [ "$from" = 0 ] || [ "$(wc -l < "tries$from")" -eq 3 ] || exit 1
    coast"""
done = run(coasting(120, 20), third_time_lucky, "--jobs", "1")
expect_report(done, "settled", 1, coasted(range(0, 121, 6)))

# A later slice whose attempt times out is tried again in the same round.
hangs_once = 'if [ "$from" = 2 ] && mkdir tried 2> /dev/null; then exec sleep 30; fi; answer'
done = run(resting(4, 2), hangs_once, "--timeout", "2s", "--attempts", "2")
expect_report(done, "settled", 1, rested([0, 2, 4]))
assert "it timed out" in done.log, done.log

# A slice whose pause is over goes before one that hasn't been tried.
last_needs_the_retry = """
    case $from in
      2) mkdir tried 2> /dev/null && exit 1; : > retried;;
      4) sleep 1;;
      6) [ -e retried ] || x=99;;
    esac
    answer"""
done = run(resting(8, 4), last_needs_the_retry, "--jobs", "1", "--attempts", "2")
expect_report(done, "settled", 1, rested([0, 2, 4, 6, 8]))
assert "the calculator failed on seconds 2 to 4: it exited with code 1" in done.log, done.log
