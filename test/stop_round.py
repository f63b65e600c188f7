#!/usr/bin/env python3
"""Checks that a signal stops a round and its calculators, and the settled part is reported."""
import signal

from kit import WARNINGS, Run, coasted, coasting, expect_ended, expect_report

# A calculator and its helper are ended by SIGTERM or a warning. One that ignores SIGTERM can't hold
# the report back.
stops = [(kind, "-") for kind in [signal.SIGTERM, *WARNINGS]] + [(signal.SIGTERM, "")]
for kind, on_stop in stops:
    second_hangs = f"""
        [ "$from" != 0 ] || {{ coast; exit; }}
        trap '{on_stop}' TERM
        sleep 90 & echo $$ $! > new_ids; mv new_ids ids; wait"""
    running = Run(coasting(12, 4), second_hangs, "--jobs", "1")
    running.wait_for("ids")
    done = running.stop(kind)
    expect_report(done, "interrupted", 1, coasted([0, 3, 6, 9, 12], settled=1), stopped_by=kind)
    expect_ended(done.read("ids"))
