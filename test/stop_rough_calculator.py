#!/usr/bin/env python3
"""Checks that a signal stops a run while its rough calculator is at work."""
import signal

from kit import (
    STOP_SIGNALS, Run, expect_ended, expect_report, legs, resting, states, without_gravity,
)


def stop_at(place, kind, on_stop):
    """Signals a run while its rough calculator and a helper hang on the request for this place."""
    rough = f"""
        echo "$from,$x" >> asked
        [ "$from,$x" = {place} ] || {{ answer $((3 * x)); exit; }}
        trap '{on_stop}' TERM
        sleep 100 & echo $$ $! > new_ids; mv new_ids ids; wait"""
    accurate = "touch started; answer $((2 * x + 1))"
    running = Run(without_gravity(resting(12, 6)), accurate, "--attempts", "3", rough=rough)
    running.wait_for("ids")
    done = running.stop(kind)
    expect_ended(done.read("ids"))
    assert done.read("asked").endswith(place + "\n")
    return done


# The rough calculator may end at once, refuse to end, or answer as it's stopped.
stops = [(kind, "-") for kind in STOP_SIGNALS]
stops += [(signal.SIGUSR1, ""), (signal.SIGTERM, "answer 0; exit 0")]
for kind, on_stop in stops:
    # A first pass that's stopped gives no report, and never starts the accurate calculator.
    for place in ["2,3", "8,81"]:
        done = stop_at(place, kind, on_stop)
        assert (done.printed, done.log) == ("", "") and not done.has("started"), kind

    # A correction that's stopped is dropped, though it had already moved a slice.
    done = stop_at("6,13", kind, on_stop)
    starts = [1, 3, 9, 27, 81, 243]
    path = legs(range(0, 13, 2), states(starts), states(2 * x + 1 for x in starts), settled=2)
    expect_report(done, "interrupted", 1, path, stopped_by=kind)
    assert done.log == "round 1: 2 of 6 slices are settled\n", done.log
