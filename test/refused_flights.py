#!/usr/bin/env python3
"""Checks that a flight that can't be flown is refused, with the reason and no report."""
from kit import expect_refusal, resting, run, state

# A rough pass that lands on the point mass is refused, however faint the mass is.
flight = resting(12, 4, start=state(-12, speed=2), gravity={"mu": 1e-300, "step": 3})
expect_refusal(run(flight, "answer"), "the rough pass breaks down between seconds 3 and 6")

# A misspelled field is refused.
expect_refusal(run(resting(120, 2, gird=60), "answer"), "gird isn't allowed here")
