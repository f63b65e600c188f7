#!/usr/bin/env python3
"""Checks where a flight with a grid is cut, with calculators that can't start between steps."""
from kit import coasted, coasting, expect_refusal, expect_report, legs, run, states, without_gravity


def stepper(grid, speed, waypoints=""):
    return f'[ $((from % {grid})) = 0 ] && answer $((x + {speed} * (to - from))) "{waypoints}"'


def on_grid(duration, slices, grid, step=30):
    return coasting(duration, slices, grid=grid, gravity={"mu": 0, "step": step})


def fly(flight, *options, speed=1, waypoints=""):
    """Runs a flight at this true speed. One with no gravity gets a rough calculator."""
    grid = flight["grid"]
    rough = None if "gravity" in flight else stepper(grid, speed=1)
    return run(flight, stepper(grid, speed, waypoints), "--attempts", "1", *options, rough=rough)


def path(times, starts, ends, **options):
    return legs(times, states(starts, speed=1), states(ends, speed=1), **options)


# The longer slices come first, and waypoints needn't be on the grid.
done = fly(on_grid(600, 4, 60), waypoints="$(waypoint $((from + 1)) $((x + 1)))")
times = [0, 180, 360, 480, 600]
expect_report(done, "settled", 1, coasted(times, waypoint_times=[1, 181, 361, 481]))

# A rough calculator gets the same slices, in the first pass and in a correction.
done = fly(without_gravity(on_grid(70, 3, 10)), speed=2)
expect_report(done, "settled", 2, path([0, 30, 50, 70], [1, 61, 101], [61, 101, 141]))

# Gravity's step needn't agree with the grid.
done = fly(on_grid(240, 3, 60, step=1000), "--max-rounds", "1", speed=2)
expected = path([0, 120, 180, 240], [1, 121, 181], [241, 241, 301], settled=1)
expect_report(done, "round_limit", 1, expected)

# One step is enough for a slice.
expect_report(fly(on_grid(90, 3, 30)), "settled", 1, coasted([0, 30, 60, 90]))

# A grid of 1 shares out the seconds.
expect_report(fly(without_gravity(on_grid(7, 3, 1))), "settled", 1, coasted([0, 3, 5, 7]))

# The seconds after the last whole step are still flown, by the last slice.
for flight in [on_grid(119, 3, 30), without_gravity(on_grid(119, 3, 30))]:
    expected = path([0, 30, 60, 119], [1, 61, 121], [61, 121, 239])
    expect_report(fly(flight, speed=2), "settled", 2, expected)

# A flight whose last step is short gets a warning, since the calculator may not take that step.
done = fly(on_grid(239, 3, 60, step=239))
expect_report(done, "settled", 1, coasted([0, 60, 120, 239]))
assert done.log.splitlines() == [
    "duration isn't a multiple of grid, so the last step is only 59 of 60 seconds",
    "round 1: 3 of 3 slices are settled",
], done.log

# A flight is refused if it has too few steps, or if its grid isn't a whole number from 1 up.
for duration, slices, grid, reason in [
    (90, 4, 30, "there are more slices than steps"),
    (119, 4, 30, "there are more slices than steps"),
    (4, 5, 2, "there are more slices than seconds"),
    (600, 4, 0, "grid"),
    (600, 4, None, "grid"),
    (600, 4, 1.5, "grid"),
]:
    expect_refusal(fly(on_grid(duration, slices, grid)), reason)
