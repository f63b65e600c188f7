#!/usr/bin/env python3
"""Checks the mismatches at the joins, and the corrected starts, on flights in a plane."""
import json

from kit import expect_report, legs, resting, run, state


def in_plane(x, y, x_speed, y_speed):
    return {
        "position": {"x": x, "y": y, "z": 0},
        "velocity": {"x": x_speed, "y": y_speed, "z": 0},
    }


def fly(flight, times, ends, max_rounds):
    """Runs a flight whose slices have these ends, wherever they start."""
    cases = " ".join(f"{at}) end='{json.dumps(end)}';;" for at, end in zip(times, ends))
    calculator = f"case $from in {cases} esac\n"
    calculator += """printf '{"request":%s,"end":%s}' "$request" "$end" """
    return run(flight, calculator, "--attempts", "1", "--max-rounds", str(max_rounds))


# A join that's exactly on both tolerances is settled. One that's off only in velocity is open, and
# holds back the exact one after it.
times = [0, 2, 4, 6, 8]
ends = [in_plane(4, 4, 0.5, 0), state(1, speed=0.75), state(1), state(1)]
done = fly(resting(8, 4, tolerance={"position": 5, "velocity": 0.5}), times, ends, max_rounds=1)
expect_report(done, "round_limit", 1, legs(times, [state(1)] * 4, ends, settled=2))

# A correction by gravity gives these very digits.
times = [0, 100, 200, 300]
ends = [
    in_plane(6959, 748, -0.8125, 7.456),
    in_plane(6838, 1488, -1.6, 7.326),
    in_plane(6637, 2210, -2.4, 7.11),
]
starts = [
    in_plane(7000, 0, 0, 7.5),
    ends[0],
    in_plane(6837.575160714184, 1487.4081159798018, -1.6006664315664398, 7.3255803656516765),
]
orbit = resting(300, 3, start=starts[0], gravity={"mu": 398600.4418, "step": 30})
done = fly(orbit, times, ends, max_rounds=2)
expect_report(done, "round_limit", 2, legs(times, starts, ends, settled=2))
gap = json.loads(done.printed)["joins"][1]["mismatch"]
assert gap == {"position": 0.728570595164845, "velocity": 0.0007875430267864326}, gap
