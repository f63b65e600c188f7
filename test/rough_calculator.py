#!/usr/bin/env python3
"""Checks what a rough calculator is asked, and which starts come of its answers and failures."""
from kit import expect_refusal, expect_report, legs, resting, run, state, states, without_gravity

ACCURATE = "answer $((2 * x + 1))"
WITH_A_WAYPOINT = ACCURATE + ' "$(waypoint $((from + 1)) 99)"'


def fly(slices, rough, *options, accurate=ACCURATE, **fields):
    """Runs a flight whose slices take 2 seconds each. By default, it has no gravity."""
    flight = without_gravity(resting(2 * slices, slices)) | fields
    return run(flight, "touch started; " + accurate, "--attempts", "1", *options, rough=rough)


def path(starts, ends, **options):
    return legs(range(0, 2 * len(starts) + 1, 2), states(starts), states(ends), **options)


# A rough calculator is tried again, isn't asked about the last slice, and adds no waypoints.
rough = '[ "$from" = 4 ] && exit 1; mkdir tried 2> /dev/null && exit 7; ' + WITH_A_WAYPOINT
done = fly(3, rough, "--attempts", "2")
expect_report(done, "settled", 1, path([1, 3, 7], [3, 7, 15]))
assert "the rough calculator failed on seconds 0 to 2: it exited with code 7\n" in done.log

# A rough calculator gets its arguments in order, and no request twice. Gravity would break down at
# the origin.
rough = 'mkdir "asked-$from-$x" || exit 1; answer $(($1 * x + $2))'
options = ["--rough-arg", "2", "--rough-arg", "0"]
done = fly(4, rough, *options, start=state(0), gravity={"mu": 1, "step": 1})
expect_report(done, "settled", 2, path([0, 1, 3, 7], [1, 3, 7, 15]))
assert "failed" not in done.log, done.log

# Any text can be a rough calculator's argument.
words = ["--jobs", "", "--", "-c", "two words"]
options = [option for word in words for option in ["--rough-arg", word]]
done = fly(2, 'printf "%s\\n" "$@" > words; answer 3', *options)
expect_report(done, "settled", 1, path([1, 3], [3, 7]))
assert done.read("words").splitlines() == words

# For a slice with no result, the best end is the next one's old start.
accurate = '[ "$x" = 13 ] && exit 1; ' + ACCURATE
done = fly(5, "answer $((3 * x + 1))", "--max-rounds", "2", accurate=accurate)
expect_report(done, "round_limit", 2, path([1, 3, 6, 19, 18], [3, 7, 13, 39, 37], settled=2))

# A rough calculator that's exactly right still settles nothing.
done = fly(3, WITH_A_WAYPOINT, accurate="exit 1")
expect_report(done, "calculator_failed", 1, path([1, 3, 7], [None] * 3, settled=0))

# A failure in a correction leaves that slice with no rough end, and the run goes on.
rough = '[ "$from,$x" = 6,13 ] && exec yes; answer $((3 * x))'
done = fly(6, rough, "--max-rounds", "3", "--max-answer-bytes", "1000")
expected = path([1, 3, 7, 15, 27, 27], [3, 7, 15, 31, 55, 55], settled=4)
expect_report(done, "round_limit", 3, expected)
failure = "the rough calculator failed on seconds 6 to 8: its answer is longer than 1000 bytes"
assert failure in done.log, done.log

# An answer to an earlier request isn't used, and neither is gravity in its place.
rough = '[ -e first ] || echo "$request" > first; request=$(cat first); ' + ACCURATE
done = fly(4, rough, gravity={"mu": 0, "step": 1})
refusal = "the rough pass breaks down between seconds 2 and 4\n"
expect_refusal(done, refusal)
assert done.log.endswith(refusal) and not done.has("started"), done.log

# A rough calculator can move thousands of slices in one correction.
done = fly(2000, "answer", accurate="answer $((x + 1))")
expect_report(done, "settled", 2, path(range(1, 2001), range(2, 2002)))
