#!/usr/bin/env python3
"""Checks what's shown of a calculator that fails: how it ended, and its own standard error."""
from kit import coasted, coasting, expect_refusal, expect_report, rested, resting, run

REASON = "can't open de440.bsp"
TRACE = rf"""printf '%s\n' "{REASON}" "  at Main.main(line 9)" >&2"""

# A failed attempt's line says how it ended. An answer isn't used if its calculator is then killed,
# and a process that's left running doesn't hide the calculator's own reason.
for calculator, attempts, ending in [
    (["false"], "3", "it exited with code 1"),
    (["./missing"], "1", "no such file or folder"),
    ("coast; kill -KILL $$", "1", "it was killed by signal 9"),
    ("sleep 60 & echo no license >&2; exit 4", "1", "it exited with code 4: no license"),
]:
    done = run(coasting(12, 4), calculator, "--attempts", attempts)
    expect_report(done, "calculator_failed", 1, coasted([0, 3, 6, 9, 12], settled=0))
    assert ending in done.log, done.log

# The reason for a failure that ends the run is shown, though a stack trace follows it.
first_fails = f'[ "$from" != 0 ] || {{ {TRACE}; exit 1; }}; sleep 30; coast'
done = run(coasting(36, 6), first_fails, "--jobs", "2")
expect_report(done, "calculator_failed", 1, coasted(range(0, 37, 6), settled=0))
assert done.log.count(REASON) == 1, done.log

# A rough calculator's reason is shown if it fails in the first pass.
rough = f'[ "$from" = 0 ] || {{ {TRACE}; exit 1; }}; coast'
expect_refusal(run(coasting(18, 3), "coast", "--attempts", "1", rough=rough), REASON)

# Only the last attempt's errors are shown, and only if it exited with an error or crashed.
for ending, times_shown in [("kill -KILL $$", 1), ("sleep 60 & exit 4", 1), ("echo oops", 0)]:
    twice = f"mkdir tried && {{ {TRACE}; exit 1; }}; rmdir tried; {TRACE}; {ending}; coast"
    done = run(coasting(6, 1), twice, "--attempts", "2")
    expect_report(done, "calculator_failed", 1, coasted([0, 6], settled=0))
    assert done.log.count(REASON) == times_shown, done.log

# No line of the errors is cut short, and none can act on the terminal.
odd_lines = r"""printf '%03000d\n\n{"a":1}\r\n\tat \033[2J\377' 0 >&2; exit 1"""
assert run(coasting(6, 1), odd_lines, "--attempts", "1").log.splitlines()[2:] == [
    "the last attempt's standard error ended with:",
    "  " + "0" * 3000,
    "  ",
    '  {"a":1}',
    "      at \\x1b[2J\ufffd",
]

# A calculator that crashes after it has answered has its errors shown.
crashes = r"answer; printf 'no license\n\tat main\n' >&2; kill -KILL $$"
done = run(resting(3, 1), crashes, "--attempts", "1")
expect_report(done, "calculator_failed", 1, rested([0, 3], settled=0))
assert "the last attempt's standard error ended with:\n  no license\n      at main\n" in done.log
