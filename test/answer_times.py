#!/usr/bin/env python3
"""Checks that the times in an answer are read by their exact value, and have to fit its span."""
from kit import coasted, coasting, expect_report, rested, resting, run, state

# respell FROM TO, which changes how the answer writes its request's span
RESPELL = """
    respell() {
      request=$(printf '{"span":{"from":%s,"to":%s},"start":%s' $1 $2 "${request#*start?:}")
    }
"""

# A whole second may be written in any way, by either calculator.
spelled = RESPELL + """
    if [ "$from" = 0 ]; then
      respell 0e0 6.0E5
      coast "$(waypoint 50e-1 6),$(waypoint 6.000000000000000000000000 7),$(waypoint 0.7E+01 8)"
    else
      respell 6e+05 1.2e+06
      coast "$(waypoint 1.08e+06 1080001)"
    fi"""
rough = RESPELL + "respell 0.0E+00 0.6e6; coast"
done = run(coasting(1200000, 2), spelled, "--attempts", "1", rough=rough)
expect_report(done, "settled", 1, coasted([0, 600000, 1200000], waypoint_times=[5, 6, 7, 1080000]))

# A time is never rounded to a whole second.
inexact = """
    case $from in
      0) at=3e0;; 6) at=0.70000000000000000001e1;; 12) at=1.35e1;; *) at=1e999999999;;
    esac
    coast "$(waypoint $at $((from + 4)))"
"""
done = run(coasting(24, 4), inexact, "--attempts", "1", "--jobs", "1")
expect_report(done, "calculator_failed", 2, coasted(range(0, 25, 6), settled=1, waypoint_times=[3]))
assert done.log.count("must be a whole number\n") == 3, done.log

# A time that has lost a digit is another time.
shortened = RESPELL + "respell $(printf '%g %g' $from $to); coast"
done = run(coasting(1234572, 2), shortened, "--attempts", "1")
expect_report(done, "calculator_failed", 2, coasted([0, 617286, 1234572], settled=1))
assert "its answer is for another span or another starting state" in done.log, done.log

# A waypoint at its slice's very end is refused. An unknown field beside the waypoints isn't.
at_the_end = """
    at=2; [ "$from" = 0 ] || at=6
    answer 1 "$(waypoint $at 5)" | sed 's/"waypoints"/"steps":3,&/'"""
done = run(resting(6, 2), at_the_end, "--attempts", "1")
expect_report(done, "calculator_failed", 2, rested([0, 3, 6], settled=1, waypoints=[(2, state(5))]))
assert "the waypoints have to be in order, between the span's ends" in done.log, done.log
