#!/bin/sh
# Tests the output and exit codes of the built program, $PROGRAM. It runs in an empty folder.
set -eu

cat > flight.json <<'END'
{
  "start": {"position": {"x": 1, "y": 0, "z": 0}, "velocity": {"x": 2, "y": 0, "z": 0}},
  "duration": 12,
  "slices": 4,
  "gravity": {"mu": 0, "step": 3},
  "tolerance": {"position": 0.5, "velocity": 0.25}
}
END

code=0
"$PROGRAM" flight.json --calculator false > out || code=$?
test "$code" = 1
grep -qF '"outcome": "calculator_failed"' out
