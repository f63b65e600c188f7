#!/bin/sh
# Tests the output and exit codes of the built program, $PROGRAM. It runs in an empty folder.
set -eu

echo '{"duration": 5, "slices": 1}' > flight.json
test "$("$PROGRAM" flight.json)" = '[{"from":0,"to":5}]'
