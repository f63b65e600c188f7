#!/bin/sh
# Tests the built program, $PROGRAM, with real child processes. It runs in an empty folder.
set -eu

# Writes the flight of a spacecraft that's at rest in empty space, given its duration and slices.
write_flight() {
  cat > flight.json <<END
{
  "start": {"position": {"x": 1, "y": 0, "z": 0}, "velocity": {"x": 0, "y": 0, "z": 0}},
  "duration": $1,
  "slices": $2,
  "gravity": {"mu": 0, "step": 30},
  "tolerance": {"position": 0, "velocity": 0}
}
END
}

# A calculator for that flight, which ends each slice where it starts.
cat > at_rest <<'END'
#!/bin/sh
exec sed 's/.*"start":\(.*\)}$/{"request":&,"end":\1}/'
END
chmod +x at_rest

# Runs the flight with these options, and checks the exit code.
expect_exit() {
  expected_code=$1
  shift
  code=0
  "$PROGRAM" flight.json "$@" > out 2> err || code=$?
  [ "$code" = "$expected_code" ] || { echo "$*: exit code $code: $(cat err)"; exit 1; }
}

expect_text() {
  grep -qF -- "$2" "$1" || { echo "expected '$2' in $1, but got: $(head -c 2000 "$1")"; exit 1; }
}

write_flight 12 4
expect_exit 1 --calculator false
expect_text out '"outcome": "calculator_failed"'

expect_exit 1 --calculator ./missing --attempts 1
expect_text err 'no such file or folder'

# An answer isn't used if its calculator is then killed.
expect_exit 1 --jobs 1 --attempts 1 --calculator sh -- -c './at_rest; kill -KILL $$'
expect_text err 'it was killed by signal 9'
expect_text out '"settled_until": 0,'

# Nor is it if the calculator leaves a process running, and that process doesn't outlive the run.
expect_exit 1 --jobs 1 --attempts 1 --calculator sh -- -c '
  sleep 60 > /dev/null 2>&1 &
  echo $! > leftover_id
  exec ./at_rest'
expect_text err 'it left a process running'
expect_text out '"settled_until": 0,'
if kill -0 "$(cat leftover_id)" 2> /dev/null; then echo "a leftover outlived the run"; exit 1; fi

# A leftover doesn't hide the calculator's own reason for failing.
expect_exit 1 --jobs 1 --attempts 1 --calculator sh -- -c 'sleep 60 & echo no license >&2; exit 4'
expect_text err 'it exited with code 4: no license'

# A helper that ends by itself just after the calculator isn't a leftover. Python starts one for
# a pool of processes.
cat > pooled.py <<'END'
import json, multiprocessing, sys

if __name__ == "__main__":
    request = json.load(sys.stdin)
    with multiprocessing.get_context("spawn").Pool(1) as pool:
        end = pool.apply(dict, [request["start"]])
    json.dump({"request": request, "end": end}, sys.stdout)
END
expect_exit 0 --attempts 1 --calculator python3 pooled.py

# That holds whichever streams the helper has open, and it gets to finish its work.
for streams in '' '> /dev/null' '2> /dev/null' '> /dev/null 2>&1'; do
  for seconds in 0.01 1; do
    rm -f finished
    expect_exit 0 --jobs 4 --attempts 1 --calculator sh -- -c "
      (sleep $seconds; echo yes >> finished) $streams &
      exec ./at_rest"
    [ "$(grep -c yes finished)" = 4 ] || { echo "a helper was cut short: $streams"; exit 1; }
  done
done

# No calculator answers until all four have started.
mkdir started
expect_exit 0 --jobs 4 --attempts 1 --timeout 30s --calculator sh -- -c '
  touch started/$$
  until [ "$(ls started | wc -l)" -eq 4 ]; do sleep 0.05; done
  exec ./at_rest'

# The first slice is answered. The second's calculator starts a helper, and then stops the run.
# The run is a background job so that its process id can be known.
for ending in TERM=143 XCPU=152 USR1=138 USR2=140; do
  signal=${ending%=*}
  rm -rf answered run_id
  "$PROGRAM" flight.json --jobs 1 --calculator sh -- -c '
    mkdir answered 2> /dev/null && exec ./at_rest
    sleep 60 &
    echo $! > helper_id
    until [ -s run_id ]; do sleep 0.05; done
    kill -s "$0" "$(cat run_id)"
    wait' $signal > out 2> err &
  echo $! > run_id
  code=0
  wait $! || code=$?
  [ "$code" = "${ending#*=}" ] || { echo "exit code $code after SIG$signal"; exit 1; }
  expect_text out '"outcome": "interrupted"'
  expect_text out '"settled_until": 3,'
  if kill -0 "$(cat helper_id)" 2> /dev/null; then echo "a helper outlived the run"; exit 1; fi
done

# A calculator that ignores SIGTERM can't hold the report back.
rm run_id
"$PROGRAM" flight.json --jobs 1 --calculator sh -- -c '
  mkdir answered_again 2> /dev/null && exec ./at_rest
  trap "" TERM
  until [ -s run_id ]; do sleep 0.05; done
  kill -TERM "$(cat run_id)"
  sleep 90' > out 2> err &
echo $! > run_id
code=0
wait $! || code=$?
[ "$code" = 143 ] || { echo "exit code $code after an ignored SIGTERM"; exit 1; }
expect_text out '"settled_until": 3,'

# A calculator that keeps printing is stopped at 256 MiB. This one would end at four times that, so
# that a fault here can't use up the machine's memory.
expect_exit 1 --jobs 1 --attempts 1 --calculator sh -- -c '
  mkdir answered_once 2> /dev/null && exec ./at_rest
  yes | head -c 1073741824'
expect_text err 'its answer is longer than 268435456 bytes (see --max-answer-bytes)'
expect_text out '"outcome": "calculator_failed"'
expect_text out '"settled_until": 3,'

# A report that can't be written isn't a success.
code=0
"$PROGRAM" flight.json --calculator ./at_rest > /dev/full 2> err || code=$?
[ "$code" = 3 ] || { echo "exit code $code on a full disk"; exit 1; }

# Ten years, in thousands of slices.
write_flight 315576000 5000
expect_exit 0 --jobs 32 --calculator ./at_rest
expect_text out '"settled_until": 315576000,'
[ "$(grep -c '"settled": true' out)" = 5000 ]
