#!/bin/sh
# Tests the output and exit codes of the built program, $PROGRAM. It runs in an empty folder.
set -eu

# Runs a command, saves what it prints in the files out and err, and checks its exit code.
expect_exit() {
  expected_code=$1
  shift
  code=0
  "$@" > out 2> err || code=$?
  if [ "$code" != "$expected_code" ]; then
    echo "$*: expected exit code $expected_code, but got $code: $(cat err)"
    exit 1
  fi
}

expect_text() {
  grep -qF -- "$2" "$1" || { echo "expected '$2' in $1, but got: $(cat "$1")"; exit 1; }
}

cat > mission.json <<'END'
{
  "degrees_per_second": 2,
  "cones": [{"name": "Sun", "axis": {"ra": 90, "dec": 0}, "half_angle": 30}],
  "safe": {"ra": 0, "dec": 90},
  "start": {"ra": 40, "dec": 0},
  "targets": [{"name": "East", "direction": {"ra": 140, "dec": 0}}]
}
END
expect_exit 0 "$PROGRAM" mission.json
expect_text out 'Old turn:  180.00 deg in 90.00 s, through the safe direction'

sed s/140/100/ mission.json > inside.json
expect_exit 1 "$PROGRAM" inside.json
expect_text err 'East is inside the Sun cone'

expect_exit 2 "$PROGRAM" missing
expect_text err 'no such file or folder'

expect_exit 3 sh -c '"$PROGRAM" mission.json > /dev/full'
expect_text err 'the output is incomplete'

expect_exit 0 "$PROGRAM" --help
expect_text out usage
