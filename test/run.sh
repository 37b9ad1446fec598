#!/bin/sh
# Tests the exit codes of the built program, $PROGRAM. It runs in an empty folder.
set -eu

# Runs the program, and checks its exit code and a part of what it prints.
expect() {
  expected_code=$1
  expected_text=$2
  shift 2
  code=0
  "$PROGRAM" "$@" > printed 2>&1 || code=$?
  if [ "$code" != "$expected_code" ] || ! grep -qF -- "$expected_text" printed; then
    echo "$*: expected code $expected_code and '$expected_text', but got $code: $(cat printed)"
    exit 1
  fi
}

echo '{"shirts": [], "inks": []}' > job.json
expect 0 usage --help
expect 0 'under later solid ones (0 to 8) (0 by default)' --help
expect 2 'no such file or folder' job.json missing.png --screens 2 --out out
expect 2 'there are no shirts' job.json job.json --screens 2 --out out
