#!/bin/sh
# Tests the output and exit codes of the built program, $PROGRAM. It runs in an empty folder.
set -eu

# Runs a command, saves what it prints in the files out and err, and checks its exit code.
expect_exit() {
  expected_code=$1
  shift
  code=0
  "$@" > out 2> err || code=$?
  if [ "$code" != "$expected_code" ]; then
    echo "$*: expected exit code $expected_code, but got $code: $(cat err)"
    exit 1
  fi
}

expect_text() {
  grep -qF -- "$2" "$1" || { echo "expected '$2' in $1, but got: $(cat "$1")"; exit 1; }
}

corn() {
  "$PROGRAM" "$1" --standard 15 --shrink 1.4 --handling 0.5 --pounds-per-bushel 56 \
    --order dockage,moisture,handling
}

printf 'load,loaded,empty,moisture,dockage\n101,80000,26000,18.5,2\n' > loads.csv
expect_exit 0 corn loads.csv
expect_text out '894.20 bu'

# A ticket that wasn't written mustn't look like a success.
if [ -w /dev/full ]; then
  to_full_disk() { corn loads.csv > /dev/full; }
  expect_exit 3 to_full_disk
  expect_text err 'the ticket is incomplete'
fi

echo '102,24180,61240,13.9,0.8' >> loads.csv
expect_exit 1 corn - < loads.csv
expect_text out '894.20 bu'
expect_text out REFUSED
expect_text err 'Load 102 (line 3)'

expect_exit 2 corn missing
expect_text err 'no such file or folder'

expect_exit 0 "$PROGRAM" --help
expect_text out usage
