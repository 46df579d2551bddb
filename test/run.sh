#!/bin/sh
# Tests the output and exit codes of the built program, $PROGRAM. It runs in an empty folder.
set -eu

# Runs a command, saves what it prints in the files out and err, and checks its exit code.
expect_exit() {
  expected_code=$1
  shift
  code=0
  "$@" > out 2> err || code=$?
  if [ "$code" != "$expected_code" ]; then
    echo "$*: expected exit code $expected_code, but got $code: $(cat err)"
    exit 1
  fi
}

expect_text() {
  grep -qF -- "$2" "$1" || { echo "expected '$2' in $1, but got: $(cat "$1")"; exit 1; }
}

example=$(dirname "$0")/../example

expect_exit 0 "$PROGRAM" "$example" --today 2027-01-08
diff "$example/plan.txt" out

expect_exit 0 "$PROGRAM" "$example" --today 2027-01-08 --driver Akinyi
expect_text out 'Transfer note for Akinyi'

# Without --today, it reads the computer's own clock and time zone.
expect_exit 0 "$PROGRAM" "$example" --forecast
expect_text out 'if nothing is moved'

mkdir mistyped
cp "$example"/*.csv mistyped
echo 'Ahero,Gloves,GL-9,ten,2028-01' >> mistyped/stock.csv
expect_exit 1 "$PROGRAM" mistyped
expect_text err 'stock.csv line 12: units "ten"'

expect_exit 2 "$PROGRAM" missing
expect_text err 'no such file or folder'

expect_exit 0 "$PROGRAM" --help
expect_text out usage
