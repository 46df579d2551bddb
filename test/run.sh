#!/bin/sh
# Tests the output and exit codes of the built program, $PROGRAM. It runs in an empty folder.
set -eu

# Runs a command, saves what it prints in the files out and err, and checks its exit code.
expect_exit() {
  expected_code=$1
  shift
  code=0
  "$@" > out 2> err || code=$?
  if [ "$code" != "$expected_code" ]; then
    echo "$*: expected exit code $expected_code, but got $code: $(cat err)"
    exit 1
  fi
}

expect_text() {
  grep -qF -- "$2" "$1" || { echo "expected '$2' in $1, but got: $(cat "$1")"; exit 1; }
}

example=$(dirname "$0")/../example

expect_exit 0 "$PROGRAM" "$example" --counted 2027-01-08
diff "$example/plan.txt" out

expect_exit 0 "$PROGRAM" "$example" --counted 2027-01-08 --driver Akinyi
expect_text out 'Transfer note for Akinyi'
expect_text out 'Plan: 2027-01-08 to 2027-04-07'
expect_text out 'Load          1    500  Gloves    GL-2611'
expect_text out 'Load          2   1000  Gloves    GL-2403'

expect_exit 0 "$PROGRAM" "$example" --counted 2027-01-08 --budget 20000
expect_text out 'Order: 6000 of a budget of 20000'
expect_text out 'for Ahero, due at the hospital on 2027-01-15'

expect_exit 0 "$PROGRAM" "$example" --counted 2027-01-08 --days 30 --keep 60
expect_text out 'Plan: 2027-01-08 to 2027-02-06, keep 60'
expect_text out 'County Hospital        3  Malaria test  MT-0931  Ahero'

expect_exit 0 "$PROGRAM" "$example" --counted 2027-01-08 --forecast
expect_text out 'if nothing is moved'

expect_exit 2 "$PROGRAM" "$example" --driver Akinyi
expect_text err --counted
diff /dev/null out

mkdir mistyped
cp "$example"/*.csv mistyped
echo 'Ahero,Gloves,GL-9,ten,2028-01' >> mistyped/stock.csv
expect_exit 1 "$PROGRAM" mistyped --counted 2027-01-08
expect_text err 'stock.csv line 12: units "ten"'

expect_exit 2 "$PROGRAM" missing --counted 2027-01-08
expect_text err 'no such file or folder'

expect_exit 0 "$PROGRAM" --help
expect_text out usage
expect_text out 'the same sheets, --counted, --days, --keep and --budget'
