#!/bin/sh
# Tests the output and exit codes of the built program, $PROGRAM. It runs in an empty folder.
set -eu

# Runs a command, saves what it prints in the files out and err, and checks its exit code.
expect_exit() {
  expected_code=$1
  shift
  code=0
  "$@" > out 2> err || code=$?
  if [ "$code" != "$expected_code" ]; then
    echo "$*: expected exit code $expected_code, but got $code: $(cat err)"
    exit 1
  fi
}

expect_text() {
  grep -qF -- "$2" "$1" || { echo "expected '$2' in $1, but got: $(cat "$1")"; exit 1; }
}

cat > leap.json <<'END'
{
  "account": "leap", "meter_digits": 4, "max_daily_units": 20,
  "rates": [{ "from": "2024-01-01", "unit_price": 0.1, "tiers": [{ "above": 400, "unit_price": 0.5 }] }],
  "readings": [
    { "date": "2024-01-01", "kind": "actual", "value": 9900 },
    { "date": "2024-02-01", "kind": "estimate", "value": 9950 },
    { "date": "2024-03-01", "kind": "actual", "value": 500 }
  ]
}
END
expect_exit 0 "$PROGRAM" leap.json
expect_text out '2024-02-01  2024-02-29'
expect_text out 'Credit to the customer: 60.00'

sed 's/"value": 500/"value": 9899/' leap.json > backwards.json
expect_exit 1 "$PROGRAM" < backwards.json
expect_text out 'the reading of 9899 on 2024-03-01 is lower than a rollover can explain'

sed 's/2024-02-01/2024-02-30/' leap.json > bad-date.json
expect_exit 2 "$PROGRAM" bad-date.json
expect_text err "isn't a calendar date"

expect_exit 2 "$PROGRAM" missing
expect_text err 'no such file or folder'

expect_exit 0 "$PROGRAM" --help
expect_text out usage
