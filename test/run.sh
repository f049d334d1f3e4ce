#!/bin/sh
# Tests the output and exit codes of the built program, $PROGRAM. It runs in an empty folder.
set -eu

# Runs a command, saves what it prints in the files out and err, and checks its exit code.
expect_exit() {
  expected_code=$1
  shift
  code=0
  "$@" > out 2> err || code=$?
  if [ "$code" != "$expected_code" ]; then
    echo "$*: expected exit code $expected_code, but got $code: $(cat err)"
    exit 1
  fi
}

expect_text() {
  grep -qF -- "$2" "$1" || { echo "expected '$2' in $1, but got: $(cat "$1")"; exit 1; }
}

cat > rules.json <<'END'
{"time_zone": "UTC", "week_starts": "monday", "daily": [{"after_hours": 8, "multiplier": 1.5}]}
END
printf 'person,rate\nAnn,20\n' > rates.csv
printf 'person,department,start,end\nAnn,Shop,2027-01-04 08:00,2027-01-04 18:00\n' > shifts.csv
set -- --rules rules.json --rates rates.csv --from 2027-01-04 --to 2027-01-10

expect_exit 0 "$PROGRAM" shifts.csv "$@"
expect_text out 'Ann       8:00      2:00     0:00      10:00     220.00'

echo 'Ann,Bar,2027-01-04 17:00,2027-01-04 19:00' >> shifts.csv
expect_exit 1 "$PROGRAM" shifts.csv "$@"
expect_text out 'Ann       0:00      0:00     0:00       0:00       0.00  INCOMPLETE'

expect_exit 2 "$PROGRAM" missing.csv "$@"
expect_text err 'missing.csv: no such file or folder'

expect_exit 0 "$PROGRAM" --help
expect_text out usage
