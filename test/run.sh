#!/bin/sh
# Tests the output and exit codes of the built program, $PROGRAM. It runs in an empty folder.
set -eu

# Runs a command, saves what it prints in the files out and err, and checks its exit code.
expect_exit() {
  expected_code=$1
  shift
  code=0
  "$@" > out 2> err || code=$?
  if [ "$code" != "$expected_code" ]; then
    echo "$*: expected exit code $expected_code, but got $code: $(cat err)"
    exit 1
  fi
}

expect_text() {
  grep -qF -- "$2" "$1" || { echo "expected '$2' in $1, but got: $(cat "$1")"; exit 1; }
}

examples=$(dirname "$0")/../examples

expect_exit 0 "$PROGRAM" follow "$examples/current.txt" "$examples/offer.txt" \
  --grade Clerk --step 4 --hired 2024-03-01 --promoted 2028-02-01 --to Technician
expect_text out 'promoted to Technician step 1 [15.2]'

expect_exit 1 "$PROGRAM" check "$examples/current.txt" "$examples/offer.txt" "$examples/guarantees.txt"
expect_text out '2027-10-01 Both: raise [13.1]'
expect_text out 'BROKEN  [Letter 1] no pay cuts'
expect_text out 'kept    [Letter 3] minimum rate'
expect_text out 'On 2027-10-01 they get 19.31 an hour, but were guaranteed a base rate of 19.49.'

# README.md shows every line of this summary.
expect_exit 1 "$PROGRAM" check "$examples/current.txt" "$examples/offer.txt" "$examples/guarantees.txt" --summary
while IFS= read -r line; do expect_text "$examples/../README.md" "$line"; done < out

expect_exit 1 "$PROGRAM" roster "$examples/current.txt" "$examples/offer.txt" "$examples/roster.csv" \
  "$examples/guarantees.txt"
expect_text out 'Okafor, Ada  Pay cut'
expect_text out 'by Dee Moss'
expect_exit 0 "$PROGRAM" roster "$examples/current.txt" "$examples/offer.txt" "$examples/roster.csv" \
  --member 'Dee Moss'
expect_text out 'hired on Technician step 3 [14.2]'

# The longest offer that's allowed, and an open-ended one.
sed 's/2030-06-30/2047-06-30/' "$examples/offer.txt" > longest
expect_exit 1 "$PROGRAM" check "$examples/current.txt" longest "$examples/guarantees.txt"
expect_text out 'sample careers from 2027-07-01 to 2047-06-30'
sed 's/2030-06-30/9999-12-31/' "$examples/offer.txt" > endless
expect_exit 2 "$PROGRAM" check "$examples/current.txt" endless
expect_text err 'endless:2: an offer can last 20 years at most'

expect_exit 2 "$PROGRAM" follow missing missing --grade Clerk --hired 2024-03-01
expect_text err 'no such file or folder'

expect_exit 0 "$PROGRAM" --help
expect_text out usage
