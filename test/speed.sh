#!/bin/sh
# Checks ordinary five-year offers with 15 grades of 10 steps. Each should take seconds, and the limit
# only leaves room for a slow or busy machine.
set -eu

. "$(dirname "$0")/agreements.sh"

# $1 and $2 are the dates of today's raises and the offer's, and $3 is how far promotions lead.
write_terms() {
  agreement '2023-07-01 to 2027-06-30' "$1" 'at least 4% more' "$3" > current
  agreement '2027-07-01 to 2032-06-30' "$2" 'next higher rate, reset anniversary' "$3" > offer
  echo 'raise 12% on 2027-07-01' >> offer
}

# The counts are those of a search that takes minutes, and looks at every career on every day.
expect_quick() {
  code=0
  timeout 60 "$PROGRAM" check current offer > out || code=$?
  [ "$code" = 1 ] || { echo "$1 careers: expected exit code 1 in time, but got $code"; exit 1; }
  grep -q "^Followed $1 sample careers" out
  grep -q "^Found $2 traps" out
}

past='2024-07-14 2025-07-13 2026-07-12'
yearly='2027-07-11 2028-07-09 2029-07-08 2030-07-07 2031-07-06'

twice="$yearly 2028-01-09 2029-01-07 2030-01-06 2031-01-05 2032-01-04"
october='2027-10-01 2028-10-01 2029-10-01 2030-10-01 2031-10-01'

write_terms '' "$october" 14
expect_quick 3,654,420 68

write_terms "$past" "$twice" 1
expect_quick 1,350,468 56

write_terms "$past" "$yearly" 14
expect_quick 5,884,560 107

# Four different waits for a common step, which bring in many more dates.
write_terms '' "$october" 1
sed -i.old 's/on anniversary/on July 1 after 6 months/' current
echo 'steps on July 1 after 9 months for 20 hours' >> current
sed -i.old 's/on anniversary/on October 1 after 4 months/' offer
echo 'steps on October 1 after 14 months for 20 hours' >> offer
expect_quick 2,610,357 43
