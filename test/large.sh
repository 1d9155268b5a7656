#!/bin/sh
# Checks a large agreement: 15 grades of 10 steps, with two sets of hours, over five years. Then
# it follows 10,000 members through it, on full time and on their real hours.
set -eu

. "$(dirname "$0")/agreements.sh"

october='2027-10-01 2028-10-01 2029-10-01 2030-10-01 2031-10-01'
agreement '2024-07-01 to 2027-06-30' '' 'at least 4% more' 1 > current
agreement '2027-07-01 to 2032-06-30' "$october" 'next higher rate, reset anniversary' 1 > offer
printf '%s\n' 'no pay cuts' 'no losing promotions' > guarantees

code=0
"$PROGRAM" check current offer guarantees > out || code=$?
[ "$code" = 1 ]
grep -q 'kept .* no pay cuts' out
[ "$(grep -c '^Trap .*: Promotion loses money' out)" = 14 ]

# They share a grade and hours, and have every anniversary, which is slowest for overtaking. Everyone
# is on the step that their service earned, so only the last, who's hired on step 10, overtakes.
echo 'hire G1 at step 10 from 2032-06-01' >> offer
awk 'BEGIN {
  print "name,grade,step,hired"
  for (n = 1; n < 10000; n++) {
    year = 2000 + n % 27; month = 1 + int(n / 27) % 12; day = 1 + int(n / 324) % 28
    step = 2028 - year - (month >= 7)
    printf "M%d,G1,%d,%d-%02d-%02d\n", n, (step > 10 ? 10 : step), year, month, day
    if (year > 2023 || (year == 2023 && month * 100 + day > 601)) below_top++
  }

  print "Newest,G1,,2032-06-01"
  print below_top > "below_top"
}' > roster

code=0
timeout 60 "$PROGRAM" roster current offer roster guarantees > out || code=$?
[ "$code" = 1 ]
grep -q '^Followed 10,000 members' out
grep -q 'no pay cuts  *broken for nobody' out
[ "$(grep -c '^  M[0-9]' out)" = "$(cat below_top)" ]
[ "$(grep -c 'Newer hire overtakes  2032-06-01 .* by Newest$' out)" = "$(cat below_top)" ]

# Now they work every figure from 0.01 to 40 hours, and the newest works 25. That's in the 20-hour
# group, but only those on exactly 25 are overtaken.
awk -F, 'NR == 1 { print $0 ",hours"; next }
  { printf "%s,%.2f\n", $0, ($1 == "Newest" || NR > 9000 ? 25 : (1 + NR % 4000) / 100) }' roster > real
sed -n 's/^  \(M[0-9]*\) .*/\1/p' out > overtaken
sed -n 's/,.*,25\.00$//p' real | grep -xFf overtaken | sort > expected
[ -s expected ]

code=0
timeout 60 "$PROGRAM" roster current offer real guarantees > out || code=$?
[ "$code" = 1 ]
grep -q '^Followed 10,000 members' out
sed -n 's/^  \(M[0-9]*\) .*/\1/p' out | sort | cmp - expected
