#!/bin/sh
# Checks a large agreement: 15 grades of 10 steps, with two sets of hours, over five years. Then
# it follows 10,000 members through it, on full time and on their real hours.
set -eu

shared_clauses() {
  printf '%s\n' 'pay yearly' 'hours 40, 20' 'round half up to 1.00' \
    'order raise, step, promotion' 'steps on anniversary'
  for grade in $(seq 1 15); do
    first=$((30000 + grade * 4000))
    echo "grade G$grade: $(seq -s ' ' "$first" 1300 $((first + 9 * 1300)))"
  done
}

promotions() {
  for grade in $(seq 1 14); do echo "promote G$grade to G$((grade + 1)): $1"; done
}

{
  echo 'term 2024-07-01 to 2027-06-30'
  shared_clauses
  promotions 'at least 4% more'
} > current

{
  echo 'term 2027-07-01 to 2032-06-30'
  shared_clauses
  promotions 'next higher rate, reset anniversary'
  for year in $(seq 2027 2031); do echo "raise 2% on $year-10-01"; done
} > offer

printf '%s\n' 'no pay cuts' 'no losing promotions' > guarantees

code=0
"$PROGRAM" check current offer guarantees > out || code=$?
[ "$code" = 1 ]
grep -q 'kept .* no pay cuts' out
[ "$(grep -c '^Trap .*: Promotion loses money' out)" = 14 ]

# They share a grade and hours, and have every anniversary, which is slowest for overtaking. Everyone
# is on the step that their service earned, so only the last, who's hired on step 10, overtakes.
echo 'hire G1 at step 10 from 2032-06-01' >> offer
awk 'BEGIN {
  print "name,grade,step,hired"
  for (n = 1; n < 10000; n++) {
    year = 2000 + n % 27; month = 1 + int(n / 27) % 12; day = 1 + int(n / 324) % 28
    step = 2028 - year - (month >= 7)
    printf "M%d,G1,%d,%d-%02d-%02d\n", n, (step > 10 ? 10 : step), year, month, day
    if (year > 2023 || (year == 2023 && month * 100 + day > 601)) below_top++
  }

  print "Newest,G1,,2032-06-01"
  print below_top > "below_top"
}' > roster

code=0
timeout 60 "$PROGRAM" roster current offer roster guarantees > out || code=$?
[ "$code" = 1 ]
grep -q '^Followed 10,000 members' out
grep -q 'no pay cuts  *broken for nobody' out
[ "$(grep -c '^  M[0-9]' out)" = "$(cat below_top)" ]
[ "$(grep -c 'Newer hire overtakes  2032-06-01 .* by Newest$' out)" = "$(cat below_top)" ]

# Now they work every figure from 0.01 to 40 hours, and the newest works 25. That's in the 20-hour
# group, but only those on exactly 25 are overtaken.
awk -F, 'NR == 1 { print $0 ",hours"; next }
  { printf "%s,%.2f\n", $0, ($1 == "Newest" || NR > 9000 ? 25 : (1 + NR % 4000) / 100) }' roster > real
sed -n 's/^  \(M[0-9]*\) .*/\1/p' out > overtaken
sed -n 's/,.*,25\.00$//p' real | grep -xFf overtaken | sort > expected
[ -s expected ]

code=0
timeout 60 "$PROGRAM" roster current offer real guarantees > out || code=$?
[ "$code" = 1 ]
grep -q '^Followed 10,000 members' out
sed -n 's/^  \(M[0-9]*\) .*/\1/p' out | sort | cmp - expected
