#!/bin/sh
# Checks a large agreement: 15 grades of 10 steps, with two sets of hours, over five years.
set -eu

shared_clauses() {
  printf '%s\n' 'pay yearly' 'hours 40, 20' 'round half up to 1.00' \
    'order raise, step, promotion' 'steps on anniversary'
  for grade in $(seq 1 15); do
    first=$((30000 + grade * 4000))
    echo "grade G$grade: $(seq -s ' ' "$first" 1300 $((first + 9 * 1300)))"
  done
}

promotions() {
  for grade in $(seq 1 14); do echo "promote G$grade to G$((grade + 1)): $1"; done
}

{
  echo 'term 2024-07-01 to 2027-06-30'
  shared_clauses
  promotions 'at least 4% more'
} > current

{
  echo 'term 2027-07-01 to 2032-06-30'
  shared_clauses
  promotions 'next higher rate, reset anniversary'
  for year in $(seq 2027 2031); do echo "raise 2% on $year-10-01"; done
} > offer

printf '%s\n' 'no pay cuts' 'no losing promotions' > guarantees

code=0
"$PROGRAM" check current offer guarantees > out || code=$?
[ "$code" = 1 ]
grep -q 'kept .* no pay cuts' out
[ "$(grep -c '^Trap .*: Promotion loses money' out)" = 14 ]
