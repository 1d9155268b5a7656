# The large agreement that large.sh and speed.sh both check: 15 grades of 10 steps, with two sets of hours.

# Prints an agreement with the term $1, raises on the dates $2, and promotions by the placement $3.
# They lead up to $4 grades higher.
agreement() {
  printf '%s\n' "term $1" 'pay yearly' 'hours 40, 20' 'round half up to 1.00' \
    'order raise, step, promotion' 'steps on anniversary'
  for grade in $(seq 1 15); do
    first=$((30000 + grade * 4000))
    echo "grade G$grade: $(seq -s ' ' "$first" 1300 $((first + 9 * 1300)))"
    for higher in $(seq $((grade + 1)) $((grade + $4))); do
      [ "$higher" -gt 15 ] || echo "promote G$grade to G$higher: $3"
    done
  done

  for day in $2; do echo "raise 2% on $day"; done
}
