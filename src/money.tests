fn to_cent(direction: Direction) -> Rounding { Rounding { direction, unit: 1 } }

test "half a cent goes the way that the agreement says" {
  // 2.5% on 20.20 is 20.705, and on 20.60 it's 21.115.
  expect Direction.all.map(way => increased(2020, :percent(25_000), to_cent(way)))
    == [2071, 2070, 2070, 2071]
  expect Direction.all.map(way => increased(2060, :percent(25_000), to_cent(way)))
    == [2112, 2112, 2111, 2112]
}

test "a salary can be rounded to whole dollars" {
  dollars = Rounding { direction: :half_up, unit: 100 }
  expect increased(5_123_400, :percent(30_000), dollars) == 5_277_100
  expect increased(5_123_400, :flat(50), dollars) == 5_123_500
}

test "coarse rounding can turn a small raise into a cut" {
  expect increased(2020, :percent(1000), Rounding { direction: :down, unit: 25 }) == 2000
}

test "the extremes don't overflow" {
  expect increased(max_cents, :percent(1000 * hundred_percent), to_cent(:up)) == 1001 * max_cents
  expect increased(1, :flat(-max_cents), to_cent(:down)) == 1 - max_cents
}

expect show_cents(123_450) == "1,234.50"
expect [25, 0, -5].map(cents => show_difference(cents)) == ["+0.25", "0.00", "-0.05"]
