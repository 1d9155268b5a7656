// Amounts of money, which are always whole cents, and how an agreement raises and rounds them.

// A billion in cents. Up to this, a rate times its hours and days fits in an Int.
pub const max_cents = 100_000_000_000

// Base pay for an hour, a month or a year, whichever the agreement quotes.
pub type Rate = Int where 1 <= it <= max_cents
pub type SignedCents = Int where -max_cents <= it <= max_cents

// Percentages are counted in millionths, so 2.5% is 25,000.
pub const hundred_percent = 1_000_000
pub type Millionths = Int where -hundred_percent <= it <= 1000 * hundred_percent

pub table Direction | phrase: Str | mode: Round {
  half_up           | "half up"   | :half_up
  half_even         | "half even" | :half_even
  down              | "down"      | :floor
  up                | "up"        | :ceiling
}

// Rates are rounded to a multiple of `unit` cents.
pub data Rounding { direction: Direction, unit: Rate }

pub type Increase = percent(Millionths) | flat(SignedCents)

// Whether `rounded` is the whole number that `direction` makes of `numerator / denominator`.
pub spec fn is_rounded(
  rounded: Int,
  numerator: Int,
  denominator: Int,
  direction: Direction,
) -> Bool {
  excess = rounded * denominator - numerator
  match direction {
    :down => -denominator < excess <= 0
    :up => 0 <= excess < denominator
    :half_up => -denominator < 2 * excess <= denominator
    :half_even => -denominator < 2 * excess < denominator
      or ((2 * excess == denominator or 2 * excess == -denominator) and rounded % 2 == 0)
  }
}

// The increased rate before any rounding, in millionths of a cent.
pub spec fn exactly_increased(rate: Int, increase: Increase) -> Int {
  match increase {
    :percent(share) => rate * hundred_percent + rate * share
    :flat(cents) => (rate + cents) * hundred_percent
  }
}

// The result may be too low or too high to be a Rate.
pub fn increased(rate: Rate, increase: Increase, rounding: Rounding) -> Int {
  claim result % rounding.unit == 0
  claim if exactly_increased(rate, increase) >= 0 {
    is_rounded(
      result / rounding.unit,
      exactly_increased(rate, increase),
      rounding.unit * hundred_percent,
      rounding.direction,
    )
  }

  // Rounding to the cent never turns a raise into a cut.
  claim if rounding.unit == 1 and exactly_increased(rate, increase) >= rate * hundred_percent {
    result >= rate
  }

  (cents, share) = match increase {
    :percent(extra) => (Int(rate), hundred_percent + extra)
    :flat(extra) => (rate + extra, hundred_percent)
  }

  units = cents.mul_div(share, rounding.unit * hundred_percent, rounding.direction.mode)
    else panic("the ranges of a rate and a percentage keep this small")
  units * rounding.unit
}

// The lowest rate that keeps a promised increase. The offer's own rounding has no say in this,
// since coarse rounding could otherwise wipe out the promise.
pub fn promised_rate(rate: Rate, increase: Increase) -> Int {
  // Less than a cent of the promise is ever forgiven.
  claim if exactly_increased(rate, increase) >= 0 {
    0 <= exactly_increased(rate, increase) - result * hundred_percent < hundred_percent
  }

  increased(rate, increase, Rounding { direction: :down, unit: 1 })
}

// As in 1,234.50.
pub fn show_cents(cents: i128) -> Text {
  if cents < 0 { return "-{show_cents(-cents)}" }
  "{cents / 100}.{Int(cents % 100).zero_pad(2)}".with_commas()
}

// As in +0.25 or -3.00.
pub fn show_difference(cents: i128) -> Text {
  if cents > 0 { "+{show_cents(cents)}" } else { show_cents(cents) }
}
