// Turns a career's rates into a month's pay. Bonuses are only worked out here, from the finished
// career, so they can't find their way into a base rate.
import ./calendar { Day, Period }
import ./career { Career }
import ./clauses { ClauseId }
import ./money { Rate, is_rounded }
import ./terms { Bonus, BonusAmount, Hours, Stated, Terms }

const weeks_per_year = 52

// What a rate is multiplied by to give a year's pay.
data YearlyShare { numerator: Int, denominator: Int }

fn yearly_share(agreement: Terms, hours: Hours) -> YearlyShare {
  match agreement.basis.value {
    :hourly => YearlyShare { numerator: hours * weeks_per_year, denominator: 100 }
    :monthly => YearlyShare { numerator: hours * 12, denominator: agreement.full_time() }
    :yearly => YearlyShare { numerator: hours, denominator: agreement.full_time() }
  }
}

// The rates of the days before `end`, added up. A day before the worker is hired counts as 0.
pub spec fn sum_of_rates(history: Career, first: Int, end: Int) -> Int {
  range_list(first, end).sum(day => history.closing_rate(day) else 0)
}

// Whether `cents` is the rounded pay for a month of `days` days, whose rates add up to `sum`.
pub spec fn is_pay_for(cents: Int, agreement: Terms, hours: Hours, sum: Int, days: Int) -> Bool {
  full_time = agreement.rules.hours.value[0]
  direction = agreement.rules.rounding.value.direction
  match agreement.basis.value {
    :hourly => is_rounded(cents, sum * hours * 52, days * 100 * 12, direction)
    :monthly => is_rounded(cents, sum * hours, days * full_time, direction)
    :yearly => is_rounded(cents, sum * hours, days * full_time * 12, direction)
  }
}

// A month is a twelfth of a year, shared equally among its days. The sum is rounded once.
pub fn base_pay(agreement: Terms, history: Career, hours: Hours, month: Period) -> Int {
  spec sum = sum_of_rates(history, month.first, month.last + 1)
  claim is_pay_for(result, agreement, hours, sum, calendar.days_in_month_of(month.first))

  var rate_days = 0
  for day in month.first..month.last + 1 {
    invariant rate_days == sum_of_rates(history, month.first, day)

    if history.rate_on(day) is some(rate) { rate_days += rate }
  }

  share = yearly_share(agreement, hours)
  denominator = share.denominator * 12 * calendar.days_in_month_of(month.first)
  to_cents(agreement, rate_days, share.numerator, denominator)
}

pub fn total_base_pay(agreement: Terms, history: Career, hours: Hours, period: Period) -> i128 {
  period.months().sum(month => i128(base_pay(agreement, history, hours, month)))
}

// Nobody gains or loses by the length of a month: a steady full-time monthly salary is paid
// exactly.
pub proof fn steady_salary_is_paid_exactly(
  agreement: Terms,
  history: Career,
  month: Period,
  rate: Rate,
) {
  require agreement.basis.value is :monthly
  require month.last - month.first + 1 == calendar.days_in_month_of(month.first)
  require every day in month.first..=month.last { history.closing_rate(day) == rate }

  claim if base_pay(agreement, history, agreement.full_time(), month) returns pay { pay == rate }
}

// No bonus is part of a month's base pay.
pub proof fn bonuses_change_no_base_pay(
  agreement: Terms,
  others: List<Stated<Bonus>>,
  history: Career,
  hours: Hours,
  month: Period,
) {
  claim base_pay(Terms { ..agreement, bonuses: others }, history, hours, month)
    == base_pay(agreement, history, hours, month)
}

pub data Payment { day: Day, cents: Int, clause: ClauseId }

// A bonus goes to those who are in one of its grades on its day.
pub fn bonuses(agreement: Terms, history: Career, hours: Hours, period: Period) -> List<Payment> {
  agreement.bonuses.filter_map(stated => {
    bonus = stated.value
    entry = try history.entry_on(bonus.day)
    if not period.has(bonus.day) or not bonus.scope.has(entry.grade) { return none }
    cents = bonus_amount(agreement, bonus.amount, entry.rate, hours)
    Payment { day: bonus.day, cents, clause: stated.clause }
  })
}

pub fn total_bonuses(agreement: Terms, history: Career, hours: Hours, period: Period) -> i128 {
  bonuses(agreement, history, hours, period).sum(bonus => i128(bonus.cents))
}

// A flat bonus is paid in full. The others are exact for these hours, and rounded once.
spec fn is_bonus_for(
  cents: Int,
  agreement: Terms,
  amount: BonusAmount,
  rate: Rate,
  hours: Hours,
) -> Bool {
  full_time = agreement.rules.hours.value[0]
  direction = agreement.rules.rounding.value.direction
  match amount {
    :flat(whole) => cents == whole
    :prorated(whole) => whole < 0 or is_rounded(cents, whole * hours, full_time, direction)
    :percent(share) => share < 0 or match agreement.basis.value {
      :hourly => is_rounded(cents, rate * hours * 52 * share, 100 * 1_000_000, direction)
      :monthly => is_rounded(cents, rate * hours * 12 * share, full_time * 1_000_000, direction)
      :yearly => is_rounded(cents, rate * hours * share, full_time * 1_000_000, direction)
    }
  }
}

fn bonus_amount(agreement: Terms, amount: BonusAmount, rate: Rate, hours: Hours) -> Int {
  claim is_bonus_for(result, agreement, amount, rate, hours)

  match amount {
    :flat(cents) => cents
    :prorated(cents) => to_cents(agreement, cents, hours, agreement.full_time())
    :percent(millionths) => {
      share = yearly_share(agreement, hours)
      to_cents(
        agreement,
        rate * share.numerator,
        millionths,
        share.denominator * money.hundred_percent,
      )
    }
  }
}

fn to_cents(agreement: Terms, cents: Int, numerator: Int, denominator: Int) -> Int {
  cents.mul_div(numerator, denominator, agreement.rules.rounding.value.direction.mode)
    else panic("the ranges of rates, hours and percentages keep one payment within an Int")
}
