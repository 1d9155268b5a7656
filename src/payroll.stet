// Turns a career's rates into a month's pay. Bonuses are only worked out here, from the finished
// career, so they can't find their way into a base rate.
import time
import ./calendar { Day, Period }
import ./career { Career }
import ./clauses { ClauseId }
import ./money { Rate }
import ./terms { BonusAmount, Hours, Terms }

const weeks_per_year = 52

// What a rate is multiplied by to give a year's pay.
data YearlyShare { numerator: Int, denominator: Int }

fn yearly_share(agreement: Terms, hours: Hours) -> YearlyShare {
  match agreement.basis.value {
    :hourly => YearlyShare { numerator: hours * weeks_per_year, denominator: 100 }
    :monthly => YearlyShare { numerator: hours * 12, denominator: agreement.full_time() }
    :yearly => YearlyShare { numerator: hours, denominator: agreement.full_time() }
  }
}

// A month is a twelfth of a year, shared equally among its days. The sum is rounded once.
pub fn base_pay(agreement: Terms, history: Career, hours: Hours, month: Period) -> Int {
  var rate_days = 0
  for day in month.first..=month.last {
    if history.rate_on(day) is some(rate) { rate_days += rate }
  }

  date = calendar.to_date(month.first)
  share = yearly_share(agreement, hours)
  denominator = share.denominator * 12 * time.days_in_month(date.year, date.month)
  to_cents(agreement, rate_days, share.numerator, denominator)
}

pub data Payment { day: Day, cents: Int, clause: ClauseId }

// A bonus goes to those who are in one of its grades on its day.
pub fn bonuses(agreement: Terms, history: Career, hours: Hours, period: Period) -> List<Payment> {
  agreement.bonuses.filter_map(stated => {
    bonus = stated.value
    entry = try history.entry_on(bonus.day)
    if not period.has(bonus.day) or not bonus.grades.has(entry.grade) { return none }
    cents = bonus_amount(agreement, bonus.amount, entry.rate, hours)
    Payment { day: bonus.day, cents, clause: stated.clause }
  })
}

fn bonus_amount(agreement: Terms, amount: BonusAmount, rate: Rate, hours: Hours) -> Int {
  match amount {
    :flat(cents) => cents
    :prorated(cents) => to_cents(agreement, cents, hours, agreement.full_time())
    :percent(millionths) => {
      share = yearly_share(agreement, hours)
      to_cents(
        agreement,
        rate * share.numerator,
        millionths,
        share.denominator * money.hundred_percent,
      )
    }
  }
}

fn to_cents(agreement: Terms, cents: Int, numerator: Int, denominator: Int) -> Int {
  cents.mul_div(numerator, denominator, agreement.rules.rounding.value.direction.mode)
    else panic("the ranges of rates, hours and percentages keep one payment within an Int")
}
