// Days are plain numbers, so that the day before or after is just one less or one more.
import time { Date }

// Counted from January 1, 1970.
pub type Day = Int

// The calendar runs from the year 0 to 9999.
pub const all_months = 10_000 * 12

// Both ends are included.
pub data Period { first: Day, last: Day }

// A date that comes round every year. In a common year, February 29 falls on the 28th.
pub data YearlyDate { month: time.Month, day: time.Day }

pub fn to_date(day: Day) -> Date { Date.from_day_number(day) }

pub fn days_in_month_of(day: Day) -> Int {
  date = to_date(day)
  time.days_in_month(date.year, date.month)
}

pub fn Period.has(self, day: Day) -> Bool { @first <= day <= @last }

pub fn Period.overlaps(self, other: Period) -> Bool {
  max(@first, other.first) <= min(@last, other.last)
}

pub fn Period.length(self) -> Int { @last - @first + 1 }

pub Period is Shown {
  fn text(self) -> Text { "{to_date(@first)} to {to_date(@last)}" }
}

// Splits the period at the start of each calendar month.
pub fn Period.months(self) -> List<Period> {
  to_date(@first).year_month().through(to_date(@last).year_month()).map(month => Period {
    first: max(@first, month.first_day().day_number()),
    last: min(@last, month.last_day().day_number()),
  })
}

// Splits the period after every twelve of its months, of which the first may be a part month.
pub fn Period.years(self) -> List<Period> {
  @months().chunks(12).map(year => Period { first: year[0].first, last: year[year.size - 1].last })
}

pub fn anniversary_of(day: Day) -> YearlyDate {
  date = to_date(day)
  YearlyDate { month: date.month, day: date.day }
}

// Returns none outside the calendar's years.
pub fn YearlyDate.in_year(self, year: Int) -> Day? {
  (try Date.of(year, @month, 1)).with_day(@day).day_number()
}

pub fn YearlyDate.in_leap_year(self) -> Day { @in_year(2000) else panic("the calendar has 2000") }

// A day that the month lacks falls on its last.
pub fn YearlyDate.plus_months(self, months: Int) -> YearlyDate {
  month = (@month - 1 + months).floor_mod(12) + 1
  anniversary_of(YearlyDate { month, day: @day }.in_leap_year())
}

pub fn YearlyDate.next_after(self, day: Day) -> Day? {
  year = to_date(day).year
  this_year = try @in_year(year)
  if this_year > day { this_year } else { @in_year(year + 1) }
}

pub fn months_after(day: Day, months: Int) -> Day? {
  if months == 0 { return day }  // Most steps have no wait, and this is much quicker.
  (try to_date(day).plus_months(months)).day_number()
}

pub fn month_start_on_or_after(day: Day) -> Day {
  date = to_date(day)
  if date.day == 1 { day } else { date.year_month().last_day().day_number() + 1 }
}

pub fn sorted_once_each(take days: List<Day>) -> List<Day> {
  days.sort()
  days.dedup()
  days
}
