// Helpers that several modules' tests share.
import time
import ./calendar { Day, Period }

pub fn on(date: Text) -> Day {
  (time.Date.read(date) else panic("tests use real dates")).day_number()
}

pub fn between(first: Text, last: Text) -> Period { Period { first: on(first), last: on(last) } }

// The five lines that every agreement here starts with, and then `lines` from the sixth on.
pub fn agreement(term: Str, lines: Str, hours: Str = "40, 20", pay: Str = "hourly") -> Text {
  """
    term {term}
    pay {pay}
    hours {hours}
    round half up to 0.01
    order raise, step, promotion
    {lines}
    """
}

pub fn today_with(lines: Str, hours: Str = "40, 20", pay: Str = "hourly") -> Text {
  agreement("2024-07-01 to 2027-06-30", lines, hours, pay)
}

pub fn offer_until(last: Str, lines: Str, hours: Str = "40, 20", pay: Str = "hourly") -> Text {
  agreement("2027-07-01 to {last}", lines, hours, pay)
}

const fair_lines = """
  [steps] steps on anniversary
  [clerk] grade Clerk: 20.00 21.00 22.00
  [lead] grade Lead: 21.50 22.50 23.50

  """

// Terms with no traps in them, for tests to add to.
pub const fair_offer: Text = offer_until("2029-06-30", fair_lines)

// The same terms, for the two years before.
pub const current_terms: Text = agreement("2025-07-01 to 2027-06-30", fair_lines)

pub const roster_header = "name,grade,step,hired,hours,promoted,to,reset\n"
