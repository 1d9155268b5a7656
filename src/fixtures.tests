// Helpers that several modules' tests share.
import time
import ./calendar { Day, Period }

pub fn on(date: Text) -> Day {
  (time.Date.read(date) else panic("tests use real dates")).day_number()
}

pub fn between(first: Text, last: Text) -> Period { Period { first: on(first), last: on(last) } }

// Terms with no traps in them, for tests to add to.
pub const fair_offer = """
  [term] term 2027-07-01 to 2029-06-30
  [pay] pay hourly
  [hours] hours 40, 20
  [round] round half up to 0.01
  [order] order raise, step, promotion
  [steps] steps on anniversary
  [clerk] grade Clerk: 20.00 21.00 22.00
  [lead] grade Lead: 21.50 22.50 23.50

  """

// The same terms, for the two years before.
pub const current_terms: Text = fair_offer.replace("2027-07-01 to 2029", "2025-07-01 to 2027")
