// Helpers that several modules' tests share.
import time
import ./calendar { Day, Period }

pub fn on(date: Text) -> Day {
  (time.Date.read(date) else panic("tests use real dates")).day_number()
}

pub fn between(first: Text, last: Text) -> Period { Period { first: on(first), last: on(last) } }
