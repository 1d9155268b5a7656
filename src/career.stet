// The history of one worker's base rate under one agreement.
import ./calendar { Day }
import ./clauses { ClauseId }
import ./money { Rate }
import ./placement { Step }
import ./terms { GradeId }

// One of today's workers has `moved` if a `move` line placed them, even in their own grade, and has
// `stayed` if not.
pub type Cause = hired | moved | stayed | raised | stepped | held_back | promoted

// Something that a clause did to the worker, and where that left them.
pub data Entry { day: Day, cause: Cause, clause: ClauseId, grade: GradeId, step: Step, rate: Rate }

pub data Career {
  opening_rate: Rate?,   // on the eve of the offer, or none for someone who's hired later
  entries: List<Entry>,  // in the order that they happened
}

// A day is paid at the rate that it ends with.
pub fn Career.entry_on(self, day: Day) -> Entry? { @entries.last_where(entry => entry.day <= day) }

// The rate after the last thing that happened on or before this day.
pub spec fn Career.closing_rate(self, day: Int) -> Rate? {
  latest = @entries.find_last_where(entry => entry.day <= day) else return @opening_rate
  @entries[latest].rate
}

// Returns none before the worker is hired.
pub fn Career.rate_on(self, day: Day) -> Rate? {
  claim result == @closing_rate(day)

  if @entry_on(day) is some(entry) { entry.rate } else { @opening_rate }
}

// How far the rate falls on this day, if it does.
pub fn Career.cut_on(self, day: Day) -> Int? {
  fall = (try @rate_on(day - 1)) - (try @rate_on(day))
  if fall > 0 { fall } else { none }
}

// Like `entry_on`, for a day of the offer on which the worker is known to be employed.
pub fn Career.position_on(self, day: Day) -> Entry {
  @entry_on(day) else panic("the worker is employed on this day")
}

pub fn Career.entries_on(self, day: Day) -> [Entry] {
  @entries_through(day)[@entries_through(day - 1).size..]
}

pub fn Career.entries_through(self, day: Day) -> [Entry] {
  @entries[..@entries.partition_point(entry => entry.day <= day)]
}

// The last day before anything more happens, or `limit` if that's sooner.
pub fn Career.steady_until(self, day: Day, limit: Day) -> Day {
  claim result <= limit and (limit < day or day <= result)
  claim every entry in @entries { entry.day <= day or entry.day > result }

  var last = limit
  for entry in @entries {
    if day < entry.day <= last { last = entry.day - 1 }
  }

  last
}
