// The history of one worker's base rate under one agreement.
import ./calendar { Day }
import ./clauses { ClauseId }
import ./money { Rate }
import ./placement { Step }
import ./terms { GradeId }

pub type Cause = hired | moved | raised | stepped | held_back | promoted

// Something that a clause did to the worker, and where that left them.
pub data Entry { day: Day, cause: Cause, clause: ClauseId, grade: GradeId, step: Step, rate: Rate }

pub data Career {
  opening_rate: Rate?,   // on the eve of the offer, or none for someone who's hired later
  entries: List<Entry>,  // in the order that they happened
}

// A day is paid at the rate that it ends with.
pub fn Career.entry_on(self, day: Day) -> Entry? { @entries.last_where(entry => entry.day <= day) }

// Returns none before the worker is hired.
pub fn Career.rate_on(self, day: Day) -> Rate? {
  if @entry_on(day) is some(entry) { entry.rate } else { @opening_rate }
}
