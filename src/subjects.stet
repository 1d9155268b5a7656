// The part of a career that's searched for traps, for a sample worker or a roster's member.
import ./bargain { Bargain }
import ./calendar { Day, Period }
import ./career { Entry }
import ./terms { GradeId, Hours }
import ./workers { Outlook }

// Everyone who spends time in one of the offer's grades, with the same hours.
pub data Cohort { grade: GradeId, hours: Hours }

// A worker's time in the grade that they hold on `last_day`, up to that day.
pub data Subject {
  outlook: Frozen<Outlook>,  // shared with their findings
  last_day: Day,
  if_not_promoted: Frozen<Outlook>?,  // for a promoted worker, what staying put would bring
  is_stand_in: Bool,                  // only tried because a hiring rule left a step empty
}

// Their time in the grade in which they end the offer.
pub fn Subject.new(
  deal: Bargain,
  take outlook: Outlook,
  take if_not_promoted: Frozen<Outlook>? = none,
  is_stand_in: Bool = false,
) -> Subject {
  // No promotion during the offer comes too late to be held to a guarantee.
  claim result.last_day == deal.offer.term.value.last

  Subject {
    outlook: Frozen.of(outlook),
    last_day: deal.period().last,
    if_not_promoted,
    is_stand_in,
  }
}

// The hire, move, stay or promotion that brings them into the grade.
pub fn Subject.arrival(self) -> Entry {
  entries = @outlook.offer.entries
  promotion = entries.first_where(entry => entry.cause is :promoted) else return entries[0]
  if promotion.day <= @last_day { promotion } else { entries[0] }
}

pub fn Subject.cohort(self) -> Cohort {
  Cohort { grade: @arrival().grade, hours: @outlook.worker.hours }
}

// The days on which their traps can start.
pub fn Subject.time_in_grade(self) -> Period { Period { first: @arrival().day, last: @last_day } }

// A trap can last into the time after they leave the grade.
pub fn Subject.time_since_arrival(self, deal: Bargain) -> Period {
  Period { first: @arrival().day, last: deal.period().last }
}
