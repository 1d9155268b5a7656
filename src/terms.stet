// One agreement's terms, as they stand once its file has been read.
import ./calendar { Day, Period }
import ./clauses { Clause, ClauseId }
import ./money { Increase, Rate, Rounding }
import ./placement { Scale, Step }

// A position in an agreement's list of grades.
pub type GradeId = Int

// Hundredths of an hour in a week.
pub const max_hours = 168 * 100
pub type Hours = Int where 1 <= it <= max_hours

// What a rate pays for.
pub table Basis | unit: Str {
  hourly        | "an hour"
  monthly       | "a month"
  yearly        | "a year"
}

// The things that can change a worker's pay on one day. A move puts them on the offer's scale.
pub type Event = move | raise | step | promotion

// A value, with the clause that states it.
pub data Stated<T> { value: T, clause: ClauseId }

pub data Terms {
  clauses: List<Clause>,
  term: Stated<Period>,
  basis: Stated<Basis>,
  hours: Stated<List<Hours>>,  // full time comes first
  rules: BaseRules,
}

// All that decides a base rate.
pub data BaseRules { rounding: Stated<Rounding>, order: Stated<List<Event>>, grades: List<Grade> }

pub data Grade {
  name: Text,
  clause: ClauseId,
  printed: Scale,
  raises: List<Raise> = [],  // in the order that they apply
}

// `scale` is the grade's scale after this raise.
pub data Raise { day: Day, clause: ClauseId, scale: Scale }

pub fn BaseRules.grade_names(self) -> List<Text> { @grades.map(grade => grade.name) }

pub fn Grade.top_step(self) -> Step { @printed.size - 1 }

// The scale once all raises up to and including that day's have been applied.
pub fn Grade.scale_on(self, day: Day) -> read Scale {
  if @raises.last_where(raise => raise.day <= day) is some(latest) {
    latest.scale
  } else {
    @printed
  }
}

// Each raise builds on the rounded result of the one before, so add them in order.
pub fn Grade.add_raise(
  edit self,
  day: Day,
  increase: Increase,
  rounding: Rounding,
  clause: ClauseId,
) {
  require every earlier in @raises { earlier.day <= day }

  var scale = List<Rate>()
  for rate in @scale_on(day) {
    raised = Rate.of(money.increased(rate, increase, rounding))
      else fail clause.problem("this takes a rate in {@name} below a cent or above a billion")
    scale.push(raised)
  }

  @raises.push(Raise { day, clause, scale })
}

// As in 37.5.
pub fn show_hours(hours: Hours) -> Text { money.show_cents(hours).without_trailing_zeros() }
