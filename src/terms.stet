// One agreement's terms, as they stand once its file has been read.
import ./calendar { Day, Period }
import ./clauses { Clause, ClauseId }
import ./money { Increase, Millionths, Rate, Rounding }
import ./placement { Placement, Scale, Step }
import ./steps { Schedule }

// A position in an agreement's list of grades.
pub type GradeId = Int

// The grades that a raise, a bonus or a guarantee is for. One that names no grade would cover any
// that were added, as when a move is undone.
pub type Scope = every_grade | only(List<GradeId>)

pub fn Scope.has(self, grade: GradeId) -> Bool {
  :only(named) = self else return true
  named.has(grade)
}

// Hundredths of an hour in a week.
pub const max_hours = 168 * 100
pub type Hours = Int where 1 <= it <= max_hours

// Full time comes first.
pub type HoursList = List<Hours> where it.size > 0

// What a rate pays for.
pub table Basis | unit: Str {
  hourly        | "an hour"
  monthly       | "a month"
  yearly        | "a year"
}

// The things that can change a worker's pay on one day. Today's workers come onto the offer's scale
// at the move's turn, whether they move or stay.
pub type Event = move | raise | step | promotion

// Each event, once, in the order that they happen on one day.
pub type Order = List<Event>
  where it.size == 4 and it.has(:move) and it.has(:raise) and it.has(:step) and it.has(:promotion)

// A value, with the clause that states it.
pub data Stated<T> { value: T, clause: ClauseId }

pub data Terms {
  clauses: List<Clause>,
  term: Stated<Period>,
  basis: Stated<Basis>,
  rules: BaseRules,
  bonuses: List<Stated<Bonus>>,
}

pub data Bonus { amount: BonusAmount, day: Day, scope: Scope }

pub type BonusAmount =
  | flat(Int)
  | prorated(Int)        // by hours
  | percent(Millionths)  // of a year's base pay

// All that decides a base rate. Careers are worked out from this alone, so keep bonuses out of it.
pub data BaseRules {
  hours: Stated<HoursList>,
  rounding: Stated<Rounding>,
  order: Stated<Order>,
  grades: List<Grade>,
  raises: List<Stated<Raise>>,  // by date, and already in each grade's scales
  step_rules: List<Stated<StepRule>>,
  freezes: List<Stated<Period>>,
  hiring: List<Stated<HiringRule>>,  // by date
  promotions: List<Stated<Transfer>>,
  moves: List<Stated<Transfer>>,  // from the current terms' grades to these
}

pub data Grade {
  name: Text,
  clause: ClauseId,
  printed: Scale,
  raises: List<RaisedScale> = [],  // in the order that they apply
}

pub data Raise { increase: Increase, day: Day, scope: Scope }

// A grade's scale just after one raise.
pub data RaisedScale { day: Day, clause: ClauseId, scale: Scale }

// A rule with no hours covers every group that has no rule of its own.
pub data StepRule { hours: Hours?, schedule: Schedule }

pub data HiringRule { since: Day, grade: GradeId, step: Step }

// A promotion or a move.
pub data Transfer {
  old_grade: GradeId,
  new_grade: GradeId,
  placement: Placement,
  resets_anniversary: Bool = false,
  protects_pay: Bool = false,  // the old rate is kept until the scale catches up
}

// What an agreement does with the workers in one of today's grades, on the offer's first day. They
// stay on their step in this grade of its own, or a `move` line places them.
pub type Carryover = stay(GradeId) | move(Stated<Transfer>)

pub fn Carryover.new_grade(self) -> GradeId {
  match self {
    :stay(grade) => grade
    :move(rule) => rule.value.new_grade
  }
}

pub fn Terms.full_time(self) -> Hours { @rules.hours.value[0] }

// Whether `group` is the nearest of the listed hours to `hours`, and of two, the higher.
pub spec fn BaseRules.is_group_of(self, group: Int, hours: Hours) -> Bool {
  @hours.value.has(group) and every other in @hours.value {
    (other <= group or 2 * hours < group + other) and (other >= group or 2 * hours >= group + other)
  }
}

// The listed hours that someone belongs with.
fn BaseRules.group_of(self, hours: Hours) -> Hours {
  claim @is_group_of(result, hours)

  @hours.value.min_by(listed => ((listed - hours).abs(), -listed))
    else panic("full time is always listed")
}

pub spec fn BaseRules.is_line_for(self, line: Stated<Schedule>, group: Hours) -> Bool {
  has_own = any rule in @step_rules { rule.value.hours == group }
  any rule in @step_rules {
    rule.clause == line.clause
      and rule.value.schedule == line.value
      and if has_own { rule.value.hours == group } else { rule.value.hours is none }
  }
}

// Steps go by a worker's group. Their money and their overtaking go by their own hours.
pub fn BaseRules.schedule_for(self, hours: Hours) -> Stated<Schedule> {
  // It's their group's line if there is one, and otherwise the line for everyone.
  claim any nearest in @hours.value {
    @is_group_of(nearest, hours) and @is_line_for(result, nearest)
  }

  // Nobody whose own hours are listed is given another group's line.
  claim if @hours.value.has(hours) { @is_line_for(result, hours) }

  group = @group_of(hours)
  rule = @step_rules.first_where(rule => rule.value.hours == group)
    else @step_rules.first_where(rule => rule.value.hours is none)
    else panic("the reader insists on a rule for everyone")
  Stated { value: rule.value.schedule, clause: rule.clause }
}

pub fn BaseRules.freeze_on(self, day: Day) -> ClauseId? {
  @freezes.first_where(freeze => freeze.value.has(day))?.clause
}

pub fn BaseRules.starting_step(self, grade: GradeId, day: Day) -> Stated<Step> {
  rule = @hiring.last_where(rule => rule.value.grade == grade and rule.value.since <= day)
    else return Stated { value: 0, clause: @grades[grade].clause }
  Stated { value: rule.value.step, clause: rule.clause }
}

pub fn Grade.top_step(self) -> Step { @printed.size - 1 }

pub spec fn Grade.scale_through(self, day: Int) -> Scale {
  latest = @raises.find_last_where(raise => raise.day <= day) else return @printed
  @raises[latest].scale
}

// The scale once all raises up to and including that day's have been applied.
pub fn Grade.scale_on(self, day: Day) -> read Scale {
  claim result == @scale_through(day)

  if @raises.last_where(raise => raise.day <= day) is some(latest) {
    latest.scale
  } else {
    @printed
  }
}

// Each raise builds on the rounded result of the one before, so add them in order.
pub fn Grade.add_raise(
  edit self,
  day: Day,
  increase: Increase,
  rounding: Rounding,
  clause: ClauseId,
) {
  require every earlier in @raises { earlier.day <= day }

  // Every step gets the raise, on top of all the earlier ones.
  claim if succeeds {
    before = (old self).scale_through(day)
    after = @scale_through(day)
    after.size == before.size
      and every step, rate in before { after[step] == money.increased(rate, increase, rounding) }
  }

  // Nobody gets it early.
  claim every earlier: Int {
    earlier >= day or @scale_through(earlier) == (old self).scale_through(earlier)
  }

  var scale = List<Rate>()
  for rate in @scale_on(day) {
    raised = Rate.of(money.increased(rate, increase, rounding))
      else fail clause.problem("this takes a rate in {@name} below a cent or above a billion")
    scale.push(raised)
  }

  @raises.push(RaisedScale { day, clause, scale })
}

// As in 37.5.
pub fn show_hours(hours: Hours) -> Text { money.show_cents(hours).without_trailing_zeros() }
