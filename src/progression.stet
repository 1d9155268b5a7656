// Takes a worker through an agreement's rules, and records their career.
import ./calendar { Day, Period }
import ./career { Career, Cause, Entry }
import ./clauses { ClauseId }
import ./money { Rate }
import ./placement { Scale, Step }
import ./steps { Schedule, StepClock }
import ./terms { BaseRules, Carryover, Event, GradeId, Hours, Order, Stated, Transfer }

// Someone who's already employed, and how they come under these rules.
pub data Incumbent { step: Step, rate: Rate, clock: StepClock, carryover: Carryover }

pub type Arrival = new_hire(GradeId) | incumbent(Incumbent)

pub data Promotion { day: Day, rule: Stated<Transfer> }

// The worker arrives on the period's first day.
pub data Plan { period: Period, arrival: Arrival, hours: Hours, promotion: Promotion? }

pub fn follow(rules: BaseRules, plan: Plan) -> Career {
  // Things happen by date, and on one day in the order that the agreement says.
  claim is_in_order(rules.order.value, result.entries)

  // A step, a move or a promotion is paid from a scale that has that day's raises only if the
  // agreement puts raises first.
  claim every entry in result.entries { is_paid_in_turn(rules, plan, entry) }

  // A promotion is never left out, whatever else happens that day.
  claim if plan.promotion is some(promotion) and plan.period.has(promotion.day) {
    is_promoted(result.entries, promotion)
  }

  // In the invariants, the day's four turns (0 to 3) are over.
  var walk = Walk(rules, plan)
  walk.apply_todays_events()
  while walk.next_eventful_day() is some(day) and day <= plan.period.last {
    invariant walk.rules == rules and walk.has_reached(3)
    invariant walk.plan == plan and walk.today >= plan.period.first and walk.pays_in_turn(4)
    invariant walk.has_promoted_by(4)

    walk.today = day
    walk.raised_through = day - 1
    walk.apply_todays_events()
  }

  walk.career
}

type Walk {
  rules: read BaseRules,
  plan: read Plan,
  schedule: Stated<Schedule>,
  today: Day,
  raised_through: Day,  // raises after this day aren't in the worker's scale yet
  grade: GradeId,
  step: Step,
  clock: StepClock,
  // when they're next considered for a step, kept since dates are slow to work out
  next_step: Day?,
  protected_rate: Rate? = none,
  career: Career,
}

fn Walk.new(rules: BaseRules, plan: Plan) -> Walk {
  today = plan.period.first
  schedule = rules.schedule_for(plan.hours)
  match plan.arrival {
    :incumbent(worker) => Walk {
      rules,
      plan,
      schedule,
      today,
      raised_through: today - 1,
      grade: worker.carryover.new_grade(),
      step: worker.step,
      clock: worker.clock,
      next_step: schedule.value.next_date(worker.clock, today - 1),
      career: Career { opening_rate: worker.rate, entries: [] },
    }
    :new_hire(grade) => {
      start = rules.starting_step(grade, today)
      clock = steps.clock_started_on(today)
      var walk = Walk {
        rules,
        plan,
        schedule,
        today,
        raised_through: today,
        grade,
        step: start.value,
        clock,
        next_step: schedule.value.next_date(clock, today),
        career: Career { opening_rate: none, entries: [] },
      }

      walk.record(:hired, start.clause, walk.scale_rate())
      walk
    }
  }
}

fn Walk.apply_todays_events(edit self) {
  claim if (old self).pays_in_turn(0) { @pays_in_turn(4) }
  claim if (old self).has_promoted_by(0) { @has_promoted_by(4) }
  claim if (old self).has_reached(-1) { @has_reached(3) }

  for turn, event in @rules.order.value {
    invariant if (old self).has_reached(-1) { @has_reached(turn - 1) }
    invariant if (old self).pays_in_turn(0) { @pays_in_turn(turn) }
    invariant if (old self).has_promoted_by(0) { @has_promoted_by(turn) }

    match event {
      :move => if @plan.arrival is :incumbent(worker) and @today == @plan.period.first {
        match worker.carryover {
          :stay(grade) => @stay_in(grade)
          :move(rule) => @transfer(:moved, rule)
        }
      }
      :raise => @apply_raises()
      :step => @consider_step()
      :promotion => if @plan.promotion is some(promotion) and promotion.day == @today {
        @transfer(:promoted, promotion.rule)
      }
    }
  }
}

fn Walk.next_eventful_day(self) -> Day? {
  claim if result is some(day) { day > @today }
  claim if @plan.promotion is some(promotion) and promotion.day > @today {
    result is some(day) and day <= promotion.day
  }

  next_raise = @rules.grades[@grade].raises.first_where(raise => raise.day > @today)?.day
  var soonest: Day? = none
  for candidate in [next_raise, @next_step, @plan.promotion?.day] {
    if candidate is some(day) and @today < day <= (soonest else day) { soonest = day }
  }

  soonest
}

fn Walk.apply_raises(edit self) {
  spec turn = turn_of((old @rules).order.value, :raised)
  claim if (old self).pays_in_turn(turn) { @pays_in_turn(turn + 1) }
  claim @career.entries.starts_with(old @career.entries)
  claim if (old self).has_reached(turn) { @has_reached(turn) }

  // Someone who arrives after today's raises joins a scale that already has them.
  if @raised_through < @today and not @career.entries.is_empty() {
    for raise in @rules.grades[@grade].raises {
      if raise.day == @today { @record(:raised, raise.clause, raise.scale[@step]) }
    }
  }

  @raised_through = @today
}

fn Walk.consider_step(edit self) {
  if @next_step != @today { return }
  if @step < @rules.grades[@grade].top_step() { @step_if_allowed() }
  @next_step = @schedule.value.next_date(@clock, @today)
}

fn Walk.step_if_allowed(edit self) {
  if not @schedule.value.has_waited(@clock, @today) {
    @record(:held_back, @schedule.clause, @scale_rate())
  } else if @rules.freeze_on(@today) is some(freeze) {
    @record(:held_back, freeze, @scale_rate())
  } else {
    @step += 1
    @clock.on_step_since = @today
    @record(:stepped, @schedule.clause, @scale_rate())
  }
}

// The scale can only be too short for their step if a move has been undone.
fn Walk.stay_in(edit self, grade: GradeId) {
  claim @step == min(old @step, @rules.grades[grade].scale_through(@raised_through).size - 1)

  @step = min(@step, @rules.grades[grade].scale_on(@raised_through).size - 1)
  @grade = grade
  @record(:stayed, @rules.grades[grade].clause, @scale_rate())
}

fn Walk.transfer(edit self, cause: Cause, stated: Stated<Transfer>) {
  // The step is chosen from the rate so far, on the scale with the raises that have had their turn.
  claim (old @career).closing_rate(@today) is some(before)
    and @step == stated.value.placement.new_step(
      old @step,
      before,
      @rules.grades[stated.value.new_grade].scale_through(@raised_through),
      @rules.rounding.value,
    )

  rule = stated.value
  rate = @career.rate_on(@today) else panic("only someone who's employed changes grade")
  scale = @rules.grades[rule.new_grade].scale_on(@raised_through)
  @step = rule.placement.new_step(@step, rate, scale, @rules.rounding.value)
  @grade = rule.new_grade
  @protected_rate = if rule.protects_pay { rate } else { none }
  if rule.resets_anniversary {
    @clock = steps.clock_started_on(@today)
    @next_step = @schedule.value.next_date(@clock, @today)
  }

  @record(cause, stated.clause, @scale_rate())
}

fn Walk.scale_rate(self) -> Rate { @rules.grades[@grade].scale_on(@raised_through)[@step] }

fn Walk.record(edit self, cause: Cause, clause: ClauseId, scale_rate: Rate) {
  spec turn = turn_of((old @rules).order.value, cause)
  claim if (old self).has_reached(turn) { @has_reached(turn) }

  if @protected_rate is some(kept) and kept <= scale_rate { @protected_rate = none }
  rate = @protected_rate else scale_rate
  @career.entries.push(Entry { day: @today, cause, clause, grade: @grade, step: @step, rate })
}

// The rest of this file defines the terms that the claims use.

// A cause's place in the agreement's order of a day's events. Being hired comes before them all.
pub spec fn turn_of(order: Order, cause: Cause) -> Int {
  event: Event = match cause {
    :hired => return -1
    :moved | :stayed => :move
    :raised => :raise
    :stepped | :held_back => :step
    :promoted => :promotion
  }

  if order[0] == event {
    0
  } else if order[1] == event {
    1
  } else if order[2] == event {
    2
  } else {
    3
  }
}

pub spec fn comes_by(order: Order, entry: Entry, day: Int, turn: Int) -> Bool {
  entry.day < day or (entry.day == day and turn_of(order, entry.cause) <= turn)
}

pub spec fn is_in_order(order: Order, entries: [Entry]) -> Bool {
  every at, later in entries {
    every earlier in entries[..at] {
      comes_by(order, earlier, later.day, turn_of(order, later.cause))
    }
  }
}

// The last day whose raises are in the scale at this turn of `day`. A new hire starts with that
// day's, whatever the order.
pub spec fn raised_by(order: Order, plan: Plan, day: Int, turn: Int) -> Int {
  is_hired_today = plan.arrival is :new_hire(_) and day == plan.period.first
  if is_hired_today or turn_of(order, :raised) < turn { day } else { day - 1 }
}

pub spec fn protects_pay(plan: Plan) -> Bool {
  (plan.arrival is :incumbent(worker)
      and worker.carryover is :move(rule)
      and rule.value.protects_pay)
    or (plan.promotion is some(promotion) and promotion.rule.value.protects_pay)
}

// A rate is the scale's, unless it's a higher one that a move or a promotion protects.
pub spec fn is_on_scale(plan: Plan, entry: Entry, scale: Scale) -> Bool {
  scale.get(entry.step) is some(rate)
    and (entry.rate == rate or (protects_pay(plan) and entry.rate > rate))
}

pub spec fn is_paid_in_turn(rules: BaseRules, plan: Plan, entry: Entry) -> Bool {
  grade = rules.grades.get(entry.grade) else return false
  if entry.cause is :raised {
    return any raise in grade.raises {
      raise.day == entry.day
        and raise.clause == entry.clause
        and is_on_scale(plan, entry, raise.scale)
    }
  }

  order = rules.order.value
  is_on_scale(
    plan,
    entry,
    grade.scale_through(raised_by(order, plan, entry.day, turn_of(order, entry.cause))),
  )
}

// All so far is in order, and nothing is later than this turn of today's.
spec fn Walk.has_reached(self, turn: Int) -> Bool {
  is_in_order(@rules.order.value, @career.entries)
    and every entry in @career.entries { comes_by(@rules.order.value, entry, @today, turn) }
}

// All so far was paid in turn, and the scale is the one for this turn of today's.
spec fn Walk.pays_in_turn(self, turn: Int) -> Bool {
  @raised_through == raised_by(@rules.order.value, @plan, @today, turn)
    and (@protected_rate is none or protects_pay(@plan))
    and every entry in @career.entries { is_paid_in_turn(@rules, @plan, entry) }
}

// The planned promotion has happened, if it was due by this turn of today's.
spec fn Walk.has_promoted_by(self, turn: Int) -> Bool {
  promotion = @plan.promotion else return true
  is_due = promotion.day < @today
    or (promotion.day == @today and turn_of(@rules.order.value, :promoted) < turn)
  promotion.day < @plan.period.first or not is_due or is_promoted(@career.entries, promotion)
}

pub spec fn is_promoted(entries: [Entry], promotion: Promotion) -> Bool {
  any entry in entries {
    entry.cause is :promoted
      and entry.day == promotion.day
      and entry.grade == promotion.rule.value.new_grade
  }
}
