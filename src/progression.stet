// Takes a worker through an agreement's rules, and records their career.
import ./calendar { Day, Period }
import ./career { Career, Cause, Entry }
import ./clauses { ClauseId }
import ./money { Rate }
import ./placement { Step }
import ./steps { Schedule, StepClock }
import ./terms { BaseRules, GradeId, Hours, Stated, Transfer }

// Someone who's already employed, and the move that brings them under these rules.
pub data Incumbent { step: Step, rate: Rate, clock: StepClock, move: Stated<Transfer> }

pub type Arrival = new_hire(GradeId) | incumbent(Incumbent)

pub data Promotion { day: Day, rule: Stated<Transfer> }

// The worker arrives on the period's first day.
pub data Plan { period: Period, arrival: Arrival, hours: Hours, promotion: Promotion? }

pub fn follow(rules: BaseRules, plan: Plan) -> Career {
  var walk = Walk(rules, plan)
  walk.apply_todays_events()
  while walk.next_eventful_day() is some(day) and day <= plan.period.last {
    walk.today = day
    walk.raised_through = day - 1
    walk.apply_todays_events()
  }

  walk.career
}

type Walk {
  rules: read BaseRules,
  plan: read Plan,
  schedule: Stated<Schedule>,
  today: Day,
  raised_through: Day,  // raises after this day aren't in the worker's scale yet
  grade: GradeId,
  step: Step,
  clock: StepClock,
  protected_rate: Rate? = none,
  career: Career,
}

fn Walk.new(rules: BaseRules, plan: Plan) -> Walk {
  today = plan.period.first
  schedule = rules.schedule_for(plan.hours)
  match plan.arrival {
    :incumbent(worker) => Walk {
      rules,
      plan,
      schedule,
      today,
      raised_through: today - 1,
      grade: worker.move.value.new_grade,
      step: worker.step,
      clock: worker.clock,
      career: Career { opening_rate: worker.rate, entries: [] },
    }
    :new_hire(grade) => {
      start = rules.starting_step(grade, today)
      var walk = Walk {
        rules,
        plan,
        schedule,
        today,
        raised_through: today,
        grade,
        step: start.value,
        clock: steps.clock_started_on(today),
        career: Career { opening_rate: none, entries: [] },
      }

      walk.record(:hired, start.clause, walk.scale_rate())
      walk
    }
  }
}

fn Walk.apply_todays_events(edit self) {
  for event in @rules.order.value {
    match event {
      :move => if @plan.arrival is :incumbent(worker) and @today == @plan.period.first {
        @transfer(:moved, worker.move)
      }
      :raise => @apply_raises()
      :step => @consider_step()
      :promotion => if @plan.promotion is some(promotion) and promotion.day == @today {
        @transfer(:promoted, promotion.rule)
      }
    }
  }
}

fn Walk.next_eventful_day(self) -> Day? {
  next_raise = @rules.grades[@grade].raises.first_where(raise => raise.day > @today)?.day
  next_step = @schedule.value.next_date(@clock, @today)
  [next_raise, next_step, @plan.promotion?.day]
    .filter_map(day => day)
    .filter(day => day > @today)
    .min()
}

fn Walk.apply_raises(edit self) {
  // Someone who arrives after today's raises joins a scale that already has them.
  if @raised_through < @today and not @career.entries.is_empty() {
    for raise in @rules.grades[@grade].raises {
      if raise.day == @today { @record(:raised, raise.clause, raise.scale[@step]) }
    }
  }

  @raised_through = @today
}

fn Walk.consider_step(edit self) {
  is_due = @schedule.value.next_date(@clock, @today - 1) == @today
  if not is_due or @step == @rules.grades[@grade].top_step() { return }
  if not @schedule.value.has_waited(@clock, @today) {
    @record(:held_back, @schedule.clause, @scale_rate())
  } else if @rules.freeze_on(@today) is some(freeze) {
    @record(:held_back, freeze, @scale_rate())
  } else {
    @step += 1
    @clock.on_step_since = @today
    @record(:stepped, @schedule.clause, @scale_rate())
  }
}

fn Walk.transfer(edit self, cause: Cause, stated: Stated<Transfer>) {
  rule = stated.value
  rate = @career.rate_on(@today) else panic("only someone who's employed changes grade")
  scale = @rules.grades[rule.new_grade].scale_on(@raised_through)
  @step = rule.placement.new_step(@step, rate, scale, @rules.rounding.value)
  @grade = rule.new_grade
  @protected_rate = if rule.protects_pay { rate } else { none }
  if rule.resets_anniversary { @clock = steps.clock_started_on(@today) }
  @record(cause, stated.clause, @scale_rate())
}

fn Walk.scale_rate(self) -> Rate { @rules.grades[@grade].scale_on(@raised_through)[@step] }

fn Walk.record(edit self, cause: Cause, clause: ClauseId, scale_rate: Rate) {
  if @protected_rate is some(kept) and kept <= scale_rate { @protected_rate = none }
  rate = @protected_rate else scale_rate
  @career.entries.push(Entry { day: @today, cause, clause, grade: @grade, step: @step, rate })
}
