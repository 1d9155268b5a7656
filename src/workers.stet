// A worker, invented or real, and their career under each set of terms.
import ./bargain { Bargain, Job, differ_only_in_bonuses }
import ./calendar { Day, Period }
import ./career { Career }
import ./past { Past }
import ./placement { Step }
import ./progression { Arrival, Incumbent, Plan, Promotion }
import ./seniority { Joining }
import ./terms { Carryover, GradeId, Hours }

pub data Worker {
  job: Job,
  step: Step?,  // on the current scale on the eve of the offer, or none for a later hire
  hired: Day,
  hours: Hours,
  promoted: Promoted? = none,
  reset: Day? = none,  // before the offer, when they joined their grade with a new anniversary
}

pub data Promoted {
  day: Day,
  grade: GradeId,                  // one of the offer's
  current_grade: GradeId? = none,  // the one that it would be today, if there's a choice
}

pub data Outlook {
  worker: Worker,
  offer: Career,
  current: Career?,  // none if the job or the promotion doesn't exist today
}

// The worker with this promotion, once for each of today's promotions that it takes the place of.
pub fn Worker.promoted_on(self, deal: Bargain, day: Day, grade: GradeId) -> List<Worker> {
  rules = deal.current_promotions(@job, grade)
  if rules.size <= 1 {
    return [Worker { ..self, promoted: Promoted { day, grade } }]
  }

  rules.map(rule => Worker {
    ..self,
    promoted: Promoted { day, grade, current_grade: rule.value.new_grade },
  })
}

pub fn Worker.outlook(self, deal: Bargain) -> Outlook {
  Outlook { worker: self, offer: @under_offer(deal), current: @under_current_terms(deal) }
}

// No bonus changes anyone's base rate, on any day, under either set of terms.
pub proof fn bonuses_change_no_rate(a: Bargain, b: Bargain, worker: Worker) {
  require differ_only_in_bonuses(a, b)

  claim worker.outlook(a) == worker.outlook(b)
}

pub fn Worker.under_offer(self, deal: Bargain) -> Career {
  carryover = @job.current_grade.map(grade => deal.carryovers[grade])
  var plan = @plan(deal, @job.offer_grade, carryover)
  if @promoted is some(promoted) {
    rule = deal.offered_promotion(@job, promoted.grade) else panic("the offer has this promotion")
    plan.promotion = Promotion { day: promoted.day, rule }
  }

  progression.follow(deal.offer.rules, plan)
}

pub fn Worker.under_current_terms(self, deal: Bargain) -> Career? {
  grade = try @job.current_grade
  var plan = @plan(deal, grade, Carryover.stay(grade))
  if @promoted is some(promoted) {
    rules = deal.current_promotions(@job, promoted.grade)
    rule = try rules.first_where(
      rule => promoted.current_grade is none or rule.value.new_grade == promoted.current_grade
    )
    plan.promotion = Promotion { day: promoted.day, rule }
  }

  progression.follow(deal.current.rules, plan)
}

fn Worker.plan(self, deal: Bargain, grade: GradeId, carryover: Carryover?) -> Plan {
  arrival = if @step is some(step) {
    Arrival.incumbent(@as_incumbent(deal, step, carryover))
  } else {
    Arrival.new_hire(grade)
  }

  Plan { period: @employed(deal), arrival, hours: @hours, promotion: none }
}

fn Worker.as_incumbent(self, deal: Bargain, step: Step, carryover: Carryover?) -> Incumbent {
  (some(grade), some(known)) =
    (@job.current_grade, carryover) else panic("an incumbent's job exists today")
  rate = deal.current.rules.grades[grade].scale_on(deal.period().first - 1)[step]
  Incumbent { step, rate, clock: @past(deal).clock, carryover: known }
}

// They're paid as if they were hired on this day. Seniority still goes by `hired`.
pub fn Worker.paid_from(self) -> Day { @reset else @hired }

// What today's terms did for them before the offer. Someone below the top step keeps the clock of a
// worker who's still climbing, even if their service would have taken them to the top.
pub fn Worker.past(self, deal: Bargain) -> Past {
  grade = @job.current_grade else panic("an incumbent's job exists today")
  top = deal.current.rules.grades[grade].top_step()
  first_step = deal.current.rules.starting_step(grade, @paid_from()).value
  Past(deal, @paid_from(), @hours, first_step, if @step == top { top } else { none })
}

// Whether today's terms would have taken them to their step. A later hire's is set by the rules.
pub fn Worker.is_on_earned_step(self, deal: Bargain) -> Bool {
  @step is none or @step == @past(deal).step
}

// The part of the offer's term for which they're employed.
pub fn Worker.employed(self, deal: Bargain) -> Period {
  Period { first: max(@hired, deal.period().first), last: deal.period().last }
}

// When they took the job that they have on this day.
pub fn Worker.joined_grade_by(self, deal: Bargain, day: Day) -> Joining {
  if @promoted is some(promoted) and promoted.day <= day {
    return Joining { is_newcomer: true, day: promoted.day }
  }

  Joining { is_newcomer: @step is none or deal.changes_grade_of(@job), day: @paid_from() }
}

pub fn Worker.describe(self, deal: Bargain) -> Text {
  grade = if @job.current_grade is some(id) {
    deal.current.rules.grades[id].name
  } else {
    deal.offer.rules.grades[@job.offer_grade].name
  }

  position = if @step is some(step) { "{grade} step {step + 1}" } else { "New {grade}" }
  var text = "{position}, hired {calendar.to_date(@hired)}"
  if @reset is some(day) { text += ", anniversary reset on {calendar.to_date(day)}" }
  text += ", {terms.show_hours(@hours)} hours a week"
  if @promoted is some(promoted) {
    new_grade = deal.offer.rules.grades[promoted.grade].name
    text += ", promoted to {new_grade} on {calendar.to_date(promoted.day)}"
    if promoted.current_grade is some(id) {
      text += " (to {deal.current.rules.grades[id].name} under the current terms)"
    }
  }

  text
}
