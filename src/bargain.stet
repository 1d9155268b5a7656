// The current terms and the offer side by side, and how their grades correspond.
import ./calendar { Period }
import ./clauses { Clause, ClauseId, Problem }
import ./terms { BaseRules, Carryover, Grade, GradeId, Stated, Terms, Transfer }
import ./terms_reader { read_terms }

// The sample, and with it time and memory, grows steeply with the offer's term.
const max_years = 20

pub type Bargain {
  pub readonly current: Terms,
  pub readonly offer: Terms,
  pub readonly carryovers: List<Carryover>,  // one for each current grade
}
  // Each of the offer's freezes has a day on which careers are followed.
  claim every freeze in @offer.rules.freezes {
    any day in freeze.value.first..=freeze.value.last { @offer.term.value.has(day) }
  }

// The grade that a job has under each set of terms. One that the offer creates has no current
// grade.
pub data Job { current_grade: GradeId?, offer_grade: GradeId }

pub fn Bargain.new(current_text: Str, offer_text: Str) -> Bargain {
  current = read_terms(current_text, :current)
  offer = read_terms(offer_text, :offer, current.rules.grades)
  refuse_mismatch(current, offer)
  refuse_long_term(offer.term)
  refuse_stray_freezes(offer)
  var carryovers = List<Carryover>()
  for id, grade in current.rules.grades { carryovers.push(find_carryover(offer, id, grade)) }
  Bargain { current, offer, carryovers }
}

// Rates can only be compared if they pay for the same work.
fn refuse_mismatch(current: Terms, offer: Terms) {
  if offer.basis.value != current.basis.value {
    fail offer.basis.clause.problem("pay is {current.basis.value.name} in the current terms")
  }

  if offer.rules.hours.value.sorted() != current.rules.hours.value.sorted() {
    fail offer.rules.hours.clause.problem("the hours have to be the same as in the current terms")
  }

  if offer.term.value.first <= current.term.value.first {
    fail offer.term.clause.problem("the offer has to start later than the current terms did")
  }
}

fn refuse_long_term(term: Stated<Period>) {
  // There's no such anniversary if the calendar ends first.
  if calendar.months_after(term.value.first, 12 * max_years) is some(anniversary)
      and term.value.last >= anniversary {
    latest = calendar.to_date(anniversary - 1)
    fail term.clause.problem("an offer can last {max_years} years at most, so end it by {latest}")
  }
}

// A mistyped year would hide the freeze. Today's aren't checked, as they may be an old agreement's.
fn refuse_stray_freezes(offer: Terms) {
  term = offer.term.value
  for freeze in offer.rules.freezes {
    if not freeze.value.overlaps(term) {
      fail freeze.clause.problem("the freeze is outside the term, {term}")
    }
  }
}

// With no move clause, workers keep their step in the grade of the same name.
fn find_carryover(offer: Terms, old_grade: GradeId, grade: Grade) -> Carryover {
  if offer.rules.moves.first_where(move => move.value.old_grade == old_grade) is some(move) {
    return :move(move)
  }

  for new_grade, offered in offer.rules.grades {
    if offered.name.equals_no_case_ascii(grade.name) and offered.top_step() >= grade.top_step() {
      return :stay(new_grade)
    }
  }

  message =
    "the offer drops {grade.name} or some of its steps, so it needs a \"move\" clause for it"
  fail Problem { source: :offer, line_number: none, message }
}

// The bargain with other base rules in the offer. It has just enough to follow careers, so that
// what's found with it can't depend on a bonus.
pub fn Bargain.amended(self, take rules: BaseRules, take carryovers: List<Carryover>) -> Bargain {
  require rules.freezes == @offer.rules.freezes

  Bargain {
    current: Terms { ..@current, clauses: [], bonuses: [] },
    offer: Terms { ..@offer, rules, clauses: [], bonuses: [] },
    carryovers,
  }
}

// A bonus clause adds to the bonuses, and to the clauses that can be cited.
pub spec fn differ_only_in_bonuses(a: Bargain, b: Bargain) -> Bool {
  a.current == Terms { ..b.current, bonuses: a.current.bonuses, clauses: a.current.clauses }
    and a.offer == Terms { ..b.offer, bonuses: a.offer.bonuses, clauses: a.offer.clauses }
    and a.carryovers == b.carryovers
}

// Careers are followed for as long as the offer runs.
pub fn Bargain.period(self) -> Period { @offer.term.value }

pub fn Bargain.job_of(self, current_grade: GradeId) -> Job {
  Job { current_grade, offer_grade: @carryovers[current_grade].new_grade() }
}

// A move to the grade of the same name only changes the step.
pub fn Bargain.changes_grade_of(self, job: Job) -> Bool {
  grade = job.current_grade else return false
  if @carryovers[grade] is :stay(_) { return false }
  today = @current.rules.grades[grade]
  not today.name.equals_no_case_ascii(@offer.rules.grades[job.offer_grade].name)
}

// Calling `job_of` from a closure here would stop the proof that bonuses change no finding.
pub fn Bargain.jobs_in(self, offer_grade: GradeId) -> List<Job> {
  var jobs = List<Job>()
  for current_grade, carryover in @carryovers {
    if carryover.new_grade() == offer_grade { jobs.push(Job { current_grade, offer_grade }) }
  }

  if jobs.is_empty() { [Job { current_grade: none, offer_grade }] } else { jobs }
}

pub fn Bargain.offered_promotion(self, job: Job, target: GradeId) -> Stated<Transfer>? {
  @offer.rules.promotions.first_where(rule => {
    rule.value.old_grade == job.offer_grade and rule.value.new_grade == target
  })
}

// Today's rules for the promotions that would take this job to the offer's grade `target`. There
// can be several, if the offer merges grades.
pub fn Bargain.current_promotions(self, job: Job, target: GradeId) -> List<Stated<Transfer>> {
  @current.rules.promotions.filter(rule => {
    rule.value.old_grade == job.current_grade
      and @job_of(rule.value.new_grade).offer_grade == target
  })
}

// Today's promotions that have no counterpart in the offer.
pub fn Bargain.dropped_promotions(self) -> List<ClauseId> {
  dropped = @current.rules.promotions.filter(rule => {
    target = @job_of(rule.value.new_grade).offer_grade
    @offered_promotion(@job_of(rule.value.old_grade), target) is none
  })

  dropped.map(rule => rule.clause)
}

// The rules of the agreement that has this clause.
pub fn Bargain.rules_of(self, id: ClauseId) -> read BaseRules {
  if id.source is :current { @current.rules } else { @offer.rules }
}

pub fn Bargain.clause(self, id: ClauseId) -> read Clause {
  agreement = if id.source is :current { @current } else { @offer }
  agreement.clauses.first_where(clause => clause.id == id)
    else panic("it's in one of the agreements")
}
