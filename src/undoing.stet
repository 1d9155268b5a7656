// Undoes the offer's `order` and `move` lines, one at a time, to see which of them a trap needs.
// They act from afar: on the newer hire, on a job that someone is hired into, or by what they
// prevent. So a career's entries can't tell, and the workers are followed again.
import ./bargain { Bargain }
import ./calendar { Day, Period }
import ./career { Career }
import ./clauses { ClauseId }
import ./findings { Finding }
import ./guarantees { Guarantee }
import ./overtaking { standing }
import ./seniority { overtakes }
import ./shortfalls { find_shortfalls }
import ./spells { gap_on, spells_below }
import ./subjects { Subject }
import ./terms { Grade, GradeId, Stated, Transfer }
import ./workers { Worker }

// Each line that can be undone, and the guarantees to hold the undone offers to.
pub type Undoings { all: List<Undoing>, promised: List<Guarantee> }

// One line of the offer, and the bargain as it would be without it.
data Undoing {
  clause: ClauseId,
  moves_into: GradeId? = none,
  undone: Bargain?,  // none if the offer would be refused
}

pub fn Undoings.new(deal: Bargain, promised: [Guarantee]) -> Undoings {
  var all = deal.offer.rules.moves.map(move => Undoing {
    clause: move.clause,
    moves_into: move.value.new_grade,
    undone: without_move(deal, move),
  })

  order = deal.offer.rules.order
  if order.value != deal.current.rules.order.value {
    all.push(Undoing { clause: order.clause, undone: with_todays_order(deal) })
  }

  Undoings { all, promised }
}

fn with_todays_order(deal: Bargain) -> Bargain {
  var rules = deal.offer.rules
  rules.order.value = deal.current.rules.order.value
  deal.amended(rules, deal.carryovers)
}

// The moved workers keep their step in the grade of their own name. Returns none if a raise would
// take that grade's rates out of range.
fn without_move(deal: Bargain, move: Stated<Transfer>) -> Bargain? {
  old_grade = move.value.old_grade
  today = deal.current.rules.grades[old_grade]
  var rules = deal.offer.rules, carryovers = deal.carryovers
  edit grades = rules.grades
  kept = grades.find_where(grade => grade.name.equals_no_case_ascii(today.name)) else grades.size
  if kept == grades.size { grades.push(try as_offered(deal, today, move.clause)) }
  carryovers[old_grade] = :stay(kept)
  deal.amended(rules, carryovers)
}

// One of today's grades as the offer would have it: with today's rates, and everyone's raises.
fn as_offered(deal: Bargain, today: Grade, clause: ClauseId) -> Grade? {
  var grade = Grade { name: today.name, clause, printed: today.scale_on(deal.period().first - 1) }
  rounding = deal.offer.rules.rounding.value
  for raise in deal.offer.rules.raises {
    if raise.value.scope is not :every_grade { continue }
    grade.add_raise(raise.value.day, raise.value.increase, rounding, raise.clause) catch _ {
      return none
    }
  }

  grade
}

// Each line that the trap would go away without.
pub fn Undoings.causes_of(self, found: Finding) -> List<ClauseId> {
  @all.filter_map(undoing => if undoing.removes(found, @promised) { undoing.clause } else { none })
}

// Whether it would take the worker out of this trap on its first day.
fn Undoing.removes(self, found: Finding, promised: [Guarantee]) -> Bool {
  if @moves_into is some(grade) and not involves(found, grade) { return false }
  undone = @undone else return true
  not is_met(undone, promised, found)
}

fn involves(found: Finding, grade: GradeId) -> Bool {
  found.trap.grade == grade
    or found.worker().job.offer_grade == grade
    or found.junior()?.job.offer_grade == grade
}

fn is_met(deal: Bargain, promised: [Guarantee], found: Finding) -> Bool {
  day = found.spell.period.first
  worker = so_far(deal, found.worker(), day) else return false
  match found.trap.kind {
    :pay_cut => worker.under_offer(deal).cut_on(day) is not none
    :losing_promotion => {
      staying = Worker { ..worker, promoted: none }.under_offer(deal)
      is_behind(worker.under_offer(deal), staying, day)
    }
    :overtaking => {
      junior = so_far(deal, found.junior() else panic("it takes two to overtake"), day)
      has_overtaken(deal, junior else return false, worker, day)
    }
    :behind_current => worker.under_current_terms(deal) is some(today)
      and is_behind(worker.under_offer(deal), today, day)
    :below_guarantee | :small_promotion => {
      guarantee = promised.first_where(guarantee => guarantee.clause.id == found.trap.guarantee)
        else panic("these traps come from a guarantee")
      find_shortfalls(deal, Subject(deal, worker.outlook(deal)), guarantee)
        .any(shortfall => shortfall.spell.period.has(day))
    }
  }
}

// The worker up to this day under another bargain, or none if it lacks the promotion that they had.
fn so_far(deal: Bargain, worker: Worker, day: Day) -> Worker? {
  job = if worker.job.current_grade is some(grade) { deal.job_of(grade) } else { worker.job }
  if worker.promoted is some(promoted) and promoted.day <= day {
    if deal.offered_promotion(job, promoted.grade) is none { return none }
    return Worker { ..worker, job }
  }

  Worker { ..worker, job, promoted: none }
}

fn is_behind(history: Career, other: Career, day: Day) -> Bool {
  gap_on(history, :career(other), day) is some(gap) and gap > 0
}

// Whether the junior has overtaken the senior by this day, and is still ahead in the same grade.
fn has_overtaken(deal: Bargain, junior: Worker, senior: Worker, day: Day) -> Bool {
  (ahead, behind) = (junior.under_offer(deal), senior.under_offer(deal))
  so_far = spells_below(behind, :career(ahead), Period { first: deal.period().first, last: day })
  spell = (so_far.last() else return false).period
  spell.last == day
    and ahead.position_on(day).grade == behind.position_on(day).grade
    and overtakes(
      standing(deal, junior, ahead, spell.first),
      standing(deal, senior, behind, spell.first),
    )
}
