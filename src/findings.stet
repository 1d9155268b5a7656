// What goes wrong for sample workers. Many meet the same trap, so findings are grouped by cause.
import ./bargain { Bargain }
import ./blame
import ./calendar { Day }
import ./clauses { ClauseId }
import ./money { Rate }
import ./spells { Benchmark, Spell }
import ./subjects { Subject }
import ./terms { GradeId }
import ./workers { Worker }

pub table Kind     | title: Str {
  pay_cut          | "Pay cut"
  losing_promotion | "Promotion loses money"
  overtaking       | "Newer hire overtakes"
  behind_current   | "Less than current terms"
  below_guarantee  | "Less than guaranteed"
  small_promotion  | "Promotion gains too little"
}

// `root` is the clause that took the worker into the trap, and `grade` is one of the offer's.
pub data TrapId {
  kind: Kind,
  grade: GradeId,
  root: ClauseId,
  guarantee: ClauseId? = none,
  promoted_from: GradeId? = none,  // for a promotion that loses money or gains too little
}

// One worker's spell of low pay. On its first day they get `paid`, and are compared with `due`.
pub data Finding {
  trap: TrapId,
  worker: Worker,
  junior: Worker? = none,  // who overtakes them
  spell: Spell,
  paid: Rate,
  due: Int,
  clauses: Set<ClauseId>,
  happens_today: Bool = false,  // the current terms do much the same to this worker
}

// Describes a spell in which the subject's pay under the offer is below the benchmark.
pub fn Finding.new(
  deal: Bargain,
  subject: Subject,
  kind: Kind,
  benchmark: Benchmark,
  spell: Spell,
) -> Finding {
  history = subject.outlook.offer
  worker = subject.outlook.worker
  arrival = subject.arrival()
  promoted_from: GradeId? = if kind is :losing_promotion | :small_promotion {
    worker.job.offer_grade
  } else {
    none
  }

  Finding {
    trap: TrapId { kind, grade: arrival.grade, root: arrival.clause, promoted_from },
    worker,
    spell,
    paid: history.position_on(spell.period.first).rate,
    due: benchmark.rate_on(spell.period.first) else panic("a spell compares two rates"),
    clauses: blame.responsible(deal, history, worker.hours, benchmark, spell.period),
  }
}

// `gap_today` is there if the current terms start the same trap for the worker on the same day. A
// far smaller one doesn't excuse the offer's.
pub fn is_matched_today(gap: Int, gap_today: Int?) -> Bool {
  gap_today is some(today) and 2 * today >= gap
}

pub data Trap {
  example: Finding,
  careers: Int,
  clauses: Set<ClauseId>,     // all that were blamed in any of its careers
  first_passed: Day? = none,  // for an overtaking, when this trap first let anyone pass the example
}

pub type Tally { traps: Map<TrapId, Trap> = Map() }
  claim every id, trap in @traps { trap.example.trap == id }

pub fn Tally.new() -> Tally { Tally {} }

pub spec fn Tally.has(self, id: TrapId) -> Bool { @traps.has(id) }

pub spec fn lists(traps: [Trap], id: TrapId) -> Bool {
  any trap in traps { trap.example.trap == id }
}

// One worker counts once toward a trap, however often they meet it.
pub fn Tally.add_career(edit self, findings: [Finding]) {
  // No finding is dropped, and no trap is made up.
  claim every id: TrapId {
    @has(id) == ((old self).has(id) or any finding in findings { finding.trap == id })
  }

  for at, finding in findings {
    is_first = findings[..at].all(earlier => earlier.trap != finding.trap)
    @merge(Trap { clauses: finding.clauses, careers: Int(is_first), example: finding })
  }
}

// Adds what was found among other workers.
pub fn Tally.merge(edit self, take trap: Trap) {
  claim every id: TrapId {
    @has(id) == ((old self).has(id) or id == (old trap).example.trap)
  }

  id = trap.example.trap
  if edit @traps.get(id) is some(known) {
    known.careers += trap.careers
    known.clauses.add_all(trap.clauses)
    if trap.severity() > known.severity() {
      known.example = trap.example
      known.first_passed = trap.first_passed
    }
  } else {
    @traps[id] = trap
  }
}

// The best example is one that the offer itself brings about, and then the one that costs most.
// Of two overtakings that cost the same, it's that of the worker who was passed first.
fn Trap.severity(self) -> (Bool, i128, Int) {
  cost = @example.spell.shortfall * @example.worker.hours
  (not @example.happens_today, cost, -(@first_passed else 0))
}

pub fn Tally.sorted(self) -> List<Trap> {
  claim every id: TrapId { lists(result, id) == @has(id) }

  @traps.values().sorted_by(trap => {
    id = trap.example.trap
    (Int(id.kind), trap.example.happens_today, id.grade, id.root.line_number)
  })
}
