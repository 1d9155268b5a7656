// What goes wrong for one worker. traps.stet adds the clauses responsible.
import ./clauses { ClauseId }
import ./money { Rate }
import ./spells { Benchmark, Spell }
import ./subjects { Subject }
import ./terms { GradeId }
import ./workers { Outlook, Worker }

pub table Kind     | title: Str {
  pay_cut          | "Pay cut"
  losing_promotion | "Promotion loses money"
  overtaking       | "Newer hire overtakes"
  behind_current   | "Less than current terms"
  below_guarantee  | "Less than guaranteed"
  small_promotion  | "Promotion gains too little"
}

// `root` is the clause that took the worker into the trap, and `grade` is one of the offer's.
pub data TrapId {
  kind: Kind,
  grade: GradeId,
  root: ClauseId,
  guarantee: ClauseId? = none,
  promoted_from: GradeId? = none,  // for a promotion that loses money or gains too little
}

// What a worker's pay under the offer falls short of.
pub type Against =
  | old_rate(Rate)
  | promised(Int)
  | current_terms
  | staying_put(Frozen<Outlook>)
  | newer_hire(Frozen<Outlook>)

// One worker's spell of low pay. On its first day they get `paid`, and are compared with `due`.
pub data Finding {
  trap: TrapId,
  outlook: Frozen<Outlook>,
  against: Against,
  spell: Spell,
  paid: Rate,
  due: Int,
  happens_today: Bool = false,  // the current terms do much the same to this worker
}

pub fn Finding.new(subject: Subject, kind: Kind, take against: Against, spell: Spell) -> Finding {
  outlook = subject.outlook
  arrival = subject.arrival()
  promoted_from: GradeId? = if kind is :losing_promotion | :small_promotion {
    outlook.worker.job.offer_grade
  } else {
    none
  }

  day = spell.period.first
  due = against.benchmark(outlook).rate_on(day) else panic("a spell compares two rates")
  Finding {
    trap: TrapId { kind, grade: arrival.grade, root: arrival.clause, promoted_from },
    outlook,
    against,
    spell,
    paid: outlook.offer.position_on(day).rate,
    due,
  }
}

pub fn Finding.worker(self) -> Worker { @outlook.worker }

// Who overtakes them, if that's the trap.
pub fn Finding.junior(self) -> Worker? {
  if @against is :newer_hire(junior) { junior.worker } else { none }
}

pub fn Against.benchmark(self, own: Outlook) -> Benchmark {
  from self, own

  match self {
    :old_rate(rate) => :old_rate(rate)
    :promised(rate) => :promised(rate)
    :current_terms => :career(own.current else panic("they were compared with this career"))
    :staying_put(other) | :newer_hire(other) => :career(other.offer)
  }
}

// `gap_today` is there if the current terms start the same trap for the worker on the same day. A
// far smaller one doesn't excuse the offer's.
pub fn is_matched_today(gap: Int, gap_today: Int?) -> Bool {
  gap_today is some(today) and 2 * today >= gap
}
