// Findings with the clauses responsible. Many workers meet the same trap, so they're grouped by
// cause.
import ./bargain { Bargain }
import ./blame
import ./calendar { Day }
import ./clauses { ClauseId }
import ./findings { Finding, TrapId }
import ./undoing { Undoings }

pub data Trap {
  example: Finding,
  example_clauses: Set<ClauseId>,
  first_passed: Day?,  // for an overtaking in the sample, when this trap first let anyone pass them
  careers: Int,
  clauses: Set<ClauseId>,  // all that were blamed in any of its careers
}

// The trap as one career meets it. Its clauses take a while to work out, which is why a finding has
// none: a roster's report doesn't show them.
pub fn Trap.new(
  deal: Bargain,
  undoings: Undoings,
  take example: Finding,
  first_passed: Day? = none,
) -> Trap {
  claim result.example.trap == (old example).trap

  var clauses = blame.responsible(deal, example)
  clauses.extend(undoings.causes_of(example))
  Trap { example, example_clauses: clauses, first_passed, careers: 1, clauses }
}

pub type Tally { traps: Map<TrapId, Trap> = Map() }
  claim every id, trap in @traps { trap.example.trap == id }

pub fn Tally.new() -> Tally { Tally {} }

pub spec fn Tally.has(self, id: TrapId) -> Bool { @traps.has(id) }

pub spec fn lists(traps: [Trap], id: TrapId) -> Bool {
  any trap in traps { trap.example.trap == id }
}

// One worker counts once toward a trap, however often they meet it.
pub fn Tally.add_career(edit self, met: [Trap]) {
  // No trap is dropped, and none is made up.
  claim every id: TrapId { @has(id) == ((old self).has(id) or lists(met, id)) }

  for at, trap in met {
    is_first = met[..at].all(earlier => earlier.example.trap != trap.example.trap)
    @add(trap, careers: Int(is_first))
  }
}

// Adds what was found among other workers.
pub fn Tally.merge(edit self, trap: Trap) {
  claim every id: TrapId { @has(id) == ((old self).has(id) or id == trap.example.trap) }

  @add(trap, trap.careers)
}

fn Tally.add(edit self, trap: Trap, careers: Int) {
  id = trap.example.trap
  if edit @traps.get(id) is some(known) {
    known.careers += careers
    known.clauses.add_all(trap.clauses)
    if trap.severity() > known.severity() {
      known.example = trap.example
      known.example_clauses = trap.example_clauses
      known.first_passed = trap.first_passed
    }
  } else {
    @traps[id] = Trap { ..trap, careers }
  }
}

// The best example is one that the offer itself brings about, and then the one that costs most.
// Of two overtakings that cost the same, it's that of the worker who was passed first.
fn Trap.severity(self) -> (Bool, i128, Int) {
  cost = @example.spell.shortfall * @example.worker().hours
  (not @example.happens_today, cost, -(@first_passed else 0))
}

pub fn Tally.sorted(self) -> List<Trap> {
  claim every id: TrapId { lists(result, id) == @has(id) }

  @traps.values().sorted_by(trap => {
    id = trap.example.trap
    (Int(id.kind), trap.example.happens_today, id.grade, id.root.line_number)
  })
}
