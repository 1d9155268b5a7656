// Picks out the clauses that are responsible for a spell of low pay.
import ./calendar { Day, Period }
import ./career { Career, Entry }
import ./clauses { ClauseId }
import ./spells { Benchmark, gap_on }
import ./terms { BaseRules, Hours }

// `history` is a career under `rules` that's below the benchmark throughout `spell`.
pub fn responsible(
  rules: BaseRules,
  history: Career,
  hours: Hours,
  benchmark: Benchmark,
  spell: Period,
) -> Set<ClauseId> {
  so_far = history.entries.filter(entry => entry.day <= spell.last)

  // When a worker is waiting for what they're due, whatever ends the wait came late.
  late = history.entries_on(spell.last + 1)
  causes = match benchmark {
    :old_rate(_) => history.entries_on(spell.first)
    :promised(_) => so_far + late
    :career(other) => (widening_entries(history, other, spell.last) + late).filter(
      entry => not (got_raise(history, entry.clause) and got_raise(other, entry.clause))
    )
  }

  // Being placed on a step, or denied one, has a lasting effect.
  lasting = so_far.filter(entry => entry.cause is not :raised | :stepped)
  var blamed = Set.of((lasting + causes).map(entry => entry.clause))
  blamed.add(rules.grades[history.position_on(spell.first).grade].clause)
  if benchmark is :promised(_) { blamed.add(rules.rounding.clause) }
  if causes.any(entry => entry.cause is :stepped) { blamed.add(rules.schedule_for(hours).clause) }
  involved = so_far + causes
  if lasting.any(entry => order_matters(rules, involved, entry)) { blamed.add(rules.order.clause) }

  blamed
}

// Whether a change of grade shares its day with a raise or a step.
fn order_matters(rules: BaseRules, entries: [Entry], entry: Entry) -> Bool {
  if not entry.changes_grade(rules) { return false }
  entries.any(other => other.day == entry.day and other.cause is :raised | :stepped)
    or rules.grades[entry.grade].raises.any(raise => raise.day == entry.day)
}

// What happened to either worker on the days that `low` lost ground.
fn widening_entries(low: Career, high: Career, last: Day) -> List<Entry> {
  (low.entries + high.entries).filter(
    entry => entry.day <= last and loses_ground(low, high, entry.day)
  )
}

fn loses_ground(low: Career, high: Career, day: Day) -> Bool {
  gap = gap_on(low, :career(high), day) else return false
  gap_before = gap_on(low, :career(high), day - 1) else return true  // One of them was just hired.
  gap > gap_before
}

fn got_raise(history: Career, clause: ClauseId) -> Bool {
  history.entries.any(entry => entry.cause is :raised and entry.clause == clause)
}
