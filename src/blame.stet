// Picks out the clauses that are responsible for a spell of low pay.
import ./bargain { Bargain }
import ./calendar { Day, Period }
import ./career { Career, Entry }
import ./clauses { ClauseId }
import ./spells { Benchmark, gap_on }
import ./terms { BaseRules, Hours }

// `history` is a career under the offer that's below the benchmark throughout `spell`.
pub fn responsible(
  deal: Bargain,
  history: Career,
  hours: Hours,
  benchmark: Benchmark,
  spell: Period,
) -> Set<ClauseId> {
  rules = deal.offer.rules
  so_far = history.entries_through(spell.last)

  // When a worker is waiting for what they're due, whatever ends the wait came late. A promotion
  // wasn't due to them.
  late = history.entries_on(spell.last + 1).filter(entry => entry.cause is not :promoted)
  causes = match benchmark {
    :old_rate(_) => history.entries_on(spell.first)
    :promised(_) => so_far + late
    :career(other) => (widening_entries(history, other, spell.last) + late).filter(
      entry => not (got_raise(history, entry.clause) and got_raise(other, entry.clause))
    )
  }

  // Being placed on a step, or denied one, has a lasting effect.
  lasting = so_far.filter(entry => entry.cause is not :raised | :stepped)
  var blamed = Set.of((lasting + causes).map(entry => entry.clause))
  blamed.add(rules.grades[history.position_on(spell.first).grade].clause)
  if benchmark is :promised(_) { blamed.add(rules.rounding.clause) }
  if causes.any(entry => entry.cause is :stepped) { blamed.add(rules.schedule_for(hours).clause) }
  involved = so_far + causes
  if lasting.any(entry => order_matters(rules, involved, entry)) { blamed.add(rules.order.clause) }

  blamed.extend(unequal_raises(deal, history, benchmark, spell.first))
  blamed.extend(roundings(deal, history, benchmark, spell.first))
  blamed
}

// What a raise added to one step of a scale.
data Effect { clause: ClauseId, change: Int }

// The raises since the offer's start that went into the scale's rate for this entry. Those that
// came before the worker reached the grade aren't in their career.
fn raises_in(deal: Bargain, entry: Entry) -> List<Effect> {
  grade = deal.rules_of(entry.clause).grades[entry.grade]
  var effects = List<Effect>(), rate = grade.printed[entry.step]
  for raise in grade.raises {
    if raise.day > entry.day { break }
    change = raise.scale[entry.step] - rate
    if raise.day >= deal.period().first { effects.push(Effect { clause: raise.clause, change }) }
    rate += change
  }

  effects
}

// The raises that set the worker's scale below the one that they're compared with.
fn unequal_raises(
  deal: Bargain,
  history: Career,
  benchmark: Benchmark,
  day: Day,
) -> List<ClauseId> {
  own = history.entries_through(day)
  compared = match benchmark {
    :promised(_) => return own.flat_map(entry => raises_in(deal, entry)).map(raise => raise.clause)
    :career(other) => other.entries_through(day)
    :old_rate(_) => {
      // Earlier raises only play a part in a cut if it comes with a new scale.
      arrival = own.find_last_where(entry => entry.day == day and entry.cause is :moved | :promoted)
      copy own[..arrival else return []]
    }
  }

  cuts = raises_apart(deal, own, compared).filter(raise => raise.change <= 0)
  gains = raises_apart(deal, compared, own).filter(raise => raise.change > 0)
  (cuts + gains).map(raise => raise.clause)
}

// The raises behind any of `entries` that aren't in the scale that `others` end on.
fn raises_apart(deal: Bargain, entries: [Entry], others: [Entry]) -> List<Effect> {
  shared = others.last_items(1).flat_map(entry => raises_in(deal, entry))
  entries
    .flat_map(entry => raises_in(deal, entry))
    .filter(raise => shared.all(other => other.clause != raise.clause))
}

// A raise can be rounded by up to one unit, so rounding is blamed for a gap that's no more than
// that.
fn roundings(deal: Bargain, history: Career, benchmark: Benchmark, day: Day) -> List<ClauseId> {
  gap = gap_on(history, benchmark, day) else panic("a spell compares two rates")
  var entries = history.entries_through(day)
  if benchmark is :career(other) { entries.append(other.entries_through(day)) }
  entries.filter_map(entry => {
    rounding = deal.rules_of(entry.clause).rounding
    if gap <= rounding.value.unit * raises_in(deal, entry).size { rounding.clause } else { none }
  })
}

// Whether a change of grade shares its day with a raise or a step.
fn order_matters(rules: BaseRules, entries: [Entry], entry: Entry) -> Bool {
  if not entry.changes_grade(rules) { return false }
  entries.any(other => other.day == entry.day and other.cause is :raised | :stepped)
    or rules.grades[entry.grade].raises.any(raise => raise.day == entry.day)
}

// What happened to either worker on the days that `low` lost ground.
fn widening_entries(low: Career, high: Career, last: Day) -> List<Entry> {
  (low.entries + high.entries).filter(
    entry => entry.day <= last and loses_ground(low, high, entry.day)
  )
}

fn loses_ground(low: Career, high: Career, day: Day) -> Bool {
  gap = gap_on(low, :career(high), day) else return false
  gap_before = gap_on(low, :career(high), day - 1) else return true  // One of them was just hired.
  gap > gap_before
}

fn got_raise(history: Career, clause: ClauseId) -> Bool {
  history.entries.any(entry => entry.cause is :raised and entry.clause == clause)
}
