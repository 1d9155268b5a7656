// Picks out the clauses that are responsible for a spell of low pay. `check` does this millions of
// times, so it builds few lists.
import ./bargain { Bargain }
import ./calendar { Day, Period }
import ./career { Career, Entry }
import ./clauses { ClauseId }
import ./findings { Finding }
import ./spells { Benchmark, gap_on }
import ./terms { BaseRules, Grade, Hours, RaisedScale }
import ./workers { Worker }

// Those that the careers themselves show. undoing.stet finds the ones that act from afar.
pub fn responsible(deal: Bargain, found: Finding) -> Set<ClauseId> {
  own = found.outlook
  benchmark = found.against.benchmark(own)
  var blamed = behind_spell(deal, own.offer, own.worker.hours, benchmark, found.spell.period)
  if found.junior() is some(junior) { blamed.extend(earlier_causes(deal, own.worker, junior)) }
  blamed
}

// The current clauses that closed the gap between the two before the offer started.
fn earlier_causes(deal: Bargain, senior: Worker, junior: Worker) -> List<ClauseId> {
  var causes: List<ClauseId> = if senior.step is none { [] } else { senior.past(deal).freezes }
  if junior.step is not none and junior.job.current_grade is some(grade) {
    start = deal.current.rules.starting_step(grade, junior.paid_from())
    if start.value > 0 { causes.push(start.clause) }
  }

  causes
}

// `history` is a career under the offer that's below the benchmark throughout `spell`.
fn behind_spell(
  deal: Bargain,
  history: Career,
  hours: Hours,
  benchmark: Benchmark,
  spell: Period,
) -> Set<ClauseId> {
  rules = deal.offer.rules
  so_far = history.entries_through(spell.last)
  causes = causes_of(history, benchmark, spell)
  var blamed = Set<ClauseId>()
  blamed.add(rules.grades[history.position_on(spell.first).grade].clause)
  for entry in causes { blamed.add(entry.clause) }
  for entry in so_far {
    // Being placed on a step, or denied one, has a lasting effect.
    if entry.cause is :raised | :stepped { continue }
    blamed.add(entry.clause)
    if order_matters(rules, so_far, entry) or order_matters(rules, causes, entry) {
      blamed.add(rules.order.clause)
    }
  }

  if benchmark is :promised(_) { blamed.add(rules.rounding.clause) }
  if causes.any(entry => entry.cause is :stepped) { blamed.add(rules.schedule_for(hours).clause) }
  add_unequal_raises(edit blamed, deal, history, benchmark, spell.first)

  gap = gap_on(history, benchmark, spell.first) else panic("a spell compares two rates")
  add_rounding(edit blamed, deal, history.entries_through(spell.first), gap)
  if benchmark is :career(other) {
    add_rounding(edit blamed, deal, other.entries_through(spell.first), gap)
  }

  blamed
}

fn causes_of(history: Career, benchmark: Benchmark, spell: Period) -> List<Entry> {
  // When a worker is waiting for what they're due, whatever ends the wait came late. A promotion
  // wasn't due to them.
  var causes = history.entries_on(spell.last + 1).filter(entry => entry.cause is not :promoted)
  match benchmark {
    :old_rate(_) => return history.entries_on(spell.first)
    :promised(_) => causes.extend(history.entries_through(spell.last))
    :career(other) => {
      causes.retain(entry => not is_shared_raise(entry, history, other))
      add_widening_entries(edit causes, history, other, spell.last)
    }
  }

  causes
}

// The raises since the offer's start that went into the scale's rate for this entry. Those that
// came before the worker reached the grade aren't in their career.
fn raises_in(deal: Bargain, entry: Entry) -> [RaisedScale] {
  from deal

  raises = grade_of(deal, entry).raises[..]
  first = raises.partition_point(raise => raise.day < deal.period().first)
  raises[first..raises.partition_point(raise => raise.day <= entry.day)]
}

fn grade_of(deal: Bargain, entry: Entry) -> read Grade {
  from deal

  deal.rules_of(entry.clause).grades[entry.grade]
}

// The raises that set the worker's scale below the one that they're compared with.
fn add_unequal_raises(
  edit blamed: Set<ClauseId>,
  deal: Bargain,
  history: Career,
  benchmark: Benchmark,
  day: Day,
) {
  own = history.entries_through(day)
  compared = match benchmark {
    :promised(_) => return add_raises_apart(edit blamed, deal, own, [], _ => true)
    :career(other) => other.entries_through(day)
    :old_rate(_) => {
      // Earlier raises only play a part in a cut if it comes with a new scale.
      arrival = own.find_last_where(
        entry => entry.day == day and entry.cause is :moved | :stayed | :promoted
      )
      own[..arrival else return]
    }
  }

  add_raises_apart(edit blamed, deal, own, compared, change => change <= 0)
  add_raises_apart(edit blamed, deal, compared, own, change => change > 0)
}

// The raises behind any of `entries` that aren't in the scale that `others` end on. `is_harmful` is
// given what one added to the entry's step.
fn add_raises_apart(
  edit blamed: Set<ClauseId>,
  deal: Bargain,
  entries: [Entry],
  others: [Entry],
  is_harmful: fn(Int) -> Bool,
) {
  shared: [RaisedScale] = if others.last() is some(last) { raises_in(deal, last) } else { [] }
  for entry in entries {
    var rate = grade_of(deal, entry).scale_on(deal.period().first - 1)[entry.step]
    for raise in raises_in(deal, entry) {
      change = raise.scale[entry.step] - rate
      if is_harmful(change) and shared.all(other => other.clause != raise.clause) {
        blamed.add(raise.clause)
      }

      rate += change
    }
  }
}

// A raise can be rounded by up to one unit, so rounding is blamed for a gap that's no more than
// that.
fn add_rounding(edit blamed: Set<ClauseId>, deal: Bargain, entries: [Entry], gap: Int) {
  for entry in entries {
    rounding = deal.rules_of(entry.clause).rounding
    if gap <= rounding.value.unit * raises_in(deal, entry).size { blamed.add(rounding.clause) }
  }
}

// Whether a move or a promotion shares its day with a raise or a step.
fn order_matters(rules: BaseRules, entries: [Entry], entry: Entry) -> Bool {
  if entry.cause is not :moved | :promoted { return false }
  entries.any(other => other.day == entry.day and other.cause is :raised | :stepped)
    or rules.grades[entry.grade].raises.any(raise => raise.day == entry.day)
}

// What happened to either worker on the days that `low` lost ground.
fn add_widening_entries(edit causes: List<Entry>, low: Career, high: Career, last: Day) {
  for entries in [low.entries_through(last), high.entries_through(last)] {
    for entry in entries {
      if is_shared_raise(entry, low, high) { continue }
      if loses_ground(low, high, entry.day) { causes.push(entry) }
    }
  }
}

fn loses_ground(low: Career, high: Career, day: Day) -> Bool {
  gap = gap_on(low, :career(high), day) else return false
  gap_before = gap_on(low, :career(high), day - 1) else return true  // One of them was just hired.
  gap > gap_before
}

fn is_shared_raise(entry: Entry, one: Career, other: Career) -> Bool {
  entry.cause is :raised and got_raise(one, entry.clause) and got_raise(other, entry.clause)
}

fn got_raise(history: Career, clause: ClauseId) -> Bool {
  history.entries.any(entry => entry.cause is :raised and entry.clause == clause)
}
