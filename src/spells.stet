// Finds the stretches of time in which a worker is paid less than they should be.
import ./calendar { Day, Period }
import ./career { Career }

// What a worker's base rate is measured against.
pub type Benchmark = career(read Career) | old_rate(Int) | promised(Int)

// A run of days on which the rate is below the benchmark. `shortfall` adds up each day's gap.
pub data Spell { period: Period, shortfall: i128 }

pub fn Benchmark.rate_on(self, day: Day) -> Int? {
  match self {
    :career(other) => Int(try other.rate_on(day))
    :old_rate(rate) | :promised(rate) => rate
  }
}

// How far the rate is below the benchmark, or none if either worker hasn't been hired yet.
pub fn gap_on(history: Career, benchmark: Benchmark, day: Day) -> Int? {
  (try benchmark.rate_on(day)) - (try history.rate_on(day))
}

// The gap on this day, if a spell starts then.
pub fn opening_gap(history: Career, benchmark: Benchmark, day: Day) -> Int? {
  claim (result is not none)
    == (is_below(history, benchmark, day) and not is_below(history, benchmark, day - 1))

  if gap_on(history, benchmark, day - 1) is some(before) and before > 0 { return none }
  gap = try gap_on(history, benchmark, day)
  if gap > 0 { gap } else { none }
}

pub spec fn is_below(history: Career, benchmark: Benchmark, day: Int) -> Bool {
  paid = history.closing_rate(day) else return false
  match benchmark {
    :career(other) => other.closing_rate(day) is some(due) and paid < due
    :old_rate(due) | :promised(due) => paid < due
  }
}

pub spec fn covers(spells: [Spell], day: Int) -> Bool {
  any spell in spells { spell.period.first <= day <= spell.period.last }
}

pub fn spells_below(history: Career, benchmark: Benchmark, within: Period) -> List<Spell> {
  // The spells have every day of lower pay, and no other.
  claim every day: Int {
    covers(result, day)
      == (within.first <= day <= within.last and is_below(history, benchmark, day))
  }

  var found = List<Spell>(), day = within.first
  while day <= within.last {
    invariant within.first <= day and (day <= within.last + 1 or day == within.first)

    // Neither rate changes from `day` to `last`, so one comparison settles all of those days.
    invariant every past: Int {
      covers(found, past) == (within.first <= past < day and is_below(history, benchmark, past))
    }

    var last = history.steady_until(day, within.last)
    if benchmark is :career(other) { last = other.steady_until(day, last) }

    if gap_on(history, benchmark, day) is some(gap) and gap > 0 {
      add_days(edit found, Period { first: day, last }, gap)
    }

    day = last + 1
  }

  found
}

fn add_days(edit found: List<Spell>, period: Period, gap: Int) {
  proved require period.first <= period.last
  proved require every spell in found { spell.period.first <= spell.period.last }
  claim every spell in found { spell.period.first <= spell.period.last }
  claim every day: Int {
    covers(found, day) == (covers(old found, day) or period.first <= day <= period.last)
  }

  shortfall = i128(gap) * period.length()
  if edit found.last() is some(previous) and previous.period.last + 1 == period.first {
    previous.period.last = period.last
    previous.shortfall += shortfall
  } else {
    found.push(Spell { period, shortfall })
  }
}
