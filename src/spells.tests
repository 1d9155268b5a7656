import ./career { Entry }
import ./clauses { ClauseId }

type Small = Int where 1 <= it <= 9

fn career_of(changes: [(Small, Small)]) -> Career {
  clause = ClauseId { source: :offer, line_number: 1 }
  entries = changes.sorted_by(change => change.0).map(((day, rate)) => {
    Entry { day, cause: :raised, clause, grade: 0, step: 0, rate }
  })

  Career { opening_rate: none, entries }
}

test "spells cover just the days of lower pay" (
  mine: List<(Small, Small)>,
  theirs: List<(Small, Small)>,
) {
  low = career_of(mine)
  high = career_of(theirs)
  found = spells_below(low, :career(high), Period { first: 2, last: 8 })
  var total = 0
  for day in 0..=10 {
    gap = if low.rate_on(day) is some(paid) and high.rate_on(day) is some(due) {
      due - paid
    } else {
      0
    }

    is_short = 2 <= day <= 8 and gap > 0
    if is_short { total += gap }
    expect found.any(spell => spell.period.has(day)) == is_short
  }

  expect found.sum(spell => spell.shortfall) == total
  for index in 1..found.size {
    expect found[index - 1].period.last + 1 < found[index].period.first
  }
}
