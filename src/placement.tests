import ./clauses { Clause, ClauseId, Problem }

const scale: Scale = [2000, 2100, 2200]

// The new rate of someone on one of four steps.
fn lands_on(wording: Text, step: Step, rate: Rate, unit: Rate = 1) -> Rate {
  var words = Words(Clause { id: ClauseId { source: :offer, line_number: 1 }, label: "", wording })
  rule = read_placement(edit words, 4, scale.size)
  scale[rule.new_step(step, rate, scale, Rounding { direction: :half_up, unit })]
}

test "placement by step" {
  expect lands_on("same step", 1, 2500) == 2100
  expect lands_on("same step", 3, 2500) == 2200
  expect lands_on("step 1", 3, 2500) == 2000
  expect lands_on("steps 1 1 2 3", 2, 2500) == 2100
}

test "placement by rate" {
  expect lands_on("next higher rate", 0, 2100) == 2200
  expect lands_on("next higher rate", 0, 2500) == 2200
  expect lands_on("equal or higher rate", 0, 2100) == 2100
  expect lands_on("nearest rate", 0, 2049) == 2000
  expect lands_on("nearest rate", 0, 2050) == 2100
  expect lands_on("at least 5% more", 0, 2000) == 2100
  expect lands_on("at least 5% more", 0, 2001) == 2200
  expect lands_on("at least 1.01 more", 0, 2000) == 2200
}

test "rounding can't turn a minimum increase into a cut" {
  expect lands_on("at least 1% more", 0, 2010, unit: 100) == 2100
}

test "coarse rounding can't take away a minimum increase" {
  // To the nearest 1.00, both of these round back to 20.00.
  expect lands_on(each("at least 0.40 more", "at least 2% more"), 0, 2000, unit: 100) == 2100
}

test "a step that doesn't exist, or a short table, is refused" {
  expect lands_on(each("step 4", "step 0", "steps 1 2 3", "wherever"), 0, 2000) fails Problem { .. }
}

test "with no higher rate to go to, a top step that pays less is passed over" {
  expect Placement.next_higher_rate.new_step(0, 2, [2, 1], Rounding { direction: :up, unit: 1 })
    == 0
}
