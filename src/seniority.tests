import ./standings { junior, near_misses, senior }

test "overtaking takes a later hire, more pay, and the same grade and hours" {
  expect overtakes(junior, senior)
  expect near_misses.all(other => not overtakes(other, senior) and not overtakes(senior, other))
}

test "someone who was in the grade first only overtakes from behind" {
  joined_grade =
    each(Joining { is_newcomer: true, day: 49 }, Joining { is_newcomer: false, day: 51 })
  expect not overtakes(Standing { ..junior, joined_grade }, senior)
  expect overtakes(Standing { ..junior, joined_grade, rate_before: 2099 }, senior)
}
