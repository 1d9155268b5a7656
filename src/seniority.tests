const senior = Standing {
  subject: 0,
  grade: 0,
  hours: 4000,
  hired: 10,
  joined_grade: Joining { is_newcomer: true, day: 50 },
  rate: 2100,
  rate_before: 2100,
  placed_by: none,
}

const junior = Standing { ..senior, subject: 1, hired: 11, rate: 2101 }

fn passings(standings: [Standing]) -> List<Passing> {
  standings.flat_map(low => {
    threats(standings)[low.pay()]
      .filter(high => overtakes(high, low))
      .map(high => Passing { junior: high, senior: low })
  })
}

test "overtaking takes a later hire, more pay, and the same grade and hours" {
  expect passings([senior, junior]) == [Passing { junior, senior }]
  other = each(
    Standing { ..junior, hired: 10 },
    Standing { ..junior, rate: 2100 },
    Standing { ..junior, grade: 1 },
    Standing { ..junior, hours: 3750 },
    Standing { ..junior, rate_before: 2101 },
  )

  expect passings([senior, other]).is_empty()
}

test "someone who was in the grade first only overtakes from behind" {
  joined_grade =
    each(Joining { is_newcomer: true, day: 49 }, Joining { is_newcomer: false, day: 51 })
  expect not overtakes(Standing { ..junior, joined_grade }, senior)
  expect overtakes(Standing { ..junior, joined_grade, rate_before: 2099 }, senior)
}
