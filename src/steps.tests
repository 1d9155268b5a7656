import ./fixtures { on }

fn earned_before_2028(schedule: Schedule, hired: Text) -> List<Text> {
  var earned = List<Text>(), clock = clock_started_on(on(hired))
  period = Period { first: on(hired), last: on("2027-12-31") }
  while schedule.first_step_in(clock, period) is some(day) {
    earned.push("{calendar.to_date(day)}")
    clock.on_step_since = day
  }

  earned
}

const july_first = Timing.fixed(YearlyDate { month: 7, day: 1 })

test "steps on the anniversary" {
  expect earned_before_2028(Schedule { timing: :anniversary }, "2025-03-15")
    == ["2026-03-15", "2027-03-15"]
  expect earned_before_2028(Schedule { timing: :anniversary, wait_months: 24 }, "2023-03-15")
    == ["2025-03-15", "2027-03-15"]
}

test "steps at the start of a month wait for the first anniversary" {
  schedule = Schedule { timing: :month_start }
  expect earned_before_2028(schedule, "2025-03-02") == ["2026-04-01", "2027-04-01"]
  expect earned_before_2028(schedule, "2025-03-01") == ["2026-03-01", "2027-03-01"]
  expect earned_before_2028(schedule, "2025-12-31") == ["2027-01-01"]
}

test "steps on one date for everyone" {
  expect earned_before_2028(Schedule { timing: july_first }, "2027-06-30") == ["2027-07-01"]
  expect earned_before_2028(Schedule { timing: july_first }, "2027-07-01").is_empty()

  after_six_months = Schedule { timing: july_first, wait_months: 6 }
  expect earned_before_2028(after_six_months, "2026-01-01") == ["2026-07-01", "2027-07-01"]
  expect earned_before_2028(after_six_months, "2026-01-02") == ["2027-07-01"]
}

test "a change of timing doesn't pay twice for one anniversary" {
  clock = StepClock {
    anniversary: YearlyDate { month: 6, day: 15 },
    on_step_since: on("2027-06-15"),
  }

  expect Schedule { timing: :month_start }.next_date(clock, on("2027-06-30")) == on("2028-07-01")
}
