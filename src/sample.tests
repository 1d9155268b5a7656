import ./clauses { Problem }
import ./fixtures { current_terms, fair_offer, on }
import ./whole_cohort { subjects_of }

test "every grade, step and set of hours is tried, whatever the step rule" {
  rule = each("anniversary", "first of month", "July 1", "June 30", "February 29")
  wait = each("", " after 6 months", " after 30 months")
  start = each("2027-07-01", "2028-02-29", "2028-03-01", "2028-01-01")
  deal = Bargain(
    current_terms.replace("anniversary", "{rule}{wait}"),
    fair_offer.replace("2027-07-01", start),
  )

  var tried = Set<(Int, Int, Int)>()
  for cohort in cohorts(deal) {
    all = subjects_of(cohort, deal).map(subject => subject.outlook.worker)
    for worker in all {
      step = worker.step else continue
      tried.add((try worker.job.current_grade, step, worker.hours))
      expect not all.any(
        other => other.hired > worker.hired and other.step is some(higher) and higher > step
      )
    }
  }

  expect tried.size == 2 * 3 * 2
}

test "promotions are tried around each raise and each of the worker's steps" {
  offer = fair_offer + "raise 1% on 2028-05-17\npromote Clerk to Lead: step 1"
  subjects = subjects_of(Cohort { grade: 1, hours: 4000 }, Bargain(current_terms, offer))
  all = subjects.map(subject => subject.outlook.worker)
  for date in ["2028-05-16", "2028-05-17", "2028-05-18", "2028-02-29", "2028-03-02", "2029-06-01"] {
    expect all.any(worker => worker.hired == on("2027-03-01") and worker.promoted?.day == on(date))
  }

  expect all.any(worker => worker.hired == on("2026-05-18"))
  expect Set.of(all).size == all.size
}

test "a top step that nobody could have reached is refused" {
  deal = Bargain(current_terms.replace("anniversary", "anniversary after 99999 months"), fair_offer)
  expect subjects_of(Cohort { grade: 0, hours: 4000 }, deal) fails Problem { line_number: 6, .. }
}

fn top_step_hires(deal: Bargain, hours: Hours = 4000) -> List<Text> {
  incumbents(deal, deal.job_of(0), hours, YearlyDate { month: 3, day: 1 })
    .filter(worker => worker.step == 2)
    .map(worker => "{calendar.to_date(worker.hired)}")
}

test "the top step has the newest and the longest-serving of those whose waits end together" {
  expect top_step_hires(Bargain(current_terms, fair_offer)) == ["2025-03-01", "2009-03-01"]

  slow = fair_offer + "steps on anniversary after 36 months for 20 hours"
  expect top_step_hires(Bargain(current_terms, slow), 2000)
    == ["2025-03-01", "2024-03-01", "2023-03-01", "2007-03-01"]

  // This wait is longer than the calendar, so it ends for nobody.
  endless = fair_offer.replace("anniversary", "anniversary after 99999 months")
  expect top_step_hires(Bargain(current_terms, endless)) == ["2025-03-01", "0000-03-01"]
}

test "February 28 is tried in leap years, whenever February 29 is tried" {
  deal = Bargain(current_terms, fair_offer + "raise 1% on 2028-03-01")
  hires = unpromoted(deal, 0, 4000).map(worker => worker.hired)
  expect ["2024-02-29", "2025-02-28"].all(date => hires.has(on(date)))
  expect anniversaries(deal).has(calendar.anniversary_of(on("2024-02-28")))
}

test "anniversaries, hires and promotions are tried a wait before and after a common step" {
  rule = "March 10 after 4 months"
  promotion = "promote Clerk to Lead: step 1"
  deal = if each(true, false) {
    Bargain(current_terms.replace("anniversary", rule), fair_offer + promotion)
  } else {
    Bargain(current_terms, fair_offer.replace("anniversary", rule) + promotion)
  }

  all = subjects_of(Cohort { grade: 1, hours: 4000 }, deal).map(subject => subject.outlook.worker)
  for date in ["07-09", "07-10", "07-11", "11-09", "11-10", "11-11"] {
    expect all.any(worker => worker.hired == on("2026-{date}"))
    expect all.any(worker => worker.hired == on("2027-{date}"))
    expect all.any(worker => worker.promoted?.day == on("2028-{date}"))
  }
}

test "of the hours that share their steps lines in both agreements, the highest stand for all" {
  (today, offered, counts) = each<(Text, Text, List<Int>)>(
    ("", "", [3, 0, 0]),
    ("", "steps on July 1 for 40 hours", [1, 0, 2]),
    ("steps on July 1 for 30 hours", "", [2, 0, 1]),
    ("steps on July 1 for 30 hours", "steps on July 1 for 20 hours", [1, 1, 1]),
  )

  deal = Bargain(
    current_terms.replace("40, 20", "40, 20, 30") + today,
    fair_offer.replace("40, 20", "40, 20, 30") + offered,
  )

  expect cohorts(deal)[..3].map(cohort => stands_for(deal, cohort)) == counts
}
