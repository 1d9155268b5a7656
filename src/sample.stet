// Invents the workers to follow. Traps gather around the dates that the agreements name, so the
// sample has each of those, the days on either side, and the first of every month.
import ./bargain { Bargain, Job }
import ./calendar { Day, Period, YearlyDate }
import ./past { Past }
import ./steps { StepClock }
import ./subjects { Cohort, Subject }
import ./terms { GradeId, Hours, Terms }
import ./workers { Outlook, Worker }

// Among those whose waits are long over, every anniversary needs both an earlier and a later hire.
// It can take 12 years to find two February 29s, and the rest allows for parts of a year.
const spare_years = 15

// Those that most promotions lead to come first, so that no core is left with a long one at the
// end.
pub fn cohorts(deal: Bargain) -> List<Cohort> {
  var all = List<Cohort>()
  for grade in 0..deal.offer.rules.grades.size {
    for hours in deal.offer.rules.hours.value { all.push(Cohort { grade, hours }) }
  }

  promotions = deal.offer.rules.promotions
  all.sorted_by(cohort => -promotions.count(rule => rule.value.new_grade == cohort.grade))
}

// Hours that have the same `steps` lines get the same rates, so only the highest of them need to be
// followed, whose traps cost most. Returns how many cohorts this one stands for, which may be none.
pub fn stands_for(deal: Bargain, cohort: Cohort) -> Int {
  (current, offer) = (deal.current.rules, deal.offer.rules)
  alike = offer.hours.value.filter(hours => {
    current.schedule_for(hours) == current.schedule_for(cohort.hours)
      and offer.schedule_for(hours) == offer.schedule_for(cohort.hours)
  })

  if alike.max() == cohort.hours { alike.size } else { 0 }
}

// Passes them on one at a time, since there can be too many to keep. The time before a promotion
// isn't checked again, since it's that of the worker who stays put.
pub fn each_subject(deal: Bargain, cohort: Cohort, visit: fn(Subject)) {
  for worker in unpromoted(deal, cohort.grade, cohort.hours) {
    visit(Subject(deal, worker.outlook(deal), is_stand_in: not worker.is_on_earned_step(deal)))
  }

  days = sampled_days(deal)
  for rule in deal.offer.rules.promotions {
    if rule.value.new_grade != cohort.grade { continue }
    for worker in unpromoted(deal, rule.value.old_grade, cohort.hours) {
      staying = Frozen.of(worker.outlook(deal))
      is_stand_in = not worker.is_on_earned_step(deal)
      for day in promotion_days(deal, days, staying) {
        for promoted in worker.promoted_on(deal, day, cohort.grade) {
          visit(Subject(deal, promoted.outlook(deal), staying, is_stand_in))
        }
      }
    }
  }
}

fn unpromoted(deal: Bargain, grade: GradeId, hours: Hours) -> List<Worker> {
  var all = List<Worker>()
  for job in deal.jobs_in(grade) {
    for anniversary in anniversaries(deal) { all.append(incumbents(deal, job, hours, anniversary)) }
    for hired in sampled_days(deal) { all.push(Worker { job, step: none, hired, hours }) }
  }

  // February 28 and 29 give the same workers in most years.
  Set.of(all).keys()
}

// A worker for each year of service, on the step that today's terms would have taken them to.
fn incumbents(deal: Bargain, job: Job, hours: Hours, anniversary: YearlyDate) -> List<Worker> {
  grade = job.current_grade else return []
  rules = deal.current.rules
  top = rules.grades[grade].top_step()
  start = deal.period().first
  var served = List<Worker>(), from_bottom = List<Worker>()
  for service in 0..=longest_service(deal, hours) {
    hired = anniversary.in_year(calendar.to_date(start).year - service) else break
    if hired >= start { continue }
    first_step = rules.starting_step(grade, hired).value
    served.push(Worker { job, step: Past(deal, hired, hours, first_step, top).step, hired, hours })
    from_bottom.push(Worker { job, step: Past(deal, hired, hours, 0, top).step, hired, hours })
  }

  at_top = served.filter(worker => worker.step == top)
  if at_top.is_empty() {
    fail rules.schedule_for(hours).clause
      .problem("nobody can have served long enough to reach the top step")
  }

  // Every step is tried, even one that a hiring rule has left empty.
  on_empty_steps = from_bottom.filter(worker => served.all(other => other.step != worker.step))
  groups = at_top.group_by(worker => prospects(deal, worker.past(deal).clock, hours))
  on_empty_steps
    + served.filter(worker => worker.step != top)
    + groups.values().flat_map(alike => newest_and_oldest(alike))
}

// Of workers who are paid alike, the newest overtakes anyone that the others do, and the
// longest-serving is overtaken whenever the others are. `alike` is in order of service.
fn newest_and_oldest(alike: [Worker]) -> List<Worker> {
  if alike is [newest, .., oldest] { [newest, oldest] } else { copy alike }
}

// Enough years to climb today's longest scale despite past freezes, and then sit out any wait,
// after which more service changes nobody's pay. It's the same for every grade, since moves and
// promotions mix them.
fn longest_service(deal: Bargain, hours: Hours) -> Int {
  today = deal.current.rules.schedule_for(hours).value.years_per_step()
  offered = deal.offer.rules.schedule_for(hours).value.years_per_step()
  steps = deal.current.rules.grades.map(grade => grade.top_step()).max()
    else panic("the reader insists on a grade")
  frozen = past_freezes(deal).sum(freeze => freeze.length().ceil_div(365))
  steps * today + frozen + max(today, offered) + spare_years
}

// The parts of today's freezes that come before the offer.
fn past_freezes(deal: Bargain) -> List<Period> {
  eve = deal.period().first - 1
  deal.current.rules.freezes
    .map(freeze => Period { ..freeze.value, last: min(freeze.value.last, eve) })
    .filter(freeze => freeze.first <= eve)
}

// All that service decides about the pay of someone on a given step, under either set of terms.
data Prospects { anniversary: YearlyDate, offered_step: Day?, current_step: Day? }

fn prospects(deal: Bargain, clock: StepClock, hours: Hours) -> Prospects {
  Prospects {
    anniversary: clock.anniversary,
    offered_step: deal.offer.rules.schedule_for(hours).value.first_step_in(clock, deal.period()),
    current_step: deal.current.rules.schedule_for(hours).value.first_step_in(clock, deal.period()),
  }
}

fn anniversaries(deal: Bargain) -> List<YearlyDate> {
  var all = List.filled_by(12, index => YearlyDate { month: index + 1, day: 1 })
  for day in sampled_days(deal) { _ = all.push_unique(calendar.anniversary_of(day)) }
  _ = all.push_unique(calendar.anniversary_of(deal.period().first - 1))

  // These shaped the service of today's workers, even if the offer is too short to include them.
  past_days = past_freezes(deal).flat_map(freeze => [freeze.first, freeze.last + 1])
    + deal.current.rules.hiring.map(rule => rule.value.since)
  dates = common_step_dates(deal) + past_days.map(day => calendar.anniversary_of(day))
  for day in with_neighbors(dates.map(date => date.in_leap_year())) {
    _ = all.push_unique(calendar.anniversary_of(day))
  }

  // February 29 brings in hires on the 28th in common years, so they're tried in leap years too.
  if all.has(YearlyDate { month: 2, day: 29 }) {
    _ = all.push_unique(YearlyDate { month: 2, day: 28 })
  }

  all
}

// A promotion is also tried on and around each of the worker's own steps.
fn promotion_days(deal: Bargain, sampled: List<Day>, staying: Outlook) -> List<Day> {
  step_days = staying.offer.entries.filter(entry => entry.cause is :stepped).map(entry => entry.day)
  days = calendar.sorted_once_each(sampled + with_neighbors(step_days))
  days.filter(day => day > staying.worker.hired and deal.period().has(day))
}

fn sampled_days(deal: Bargain) -> List<Day> {
  month_starts = deal.period().months().map(month => month.first)
  edges = named_days(deal.current) + named_days(deal.offer) + common_step_days(deal)
  named = with_neighbors(edges + [deal.period().last + 1]).filter(day => deal.period().has(day))
  earlier = named.flat_map(day => in_earlier_years(day, deal.period().first))
  calendar.sorted_once_each(month_starts + named + earlier)
}

// Someone who's hired or promoted on one of these has an anniversary on `day`.
fn in_earlier_years(day: Day, first: Day) -> List<Day> {
  anniversary = calendar.anniversary_of(day)
  var days = List<Day>()
  for year in calendar.to_date(first).year..calendar.to_date(day).year {
    if anniversary.in_year(year) is some(earlier) and earlier >= first { days.push(earlier) }
  }

  days
}

fn named_days(agreement: Terms) -> List<Day> {
  rules = agreement.rules
  var days: List<Day> = [agreement.term.value.first]
  for grade in rules.grades { days.append(grade.raises.map(raise => raise.day)) }
  for freeze in rules.freezes { days.extend([freeze.value.first, freeze.value.last + 1]) }
  for rule in rules.hiring { days.push(rule.value.since) }
  days
}

// Each date on which everyone steps, and those a wait before and after it, which decide who has
// waited long enough. A wait under one agreement may have begun with a step under the other.
fn common_step_dates(deal: Bargain) -> List<YearlyDate> {
  rules = deal.current.rules.step_rules + deal.offer.rules.step_rules
  var dates = List<YearlyDate>()
  for rule in rules {
    :fixed(date) = rule.value.schedule.timing else continue
    for wait in rules.map(other => other.value.schedule.wait_months) {
      for months in [0, -wait, wait] { _ = dates.push_unique(date.plus_months(months)) }
    }
  }

  dates
}

// Naming every first of the month would make the sample nine times as large. The first two put a
// day at each end of one month, in the year that leaves most time for a trap to show.
fn first_monthly_step_days(deal: Bargain) -> List<Day> {
  rules = deal.current.rules.step_rules + deal.offer.rules.step_rules
  if not rules.any(rule => rule.value.schedule.timing is :month_start) { return [] }
  first = calendar.month_start_on_or_after(deal.period().first)
  if first > deal.period().last { return [] }
  [first, first + calendar.days_in_month_of(first)]
}

fn common_step_days(deal: Bargain) -> List<Day> {
  var days = first_monthly_step_days(deal)
  for date in common_step_dates(deal) {
    var after = deal.period().first - 1
    while date.next_after(after) is some(day) and deal.period().has(day) {
      days.push(day)
      after = day
    }
  }

  days
}

fn with_neighbors(days: [Day]) -> List<Day> { days.flat_map(day => [day - 1, day, day + 1]) }
