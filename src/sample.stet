// Invents the workers to follow. Traps gather around the dates that the agreements name, so the
// sample has each of those, the days on either side, and the first of every month.
import ./bargain { Bargain, Job }
import ./calendar { Day, Period, YearlyDate }
import ./career { Entry }
import ./terms { GradeId, Hours, Terms }
import ./workers { Outlook, Promoted, Worker }

// The top step gets someone who has just reached it, and someone who has been there this long.
const veteran_years = 10

// Everyone who spends time in one of the offer's grades, with the same hours.
pub data Cohort { grade: GradeId, hours: Hours }

// For a promoted worker, `if_not_promoted` is what staying put would have brought.
pub data Subject { outlook: Outlook, if_not_promoted: Frozen<Outlook>? = none }

// The hire, move or promotion that brings them into their cohort's grade.
pub fn Subject.arrival(self) -> Entry {
  entries = @outlook.offer.entries
  entries.first_where(entry => entry.cause is :promoted) else entries[0]
}

// The time before a promotion isn't checked again, since it's that of the worker who stays put.
pub fn Subject.time_in_grade(self, deal: Bargain) -> Period {
  Period { first: @arrival().day, last: deal.period().last }
}

pub fn cohorts(deal: Bargain) -> List<Cohort> {
  var all = List<Cohort>()
  for grade in 0..deal.offer.rules.grades.size {
    for hours in deal.offer.hours.value { all.push(Cohort { grade, hours }) }
  }

  all
}

pub fn Cohort.subjects(self, deal: Bargain) -> List<Subject> {
  var all =
    unpromoted(deal, @grade, @hours).map(worker => Subject { outlook: worker.outlook(deal) })
  for rule in deal.offer.rules.promotions {
    if rule.value.new_grade != @grade { continue }
    for worker in unpromoted(deal, rule.value.old_grade, @hours) {
      staying = Frozen.of(worker.outlook(deal))
      for day in promotion_days(deal, staying) {
        promoted = Worker { ..worker, promoted: Promoted { day, grade: @grade } }
        all.push(Subject { outlook: promoted.outlook(deal), if_not_promoted: staying })
      }
    }
  }

  all
}

fn unpromoted(deal: Bargain, grade: GradeId, hours: Hours) -> List<Worker> {
  var all = List<Worker>()
  for job in deal.jobs_in(grade) {
    for anniversary in anniversaries(deal) { all.append(incumbents(deal, job, hours, anniversary)) }
    for hired in sampled_days(deal) { all.push(Worker { job, step: none, hired, hours }) }
  }

  // February 28 and 29 give the same workers in most years.
  Set.of(all).keys()
}

// One worker for each year of service, on the step that today's rule would have taken them to. So
// on the eve of the offer, nobody is on a higher step than a longer-serving colleague.
fn incumbents(deal: Bargain, job: Job, hours: Hours, anniversary: YearlyDate) -> List<Worker> {
  top = deal.current.rules.grades[job.current_grade else return []].top_step()
  schedule = deal.current.rules.schedule_for(hours)
  too_slow = schedule.clause.problem("nobody can have served long enough to reach the top step")
  start = deal.period().first
  var found = List<Worker>(), year = Int(calendar.to_date(start).year)
  while found.last()?.step != top {
    hired = anniversary.in_year(year) else fail too_slow
    if hired < start {
      step = min(schedule.value.steps_earned(hired, start).size, top)
      found.push(Worker { job, step, hired, hours })
    }

    year -= 1
  }

  veteran_hired = anniversary.in_year(year + 1 - veteran_years) else fail too_slow
  found.push(Worker { job, step: top, hired: veteran_hired, hours })
  found
}

fn anniversaries(deal: Bargain) -> List<YearlyDate> {
  var all = List.filled_by(12, index => YearlyDate { month: index + 1, day: 1 })
  for day in sampled_days(deal) { _ = all.push_unique(calendar.anniversary_of(day)) }
  _ = all.push_unique(calendar.anniversary_of(deal.period().first - 1))
  all
}

// A promotion is also tried on and around each of the worker's own steps.
fn promotion_days(deal: Bargain, staying: Outlook) -> List<Day> {
  step_days = staying.offer.entries.filter(entry => entry.cause is :stepped).map(entry => entry.day)
  days = calendar.sorted_once_each(sampled_days(deal) + with_neighbors(step_days))
  days.filter(day => day > staying.worker.hired and deal.period().has(day))
}

fn sampled_days(deal: Bargain) -> List<Day> {
  month_starts = deal.period().months().map(month => month.first)
  named = with_neighbors(named_days(deal, deal.current) + named_days(deal, deal.offer))
  calendar.sorted_once_each(month_starts + named).filter(day => deal.period().has(day))
}

fn named_days(deal: Bargain, agreement: Terms) -> List<Day> {
  rules = agreement.rules
  var days: List<Day> = [agreement.term.value.first]
  for grade in rules.grades { days.append(grade.raises.map(raise => raise.day)) }
  for freeze in rules.freezes { days.extend([freeze.value.first, freeze.value.last + 1]) }
  for rule in rules.hiring { days.push(rule.value.since) }
  for rule in rules.step_rules {
    :fixed(date) = rule.value.schedule.timing else continue
    var after = deal.period().first - 1
    while date.next_after(after) is some(day) and deal.period().has(day) {
      days.push(day)
      after = day
    }
  }

  days
}

fn with_neighbors(days: [Day]) -> List<Day> { days.flat_map(day => [day - 1, day, day + 1]) }
