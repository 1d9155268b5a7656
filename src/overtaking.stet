// Follows workers who are overtaken by newer hires. rivals.stet has the search for the sample.
import parallel
import ./bargain { Bargain }
import ./calendar { Day, Period }
import ./career { Career, Entry }
import ./clauses { ClauseId }
import ./findings { Finding, is_matched_today }
import ./losses
import ./sample { Subject }
import ./seniority { Field, Passing, Pay, Standing }
import ./spells { spells_below }
import ./workers { Worker }

// `junior` is a position in the caller's list.
pub data Overtaken { junior: Size, finding: Finding }

// The first time that each subject is overtaken, if ever, and by the best-paid newer hire that day.
pub fn first_overtakings(deal: Bargain, subjects: [Subject]) -> List<Overtaken?> {
  var first: List<Overtaken?> = subjects.map(_ => none)
  for day in eventful_days(subjects) {
    field = Field(standings_on(deal, day, subjects))
    seniors = field.everyone.filter(senior => first[senior.subject] is none)
    juniors = parallel.map(seniors, senior => field.best_overtaker(senior))
    for at, senior in seniors {
      junior = juniors[at] else continue
      first[senior.subject] = overtaken(deal, subjects, Passing { junior, senior }, day)
    }
  }

  first
}

fn overtaken(deal: Bargain, subjects: [Subject], passing: Passing, day: Day) -> Overtaken {
  senior = subjects[passing.senior.subject]
  junior = subjects[passing.junior.subject]
  root = root_clause(deal, passing.junior, passing.senior.pay())
  var finding = describe(deal, senior, junior, day, root)
  finding.happens_today =
    overtakes_today(passing, standing_today(deal, junior, day), standing_today(deal, senior, day))
  Overtaken { junior: passing.junior.subject, finding }
}

// Whether the junior has overtaken the senior by this day, and is still ahead in the same grade.
pub fn has_overtaken(deal: Bargain, junior: Worker, senior: Worker, day: Day) -> Bool {
  (ahead, behind) = (junior.under_offer(deal), senior.under_offer(deal))
  so_far = spells_below(behind, :career(ahead), Period { first: deal.period().first, last: day })
  spell = (so_far.last() else return false).period
  spell.last == day
    and ahead.position_on(day).grade == behind.position_on(day).grade
    and seniority.overtakes(
      standing(deal, 0, junior, ahead, spell.first),
      standing(deal, 1, senior, behind, spell.first),
    )
}

fn eventful_days(subjects: [Subject]) -> List<Day> {
  var days = Set<Day>()
  for subject in subjects {
    for entry in subject.outlook.offer.entries { days.add(entry.day) }
  }

  days.keys().sorted()
}

fn standings_on(deal: Bargain, day: Day, subjects: [Subject]) -> List<Standing> {
  var all = List<Standing>()
  for index, subject in subjects {
    if subject.arrival().day > day { continue }
    if subject.leaves_on is some(left) and left <= day { continue }
    all.push(standing(deal, index, subject.outlook.worker, subject.outlook.offer, day))
  }

  all
}

pub fn standing(
  deal: Bargain,
  subject: Size,
  worker: Worker,
  history: Career,
  day: Day,
) -> Standing {
  position = history.position_on(day)
  happened: [Entry] = if position.day == day { history.entries_on(day) } else { [] }
  Standing {
    subject,
    grade: position.grade,
    hours: worker.hours,
    hired: worker.hired,
    joined_grade: worker.joined_grade_by(deal, day),
    rate: position.rate,
    rate_before: history.rate_on(day - 1),
    placed_by: happened.last_where(entry => entry.cause is not :raised | :held_back)?.clause,
  }
}

// If neither changed step, then a raise took the scale past someone's protected pay.
pub fn root_clause(deal: Bargain, junior: Standing, senior: Pay) -> ClauseId {
  junior.placed_by else senior.placed_by else deal.offer.rules.grades[junior.grade].clause
}

// Where they'd stand under the current terms, if those have their career.
pub fn standing_today(deal: Bargain, subject: Subject, day: Day) -> Standing? {
  standing(deal, 0, subject.outlook.worker, try subject.outlook.current, day)
}

// `junior` and `senior` are where the two would stand that day under the current terms.
pub fn overtakes_today(passing: Passing, junior: Standing?, senior: Standing?) -> Bool {
  junior is some(ahead)
    and senior is some(behind)
    and seniority.overtakes(ahead, behind)
    and is_matched_today(passing.junior.rate - passing.senior.rate, ahead.rate - behind.rate)
}

pub fn describe(
  deal: Bargain,
  senior: Subject,
  junior: Subject,
  day: Day,
  root: ClauseId,
) -> Finding {
  ahead = junior.outlook
  last = min(senior.time_in_grade(deal).last, junior.time_in_grade(deal).last)
  spell = spells_below(senior.outlook.offer, :career(ahead.offer), Period { first: day, last })[0]
  var finding = losses.finding(deal, senior, :overtaking, :career(ahead.offer), spell)
  finding.trap.root = root
  finding.junior = ahead.worker
  finding.clauses.extend(earlier_causes(deal, senior.outlook.worker, ahead.worker))
  finding
}

// The current clauses that closed the gap between the two before the offer started.
fn earlier_causes(deal: Bargain, senior: Worker, junior: Worker) -> List<ClauseId> {
  var causes: List<ClauseId> = if senior.step is none { [] } else { senior.past(deal).freezes }
  if junior.step is not none and junior.job.current_grade is some(grade) {
    start = deal.current.rules.starting_step(grade, junior.paid_from())
    if start.value > 0 { causes.push(start.clause) }
  }

  causes
}
