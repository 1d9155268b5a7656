// Finds who is overtaken in a cohort of the sample, which can have a million careers. That's too
// many to keep, or to look at on every day. So a first pass keeps only the newest hires who stand
// alike, and a second holds each career against the few of them who could pass it.
import ./bargain { Bargain }
import ./calendar { Day, Period }
import ./career { Career }
import ./clauses { ClauseId }
import ./findings { Finding }
import ./overtaking { describe, overtakes_today, root_clause, standing, standing_today }
import ./sample { Subject }
import ./seniority { Passing, Pay, Standing }
import ./workers { Worker }

// A standing's `subject` is a position in `workers`.
pub type Search { workers: List<Worker> = [], newest: Map<(Period, Pay), List<Standing>> = Map() }

// Days on which a worker's standing stays the same.
data Stretch { period: Period, standing: Standing }

// A newer hire who could pass a worker on this day, if the worker has served long enough.
data Rival { day: Day, standing: Standing, today: Standing? }

data Rivals {
  // The rivals of those who are paid that way, under the clause that lets them pass, and by date.
  by_pay: Map<Pay, Map<ClauseId, List<Rival>>> = Map(),
  subjects: Map<Size, Subject> = Map(),
}

// `since` is earlier than `day` if they were first passed in a way that happens today too.
data Passed { day: Day, since: Day, junior: Size, happens_today: Bool }

pub fn Search.new() -> Search { Search {} }

// A stand-in's step doesn't follow from their service, so they can't be ranked by seniority.
pub fn Search.add(edit self, deal: Bargain, subject: Subject) {
  if subject.is_stand_in { return }
  for stretch in stretches(deal, @workers.size, subject, subject.outlook.offer) {
    edit alike = @newest.get_or_insert((stretch.period, stretch.standing.pay()), [])
    seniority.keep_if_newest(edit alike, stretch.standing)
  }

  @workers.push(subject.outlook.worker)
}

// Passes on the findings for one worker at a time.
pub fn Search.each_overtaken(self, deal: Bargain, visit: fn(take List<Finding>)) {
  rivals = @rivals(deal)
  for index, worker in @workers {
    visit(rivals.overtakings(deal, index, Subject { outlook: worker.outlook(deal) }))
  }
}

fn Search.rivals(self, deal: Bargain) -> Rivals {
  var rivals = Rivals {}
  for (day, standings) in @standings_by_day() {
    for pay, juniors in seniority.threats(standings) {
      for junior in juniors {
        subject = rivals.subjects.get_or_insert_by(junior.subject, () => Subject {
          outlook: @workers[junior.subject].outlook(deal),
        })

        rival = Rival { day, standing: junior, today: standing_today(deal, subject, day) }
        edit by_root = rivals.by_pay.get_or_insert(pay, Map())
        by_root.get_or_insert(root_clause(deal, junior, pay), []).push(rival)
      }
    }
  }

  rivals
}

// For each day on which anyone's pay changes.
fn Search.standings_by_day(self) -> List<(Day, List<Standing>)> {
  all = @newest.entry_list()
    .flat_map(entry => entry.value.map(standing => Stretch { period: entry.key.0, standing }))
    .sorted_by(stretch => stretch.standing.subject)
  changes = all.filter(stretch => stretch.standing.rate != stretch.standing.rate_before)
  days = calendar.sorted_once_each(changes.map(stretch => stretch.period.first))
  var by_day = days.map(day => (day, List<Standing>()))
  for stretch in all {
    first = days.partition_point(day => day < stretch.period.first)
    for at in first..days.partition_point(day => day <= stretch.period.last) {
      by_day[at].1.push(stretch.standing)
    }
  }

  by_day
}

// A worker may be passed again and again for one reason. That gives one finding: the first that the
// current terms wouldn't also give, or failing that, the first of all.
fn Rivals.overtakings(self, deal: Bargain, index: Size, senior: Subject) -> List<Finding> {
  today = senior.outlook.current.map(history => stretches(deal, index, senior, history)) else []
  var found = List<(ClauseId, Passed)>()
  for stretch in stretches(deal, index, senior, senior.outlook.offer) {
    by_root = @by_pay.get(stretch.standing.pay()) else continue
    for root, rivals in by_root {
      known = found.find_where(one => one.0 == root)
      if known is some(at) and not found[at].1.happens_today { continue }
      passed = first_to_pass(rivals, stretch, today) else continue
      match known {
        none => found.push((root, passed))
        some(at) => if not passed.happens_today {
          found[at].1 = Passed { ..passed, since: found[at].1.since }
        }
      }
    }
  }

  found.map(((root, passed)) => Finding {
    ..describe(deal, senior, @subjects[passed.junior], passed.day, root),
    happens_today: passed.happens_today,
    passed_since: passed.since,
  })
}

// The same choice, within one stretch. `today` has the worker's stretches under the current terms.
fn first_to_pass(rivals: [Rival], stretch: Stretch, today: [Stretch]) -> Passed? {
  // Whoever is named is really there, and overtakes them.
  claim if result is some(passed) {
    any rival in rivals {
      (rival.day, rival.standing.subject) == (passed.day, passed.junior)
        and seniority.overtakes(rival.standing, stretch.standing)
    }
  }

  var first: Passed? = none, at = 0
  for rival in rivals[rivals.partition_point(rival => rival.day < stretch.period.first)..] {
    if rival.day > stretch.period.last { break }
    if not seniority.overtakes(rival.standing, stretch.standing) { continue }
    while at < today.size and today[at].period.last < rival.day { at += 1 }
    passing = Passing { junior: rival.standing, senior: stretch.standing }
    happens_today = overtakes_today(passing, rival.today, today.get(at)?.standing)
    since = first?.day else rival.day
    passed = Passed { day: rival.day, since, junior: rival.standing.subject, happens_today }
    if not happens_today { return passed }
    if first is none { first = passed }
  }

  first
}

// Each day in the grade on which something happens to them, and the quiet days that follow it.
fn stretches(deal: Bargain, index: Size, subject: Subject, history: Career) -> List<Stretch> {
  in_grade = subject.time_in_grade(deal)
  var all = List<Stretch>(), day = in_grade.first
  while day <= in_grade.last {
    eventful = standing(deal, index, subject.outlook.worker, history, day)
    all.push(Stretch { period: Period { first: day, last: day }, standing: eventful })
    last = history.steady_until(day, in_grade.last)
    if last > day {
      quiet = Standing { ..eventful, rate_before: eventful.rate, placed_by: none }
      all.push(Stretch { period: Period { first: day + 1, last }, standing: quiet })
    }

    day = last + 1
  }

  all
}
