// Finds who is overtaken in a cohort of the sample, which can have a million careers. That's too
// many to keep, or to look at on every day. So a first pass keeps only the newest hires who stand
// alike, and a second holds each career against the few of them who could pass it.
import ./bargain { Bargain }
import ./calendar { Day, Period }
import ./clauses { ClauseId }
import ./findings { Finding }
import ./overtaking { describe, overtakes_today, root_clause, standing }
import ./sample { Subject }
import ./seniority { Passing, Pay, Standing }
import ./workers { Worker }

// A standing's `subject` is a position in `workers`.
pub type Search { workers: List<Worker> = [], newest: Map<(Period, Pay), List<Standing>> = Map() }

// Days on which a worker's standing stays the same.
data Stretch { period: Period, standing: Standing }

// A newer hire who could pass a worker on this day, if the worker has served long enough.
data Rival { day: Day, standing: Standing }

// `by_pay` has the rivals of those who are paid that way, by date.
data Rivals { by_pay: Map<Pay, List<Rival>> = Map(), subjects: Map<Size, Subject> = Map() }

data Passed { root: ClauseId, day: Day, junior: Size, happens_today: Bool }

pub fn Search.new() -> Search { Search {} }

// A stand-in's step doesn't follow from their service, so they can't be ranked by seniority.
pub fn Search.add(edit self, deal: Bargain, subject: Subject) {
  if subject.is_stand_in { return }
  for stretch in stretches(deal, @workers.size, subject) {
    edit alike = @newest.get_or_insert((stretch.period, stretch.standing.pay()), [])
    seniority.keep_if_newest(edit alike, stretch.standing)
  }

  @workers.push(subject.outlook.worker)
}

// Passes on the findings for one worker at a time.
pub fn Search.each_overtaken(self, deal: Bargain, visit: fn(take List<Finding>)) {
  rivals = @rivals(deal)
  for index, worker in @workers {
    visit(rivals.overtakings(deal, index, Subject { outlook: worker.outlook(deal) }))
  }
}

fn Search.rivals(self, deal: Bargain) -> Rivals {
  var rivals = Rivals {}
  for (day, standings) in @standings_by_day() {
    for threat in seniority.threats(standings) {
      for junior in threat.juniors {
        rivals.by_pay.get_or_insert(threat.pay, []).push(Rival { day, standing: junior })
        if rivals.subjects.has(junior.subject) { continue }
        rivals.subjects[junior.subject] = Subject {
          outlook: @workers[junior.subject].outlook(deal),
        }
      }
    }
  }

  rivals
}

// For each day on which anyone's pay changes.
fn Search.standings_by_day(self) -> List<(Day, List<Standing>)> {
  all = @newest.entry_list()
    .flat_map(entry => entry.value.map(standing => Stretch { period: entry.key.0, standing }))
    .sorted_by(stretch => stretch.standing.subject)
  changes = all.filter(stretch => stretch.standing.rate != stretch.standing.rate_before)
  days = calendar.sorted_once_each(changes.map(stretch => stretch.period.first))
  var by_day = days.map(day => (day, List<Standing>()))
  for stretch in all {
    first = days.partition_point(day => day < stretch.period.first)
    for at in first..days.partition_point(day => day <= stretch.period.last) {
      by_day[at].1.push(stretch.standing)
    }
  }

  by_day
}

// A worker may be passed again and again for one reason. That gives one finding: the first that the
// current terms wouldn't also give, or failing that, the first of all.
fn Rivals.overtakings(self, deal: Bargain, index: Size, senior: Subject) -> List<Finding> {
  var found = List<Passed>()
  for stretch in stretches(deal, index, senior) {
    for rival in @during(stretch) {
      if not seniority.overtakes(rival.standing, stretch.standing) { continue }
      passing = Passing { junior: rival.standing, senior: stretch.standing }
      root = root_clause(deal, passing)
      known = found.find_where(passed => passed.root == root)
      if known is some(at) and not found[at].happens_today { continue }
      junior = rival.standing.subject
      happens_today = overtakes_today(deal, senior, @subjects[junior], passing, rival.day)
      passed = Passed { root, day: rival.day, junior, happens_today }
      match known {
        none => found.push(passed)
        some(at) => if not happens_today { found[at] = passed }
      }
    }
  }

  found.map(passed => Finding {
    ..describe(deal, senior, @subjects[passed.junior], passed.day, passed.root),
    happens_today: passed.happens_today,
  })
}

fn Rivals.during(self, stretch: Stretch) -> [Rival] {
  from self

  all = @by_pay.get(stretch.standing.pay()) else return []
  first = all.partition_point(rival => rival.day < stretch.period.first)
  all[first..all.partition_point(rival => rival.day <= stretch.period.last)]
}

// Each day in the grade on which something happens to them, and the quiet days that follow it.
fn stretches(deal: Bargain, index: Size, subject: Subject) -> List<Stretch> {
  (history, in_grade) = (subject.outlook.offer, subject.time_in_grade(deal))
  var all = List<Stretch>(), day = in_grade.first
  while day <= in_grade.last {
    eventful = standing(deal, index, subject.outlook.worker, history, day)
    all.push(Stretch { period: Period { first: day, last: day }, standing: eventful })
    last = history.steady_until(day, in_grade.last)
    if last > day {
      quiet = Standing { ..eventful, rate_before: eventful.rate, placed_by: none }
      all.push(Stretch { period: Period { first: day + 1, last }, standing: quiet })
    }

    day = last + 1
  }

  all
}
