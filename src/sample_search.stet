// Finds who is overtaken in a cohort of the sample, which can have a million careers. That's too
// many to keep, or to look at on every day. So a first pass keeps only the newest hires who stand
// alike, and a second holds each career against the few of them who could pass it.
import ./bargain { Bargain }
import ./calendar { Day, Period }
import ./career { Career }
import ./clauses { ClauseId }
import ./findings { Finding }
import ./money { Rate }
import ./overtaking { overtakes_today, root_clause, standing, standing_today }
import ./seniority { Passing, Standing, overtakes }
import ./subjects { Subject }
import ./workers { Worker }

pub type Search {
  workers: List<Worker> = [],
  newest: Map<(Period, PayOnDay), List<Candidate>> = Map(),
}

// Someone who's kept as a possible newer hire. `at` is a position in the search's `workers`.
data Candidate { at: Size, standing: Standing }

// Days on which a worker's standing stays the same.
data Stretch { period: Period, standing: Standing }

// A newer hire who could pass a worker on this day, if the worker has served long enough.
data Rival { day: Day, at: Size, standing: Standing, today: Standing? }

data Rivals {
  // The rivals of those who are paid that way, under the clause that lets them pass, and by date.
  by_pay: Map<PayOnDay, Map<ClauseId, List<Rival>>> = Map(),
  subjects: Map<Size, Subject> = Map(),
}

// A worker may be passed again and again under one clause. `first_new` is the first time that the
// current terms wouldn't also give.
data Passed { root: ClauseId, first: Rival, first_new: Rival? = none }

pub fn Search.new() -> Search { Search {} }

// A stand-in's step doesn't follow from their service, so they can't be ranked by seniority.
pub fn Search.add(edit self, deal: Bargain, subject: Subject) {
  if subject.is_stand_in { return }
  for stretch in stretches(deal, subject, subject.outlook.offer) {
    edit alike = @newest.get_or_insert((stretch.period, pay_of(stretch.standing)), [])
    keep_if_newest(edit alike, Candidate { at: @workers.size, standing: stretch.standing })
  }

  @workers.push(subject.outlook.worker)
}

// Passes on one finding for each worker and each clause that lets them be passed: the first that
// the current terms wouldn't also give, or failing that, the first of all. With it comes the day of
// the first of all.
pub fn Search.each_overtaken(self, deal: Bargain, visit: fn(take Finding, Day)) {
  rivals = @rivals(deal)
  for worker in @workers {
    senior = Subject(deal, worker.outlook(deal))
    for passed in rivals.times_passed(deal, senior) {
      shown = passed.first_new else passed.first
      junior = rivals.subjects[shown.at]
      visit(overtaking.finding(deal, junior, senior, shown.day), passed.first.day)
    }
  }
}

fn Search.rivals(self, deal: Bargain) -> Rivals {
  var rivals = Rivals {}
  for (day, candidates) in @candidates_by_day() {
    for pay, juniors in threats(candidates) {
      for junior in juniors {
        subject = rivals.subjects.get_or_insert_by(junior.at, () => {
          Subject(deal, @workers[junior.at].outlook(deal))
        })

        today = standing_today(deal, subject, day)
        rival = Rival { day, at: junior.at, standing: junior.standing, today }
        edit by_root = rivals.by_pay.get_or_insert(pay, Map())
        by_root.get_or_insert(root_clause(deal, junior.standing, pay.placed_by), []).push(rival)
      }
    }
  }

  rivals
}

// For each day on which anyone's pay changes.
fn Search.candidates_by_day(self) -> List<(Day, List<Candidate>)> {
  all = @newest.entry_list()
    .flat_map(entry => entry.value.map(candidate => (entry.key.0, candidate)))
    .sorted_by(((_, candidate)) => candidate.at)
  changes = all.filter(((_, one)) => one.standing.rate != one.standing.rate_before)
  days = calendar.sorted_once_each(changes.map(((period, _)) => period.first))
  var by_day = days.map(day => (day, List<Candidate>()))
  for (period, candidate) in all {
    first = days.partition_point(day => day < period.first)
    for at in first..days.partition_point(day => day <= period.last) {
      by_day[at].1.push(candidate)
    }
  }

  by_day
}

fn Rivals.times_passed(self, deal: Bargain, senior: Subject) -> List<Passed> {
  today = senior.outlook.current.map(history => stretches(deal, senior, history)) else []
  var found = List<Passed>()
  for stretch in stretches(deal, senior, senior.outlook.offer) {
    by_root = @by_pay.get(pay_of(stretch.standing)) else continue
    for root, rivals in by_root {
      at = found.find_where(passed => passed.root == root) else found.size
      if at == found.size {
        found.push(Passed { root, first: first_to_pass(rivals, stretch) else continue })
      }

      if found[at].first_new is none { found[at].first_new = first_to_pass(rivals, stretch, today) }
    }
  }

  found
}

// The first rival to overtake the worker in this stretch. Given `today`, the worker's stretches
// under the current terms, it skips those who would do so under them too.
fn first_to_pass(rivals: [Rival], stretch: Stretch, today: [Stretch] = []) -> Rival? {
  // Whoever is named is really there, and overtakes them.
  claim if result is some(rival) {
    rivals.has(rival) and overtakes(rival.standing, stretch.standing)
  }

  var at = 0
  for rival in rivals[rivals.partition_point(rival => rival.day < stretch.period.first)..] {
    if rival.day > stretch.period.last { break }
    if not overtakes(rival.standing, stretch.standing) { continue }
    while at < today.size and today[at].period.last < rival.day { at += 1 }
    passing = Passing { junior: rival.standing, senior: stretch.standing }
    if not overtakes_today(passing, rival.today, today.get(at)?.standing) { return rival }
  }

  none
}

// Each day in the grade on which something happens to them, and the quiet days that follow it.
fn stretches(deal: Bargain, subject: Subject, history: Career) -> List<Stretch> {
  in_grade = subject.time_in_grade()
  var all = List<Stretch>(), day = in_grade.first
  all.reserve(2 * history.entries.size)
  while day <= in_grade.last {
    eventful = standing(deal, subject.outlook.worker, history, day)
    all.push(Stretch { period: Period { first: day, last: day }, standing: eventful })
    last = history.steady_until(day, in_grade.last)
    if last > day {
      quiet = Standing { ..eventful, rate_before: eventful.rate, placed_by: none }
      all.push(Stretch { period: Period { first: day + 1, last }, standing: quiet })
    }

    day = last + 1
  }

  all
}

// All that a day does to a worker's pay.
data PayOnDay { rate: Rate, rate_before: Rate?, placed_by: ClauseId? }

fn pay_of(standing: Standing) -> PayOnDay {
  PayOnDay { rate: standing.rate, rate_before: standing.rate_before, placed_by: standing.placed_by }
}

// Comparing every pair would be too slow. Workers whose day was the same differ only in service, so
// only the newest of them are tried as the junior. Returns those who could pass each pay.
fn threats(candidates: [Candidate]) -> Map<PayOnDay, List<Candidate>> {
  // Nobody is named who isn't really there.
  claim every _, juniors in result {
    every junior in juniors { candidates.has(junior) }
  }

  // Nobody who is overtaken is missed, even if the candidates only have a newer hire on their pay.
  claim every senior: Standing {
    if candidates.any(alike => pay_of(alike.standing) == pay_of(senior))
        and is_passed(senior, candidates) {
      result.get(pay_of(senior)) is some(juniors) and is_passed(senior, juniors)
    }
  }

  newest = newest_of_each_kind(candidates)
  prove every senior: Standing {
    if is_passed(senior, candidates) { is_passed(senior, newest) }
  }

  var found = Map<PayOnDay, List<Candidate>>()
  for candidate in newest {
    invariant every senior: Standing {
      if found.get(pay_of(senior)) is some(juniors) and is_passed(senior, newest) {
        is_passed(senior, juniors)
      }
    }

    pay = pay_of(candidate.standing)
    found[pay] = rivals_for(pay, newest)
  }

  found
}

spec fn is_passed(senior: Standing, juniors: [Candidate]) -> Bool {
  any junior in juniors { overtakes(junior.standing, senior) }
}

// Those whose rates let them pass, whoever has served longer.
fn rivals_for(pay: PayOnDay, juniors: [Candidate]) -> List<Candidate> {
  claim every senior: Standing {
    if pay_of(senior) == pay and is_passed(senior, juniors) { is_passed(senior, result) }
  }

  juniors.filter(junior => {
    own = junior.standing
    own.rate > pay.rate and (own.rate_before else 0) <= (pay.rate_before else 0)
  })
}

fn newest_of_each_kind(candidates: [Candidate]) -> List<Candidate> {
  claim every candidate in candidates {
    any kept in result { stands_for(kept.standing, candidate.standing) }
  }

  claim every kept in result { candidates.has(kept) }

  var newest = List<Candidate>()
  for candidate in candidates { keep_if_newest(edit newest, candidate) }
  newest
}

// Adds the candidate unless another stands for them, and drops those whom they stand for.
fn keep_if_newest(edit newest: List<Candidate>, candidate: Candidate) {
  claim every other in old newest + [candidate] {
    any kept in newest { stands_for(kept.standing, other.standing) }
  }

  claim every kept in newest { kept == candidate or (old newest).has(kept) }

  if newest.any(kept => stands_for(kept.standing, candidate.standing)) { return }
  newest.retain(kept => not stands_for(candidate.standing, kept.standing))
  newest.push(candidate)
}

// If so, `newer` overtakes everyone that `other` does.
fn stands_for(newer: Standing, other: Standing) -> Bool {
  had_same_day(newer, other)
    and newer.hired >= other.hired
    and newer.joined_grade >= other.joined_grade
}

fn had_same_day(a: Standing, b: Standing) -> Bool {
  pay_of(a) == pay_of(b) and a.grade == b.grade and a.hours == b.hours
}
