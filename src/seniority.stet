// Who overtakes whom on one day.
import ./calendar { Day }
import ./clauses { ClauseId }
import ./money { Rate }
import ./terms { GradeId, Hours }

// Orders a grade's workers by who was in it first. Today's workers who keep it come before all
// newcomers, who are moved in, hired or promoted. A move doesn't change someone's `day`.
pub data Joining { is_newcomer: Bool, day: Day }

pub Joining is Ordered

// Where one worker stands at the end of the day.
pub data Standing {
  subject: Size,  // a position in the caller's list
  grade: GradeId,
  hours: Hours,
  hired: Day,
  joined_grade: Joining,
  rate: Rate,
  rate_before: Rate?,    // on the day before, or none for someone who's hired today
  placed_by: ClauseId?,  // the clause that put them on their step, if that happened today
}

pub data Passing { junior: Standing, senior: Standing }

pub fn overtakes(junior: Standing, senior: Standing) -> Bool {
  // It takes a newer hire on higher pay, who wasn't already paid more.
  claim if result {
    is_inversion(junior, senior)
      and not (junior.rate_before is some(junior_before)
        and senior.rate_before is some(senior_before)
        and junior_before > senior_before)
  }

  // A newer hire who goes from behind to ahead is never excused, nor is one who's hired ahead.
  claim if is_inversion(junior, senior) and senior.rate_before is some(senior_before) {
    result or (junior.rate_before is some(junior_before) and junior_before >= senior_before)
  }

  // Nor is one who pulls ahead from equal pay, unless they were in the grade first.
  claim if is_inversion(junior, senior) and senior.joined_grade <= junior.joined_grade {
    result or junior.rate_before != senior.rate_before
  }

  junior.rate > senior.rate
    and junior.hired > senior.hired
    and junior.grade == senior.grade
    and junior.hours == senior.hours
    and not was_ahead(junior, senior)
}

// On equal pay, whoever reached the grade first is ahead. Otherwise everyone who's promoted to a
// colleague's step would be "overtaken" on that colleague's next anniversary.
fn was_ahead(junior: Standing, senior: Standing) -> Bool {
  junior_rate = junior.rate_before else return false
  senior_rate = senior.rate_before else return true
  junior_rate > senior_rate
    or (junior_rate == senior_rate and junior.joined_grade < senior.joined_grade)
}

// Everyone's standing on one day. Few gain on most days, which keeps a search of them short.
pub type Field { pub readonly everyone: List<Standing>, gainers: List<Standing> }
  claim @gainers == @everyone.filter(standing => standing.has_gained())

pub fn Field.new(take everyone: List<Standing>) -> Field {
  claim result.everyone == old everyone

  Field { gainers: everyone.filter(standing => standing.has_gained()), everyone }
}

// The best-paid of those who overtake `senior`, and of several, the first in the caller's list.
pub fn Field.best_overtaker(self, senior: Standing) -> Standing? {
  // Whoever is named is really there, and is a newer hire on more pay in the same grade and hours.
  claim if result is some(best) {
    @everyone.has(best) and overtakes(best, senior) and is_inversion(best, senior)
  }

  // The short search misses nobody.
  claim every junior in @everyone {
    if overtakes(junior, senior) {
      result is some(best)
        and (best.rate > junior.rate
          or (best.rate == junior.rate and best.subject <= junior.subject))
    }
  }

  rivals = if senior.has_fallen() { @everyone[..] } else { @gainers[..] }
  rivals
    .filter(junior => overtakes(junior, senior))
    .min_by(junior => (-junior.rate, junior.subject))
}

fn Standing.has_gained(self) -> Bool { @rate > (@rate_before else 0) }

fn Standing.has_fallen(self) -> Bool { @rate < (@rate_before else 0) }

spec fn is_inversion(junior: Standing, senior: Standing) -> Bool {
  junior.grade == senior.grade
    and junior.hours == senior.hours
    and senior.hired < junior.hired
    and senior.rate < junior.rate
}

// All that a day does to a worker's pay.
pub data Pay { rate: Rate, rate_before: Rate?, placed_by: ClauseId? }

pub fn Standing.pay(self) -> Pay {
  Pay { rate: @rate, rate_before: @rate_before, placed_by: @placed_by }
}

// Comparing every pair would be too slow. Workers whose day was the same differ only in service, so
// only the newest of them are tried as the junior. Returns those who could pass each pay.
pub fn threats(standings: [Standing]) -> Map<Pay, List<Standing>> {
  // Nobody is named who isn't really there.
  claim every _, juniors in result {
    every junior in juniors { standings.has(junior) }
  }

  // Nobody who is overtaken is missed, even if the standings only have a newer hire on their pay.
  claim every senior: Standing {
    if standings.any(alike => alike.pay() == senior.pay()) and is_passed(senior, standings) {
      result.get(senior.pay()) is some(juniors) and is_passed(senior, juniors)
    }
  }

  newest = newest_of_each_kind(standings)
  prove every senior: Standing {
    if is_passed(senior, standings) { is_passed(senior, newest) }
  }

  var found = Map<Pay, List<Standing>>()
  for standing in newest {
    invariant every senior: Standing {
      if found.get(senior.pay()) is some(juniors) and is_passed(senior, newest) {
        is_passed(senior, juniors)
      }
    }

    found[standing.pay()] = rivals_for(standing.pay(), newest)
  }

  found
}

spec fn is_passed(senior: Standing, juniors: [Standing]) -> Bool {
  any junior in juniors { overtakes(junior, senior) }
}

// Those whose rates let them pass, whoever has served longer.
fn rivals_for(pay: Pay, juniors: [Standing]) -> List<Standing> {
  claim every senior: Standing {
    if senior.pay() == pay and is_passed(senior, juniors) { is_passed(senior, result) }
  }

  juniors.filter(junior => {
    junior.rate > pay.rate and (junior.rate_before else 0) <= (pay.rate_before else 0)
  })
}

fn newest_of_each_kind(standings: [Standing]) -> List<Standing> {
  claim every standing in standings {
    any kept in result { stands_for(kept, standing) }
  }

  claim every kept in result { standings.has(kept) }

  var newest = List<Standing>()
  for standing in standings { keep_if_newest(edit newest, standing) }
  newest
}

// Adds the standing unless another stands for it, and drops those that it stands for.
pub fn keep_if_newest(edit newest: List<Standing>, standing: Standing) {
  claim every other in old newest + [standing] {
    any kept in newest { stands_for(kept, other) }
  }

  claim every kept in newest { kept == standing or (old newest).has(kept) }

  if newest.any(kept => stands_for(kept, standing)) { return }
  newest.retain(kept => not stands_for(standing, kept))
  newest.push(standing)
}

// If so, `newer` overtakes everyone that `other` does.
fn stands_for(newer: Standing, other: Standing) -> Bool {
  had_same_day(newer, other)
    and newer.hired >= other.hired
    and newer.joined_grade >= other.joined_grade
}

fn had_same_day(a: Standing, b: Standing) -> Bool {
  a.pay() == b.pay() and a.grade == b.grade and a.hours == b.hours
}
