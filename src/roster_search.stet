// Finds when each of the members who share a grade and hours is first overtaken, and by whom.
import parallel
import ./bargain { Bargain }
import ./calendar { Day, Period }
import ./findings { Finding }
import ./overtaking { standing }
import ./seniority { Standing, is_inversion, overtakes }
import ./subjects { Subject }

// `junior` is a position in the caller's list.
pub data Overtaken { junior: Size, finding: Finding }

// `at` is a position in the list of subjects.
data Colleague { at: Size, standing: Standing }

// The first time that each subject is overtaken, if ever, and by the best-paid newer hire that day.
pub fn first_overtakings(deal: Bargain, subjects: [Subject]) -> List<Overtaken?> {
  var first: List<Overtaken?> = subjects.map(_ => none)
  stays = subjects.map(subject => subject.time_in_grade())
  for day in eventful_days(subjects) {
    field = Field(colleagues_on(deal, day, subjects, stays))
    juniors = parallel.map(field.everyone, senior => {
      if first[senior.at] is none { field.best_overtaker(senior.standing)?.at } else { none }
    })

    for index, senior in field.everyone {
      junior = juniors[index] else continue
      finding = overtaking.finding(deal, subjects[junior], subjects[senior.at], day)
      first[senior.at] = Overtaken { junior, finding }
    }
  }

  first
}

fn eventful_days(subjects: [Subject]) -> List<Day> {
  var days = Set<Day>()
  for subject in subjects {
    for entry in subject.outlook.offer.entries { days.add(entry.day) }
  }

  days.keys().sorted()
}

// `stays` has each subject's time in the grade, which is too slow to work out for every day.
fn colleagues_on(deal: Bargain, day: Day, subjects: [Subject], stays: [Period]) -> List<Colleague> {
  var all = List<Colleague>()
  all.reserve(subjects.size)
  for at, subject in subjects {
    if not stays[at].has(day) { continue }
    outlook = subject.outlook
    all.push(Colleague { at, standing: standing(deal, outlook.worker, outlook.offer, day) })
  }

  all
}

// Everyone's standing on one day. Few gain on most days, which keeps a search of them short.
type Field { everyone: List<Colleague>, gainers: List<Colleague> }
  claim @gainers == @everyone.filter(one => has_gained(one.standing))

fn Field.new(take everyone: List<Colleague>) -> Field {
  claim result.everyone == old everyone

  Field { gainers: everyone.filter(one => has_gained(one.standing)), everyone }
}

// The best-paid of those who overtake `senior`, and of several, the first in the list of subjects.
fn Field.best_overtaker(self, senior: Standing) -> Colleague? {
  // Whoever is named is really there, and is a newer hire on more pay in the same grade and hours.
  claim if result is some(best) {
    @everyone.has(best) and overtakes(best.standing, senior) and is_inversion(best.standing, senior)
  }

  // The short search misses nobody.
  claim every junior in @everyone {
    if overtakes(junior.standing, senior) {
      result is some(best)
        and (best.standing.rate > junior.standing.rate
          or (best.standing.rate == junior.standing.rate and best.at <= junior.at))
    }
  }

  rivals = if has_fallen(senior) { @everyone[..] } else { @gainers[..] }
  rivals
    .filter(junior => overtakes(junior.standing, senior))
    .min_by(junior => (-junior.standing.rate, junior.at))
}

fn has_gained(one: Standing) -> Bool { one.rate > (one.rate_before else 0) }

fn has_fallen(one: Standing) -> Bool { one.rate < (one.rate_before else 0) }
