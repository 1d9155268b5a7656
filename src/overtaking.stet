// What the two searches for overtaking share: where a worker stands on a day, and the finding for
// someone who's overtaken.
import ./bargain { Bargain }
import ./calendar { Day, Period }
import ./career { Career, Entry }
import ./clauses { ClauseId }
import ./findings { Finding, is_matched_today }
import ./seniority { Passing, Standing }
import ./spells { spells_below }
import ./subjects { Subject }
import ./workers { Worker }

pub fn standing(deal: Bargain, worker: Worker, history: Career, day: Day) -> Standing {
  position = history.position_on(day)
  happened: [Entry] = if position.day == day { history.entries_on(day) } else { [] }
  Standing {
    grade: position.grade,
    hours: worker.hours,
    hired: worker.hired,
    joined_grade: worker.joined_grade_by(deal, day),
    rate: position.rate,
    rate_before: history.rate_on(day - 1),
    placed_by: happened.last_where(entry => entry.cause is not :raised | :held_back)?.clause,
  }
}

// If neither changed step, then a raise took the scale past someone's protected pay.
pub fn root_clause(deal: Bargain, junior: Standing, senior_placed_by: ClauseId?) -> ClauseId {
  junior.placed_by else senior_placed_by else deal.offer.rules.grades[junior.grade].clause
}

// Where they'd stand under the current terms, if those have their career.
pub fn standing_today(deal: Bargain, subject: Subject, day: Day) -> Standing? {
  standing(deal, subject.outlook.worker, try subject.outlook.current, day)
}

// `junior` and `senior` are where the two would stand that day under the current terms.
pub fn overtakes_today(passing: Passing, junior: Standing?, senior: Standing?) -> Bool {
  junior is some(ahead)
    and senior is some(behind)
    and seniority.overtakes(ahead, behind)
    and is_matched_today(passing.junior.rate - passing.senior.rate, ahead.rate - behind.rate)
}

// The finding for a senior whom the junior overtakes on this day.
pub fn finding(deal: Bargain, junior: Subject, senior: Subject, day: Day) -> Finding {
  (ahead, behind) = (junior.outlook, senior.outlook)
  passing = Passing {
    junior: standing(deal, ahead.worker, ahead.offer, day),
    senior: standing(deal, behind.worker, behind.offer, day),
  }

  last = min(senior.last_day, junior.last_day)
  spell = spells_below(behind.offer, :career(ahead.offer), Period { first: day, last })[0]
  var found = Finding(senior, :overtaking, :newer_hire(ahead), spell)
  found.trap.root = root_clause(deal, passing.junior, passing.senior.placed_by)
  found.happens_today =
    overtakes_today(passing, standing_today(deal, junior, day), standing_today(deal, senior, day))
  found
}
