// The rule for who overtakes whom on one day. sample_search.stet applies it to `check`'s sample,
// and roster_search.stet to a roster.
import ./calendar { Day }
import ./clauses { ClauseId }
import ./money { Rate }
import ./terms { GradeId, Hours }

// Orders a grade's workers by who was in it first. Today's workers who keep it come before all
// newcomers, who are moved in, hired or promoted. A move doesn't change someone's `day`.
pub data Joining { is_newcomer: Bool, day: Day }

pub Joining is Ordered

// Where one worker stands at the end of the day.
pub data Standing {
  grade: GradeId,
  hours: Hours,
  hired: Day,
  joined_grade: Joining,
  rate: Rate,
  rate_before: Rate?,    // on the day before, or none for someone who's hired today
  placed_by: ClauseId?,  // the clause that put them on their step, if that happened today
}

pub data Passing { junior: Standing, senior: Standing }

pub fn overtakes(junior: Standing, senior: Standing) -> Bool {
  // It takes a newer hire on higher pay, who wasn't already paid more.
  claim if result {
    is_inversion(junior, senior)
      and not (junior.rate_before is some(junior_before)
        and senior.rate_before is some(senior_before)
        and junior_before > senior_before)
  }

  // A newer hire who goes from behind to ahead is never excused, nor is one who's hired ahead.
  claim if is_inversion(junior, senior) and senior.rate_before is some(senior_before) {
    result or (junior.rate_before is some(junior_before) and junior_before >= senior_before)
  }

  // Nor is one who pulls ahead from equal pay, unless they were in the grade first.
  claim if is_inversion(junior, senior) and senior.joined_grade <= junior.joined_grade {
    result or junior.rate_before != senior.rate_before
  }

  junior.rate > senior.rate
    and junior.hired > senior.hired
    and junior.grade == senior.grade
    and junior.hours == senior.hours
    and not was_ahead(junior, senior)
}

// On equal pay, whoever reached the grade first is ahead. Otherwise everyone who's promoted to a
// colleague's step would be "overtaken" on that colleague's next anniversary.
fn was_ahead(junior: Standing, senior: Standing) -> Bool {
  junior_rate = junior.rate_before else return false
  senior_rate = senior.rate_before else return true
  junior_rate > senior_rate
    or (junior_rate == senior_rate and junior.joined_grade < senior.joined_grade)
}

pub spec fn is_inversion(junior: Standing, senior: Standing) -> Bool {
  junior.grade == senior.grade
    and junior.hours == senior.hours
    and senior.hired < junior.hired
    and senior.rate < junior.rate
}
