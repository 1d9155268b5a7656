// The traps that show in a single career, which is every kind but overtaking.
import ./bargain { Bargain }
import ./calendar { Day, Period }
import ./career { Career }
import ./clauses { ClauseId }
import ./findings { Finding, is_matched_today }
import ./guarantees { Guarantee }
import ./shortfalls { find_shortfalls }
import ./spells { opening_gap, spells_below }
import ./subjects { Subject }

pub fn find_losses(deal: Bargain, subject: Subject, promised: [Guarantee]) -> List<Finding> {
  pay_cuts(deal, subject)
    + promotion_losses(subject)
    + behind_current(deal, subject)
    + promised.flat_map(guarantee => find_shortfalls(deal, subject, guarantee))
}

fn pay_cuts(deal: Bargain, subject: Subject) -> List<Finding> {
  history = subject.outlook.offer
  period = subject.time_since_arrival(deal)
  cut_days(history, subject.time_in_grade()).map(day => {
    old_rate = history.rate_on(day - 1) else panic("a cut is from an earlier rate")
    spell = spells_below(history, :old_rate(old_rate), Period { first: day, last: period.last })[0]
    var cut = Finding(subject, :pay_cut, :old_rate(old_rate), spell)
    cut.trap.root = first_to_cut(history, day, old_rate)
    cut.happens_today = subject.outlook.current is some(today)
      and is_matched_today(cut.due - cut.paid, today.cut_on(day))
    cut
  })
}

// The days that are paid at a lower rate than the day before.
fn cut_days(history: Career, period: Period) -> List<Day> {
  days = history.entries.map(entry => entry.day)
  calendar.sorted_once_each(days.filter(day => period.has(day) and history.cut_on(day) is not none))
}

fn first_to_cut(history: Career, day: Day, old_rate: Int) -> ClauseId {
  history.entries.first_where(entry => entry.day == day and entry.rate < old_rate)?.clause
    else panic("the rate fell on this day")
}

fn promotion_losses(subject: Subject) -> List<Finding> {
  staying = subject.if_not_promoted else return []
  period = subject.time_in_grade()
  spells_below(subject.outlook.offer, :career(staying.offer), period).map(spell => {
    var loss = Finding(subject, :losing_promotion, :staying_put(staying), spell)
    if subject.outlook.current is some(promoted) and staying.current is some(stayed) {
      gap_today = opening_gap(promoted, :career(stayed), spell.period.first)
      loss.happens_today = is_matched_today(loss.due - loss.paid, gap_today)
    }

    loss
  })
}

fn behind_current(deal: Bargain, subject: Subject) -> List<Finding> {
  today = subject.outlook.current else return []
  spells_below(subject.outlook.offer, :career(today), subject.time_since_arrival(deal))
    .filter(spell => subject.time_in_grade().has(spell.period.first))
    .map(spell => Finding(subject, :behind_current, :current_terms, spell))
}
