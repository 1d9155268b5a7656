// Checks a career against the guarantees that name an amount.
import ./bargain { Bargain }
import ./calendar { Day, Period }
import ./findings { Finding }
import ./guarantees { Guarantee }
import ./money { Increase, promised_rate }
import ./spells { Spell, spells_below }
import ./subjects { Subject }
import ./terms { Scope }

pub fn find_shortfalls(deal: Bargain, subject: Subject, guarantee: Guarantee) -> List<Finding> {
  // A promotion that gains too little breaks the promise to the grades at both of its ends.
  claim if guarantee.promise is :promotion_gain(increase)
      and gains_too_little(subject, guarantee.scope, increase) {
    any finding in result { guarantee.is_broken_by(finding.trap) }
  }

  first_grade = subject.outlook.worker.job.offer_grade
  if not guarantee.covers(subject.arrival().grade, first_grade) { return [] }
  var found: List<Finding> = match guarantee.promise {
    :free_of(_) => []  // These are settled by the traps that are found anyway.
    :minimum_from(rate, day) => below(deal, subject, guarantee, rate, day)
    :promotion_gain(increase) => small_promotion(subject, increase)
    :raise_by(increase, day) => {
      opening_rate = subject.outlook.offer.opening_rate else return []
      below(deal, subject, guarantee, promised_rate(opening_rate, increase), day)
    }
  }

  for edit finding in found { finding.trap.guarantee = guarantee.clause.id }
  found
}

fn below(
  deal: Bargain,
  subject: Subject,
  guarantee: Guarantee,
  due: Int,
  since: Day,
) -> List<Finding> {
  in_grade = subject.time_in_grade()
  stays_covered =
    subject.outlook.worker.promoted is some(promoted) and guarantee.scope.has(promoted.grade)
  last = if stays_covered { deal.period().last } else { in_grade.last }
  period = Period { first: max(since, in_grade.first), last }
  spells_below(subject.outlook.offer, :promised(due), period)
    .filter(spell => in_grade.has(spell.period.first))
    .map(spell => Finding(subject, :below_guarantee, :promised(due), spell))
}

// Only the promotion itself counts, and not a raise or a step that falls on the same day.
fn small_promotion(subject: Subject, increase: Increase) -> List<Finding> {
  entries = subject.outlook.offer.entries
  index = entries.find_where(entry => entry.cause is :promoted) else return []
  promotion = entries[index]
  if promotion.day > subject.last_day { return [] }
  due = promised_rate(entries[index - 1].rate, increase)
  if promotion.rate >= due { return [] }
  period = Period { first: promotion.day, last: promotion.day }
  spell = Spell { period, shortfall: due - promotion.rate }
  finding = Finding(subject, :small_promotion, :promised(due), spell)
  [Finding { ..finding, paid: promotion.rate }]
}

// Whether, by the subject's last day, they're promoted out of or into a grade in this scope for
// less than this increase.
spec fn gains_too_little(subject: Subject, scope: Scope, increase: Increase) -> Bool {
  entries = subject.outlook.offer.entries
  at = entries.find_where(entry => entry.cause is :promoted) else return false
  before = entries.get(at - 1) else return false
  is_covered = match scope {
    :every_grade => true
    :only(named) =>
      named.has(subject.outlook.worker.job.offer_grade) or named.has(entries[at].grade)
  }

  is_covered
    and entries[at].day <= subject.last_day
    and entries[at].rate < promised_rate(before.rate, increase)
}
