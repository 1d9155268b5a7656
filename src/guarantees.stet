// The promises that were made to the committee, and the file that lists them.
import ./bargain { Bargain }
import ./calendar { Day, Period }
import ./clauses { Clause, Problem }
import ./findings { Kind, TrapId }
import ./money { Increase, Rate }
import ./terms { GradeId, Scope }
import ./terms_reader { read_scope }
import ./words { Words }

// `scope` goes by the offer's grades.
pub data Guarantee { clause: Clause, promise: Promise, scope: Scope }

pub type Promise =
  | free_of(Kind)
  | raise_by(Increase, Day)  // over the rate on the eve of the offer
  | minimum_from(Rate, Day)
  | promotion_gain(Increase)

// Whether it applies to someone in `grade`. A promise about promotions also follows a worker out of
// the grade that it names.
pub fn Guarantee.covers(self, grade: GradeId, came_from: GradeId?) -> Bool {
  is_about_promotions = @promise is :promotion_gain(_) | :free_of(:losing_promotion)
  @scope.has(grade) or (is_about_promotions and came_from is some(left) and @scope.has(left))
}

pub fn Guarantee.is_broken_by(self, trap: TrapId) -> Bool {
  :free_of(kind) = @promise else return trap.guarantee == @clause.id
  trap.kind == kind and @covers(trap.grade, trap.promoted_from)
}

pub fn read_guarantees(text: Str, deal: Bargain) -> List<Guarantee> {
  all = clauses.split(text, :guarantee).map(clause => {
    var words = Words(clause)
    promise = read_promise(edit words, deal.period())
    scope = read_scope(edit words, deal.offer.rules.grades)
    words.finish()
    Guarantee { clause, promise, scope }
  })

  if all.is_empty() {
    fail Problem { source: :guarantee, line_number: none, message: "there are no guarantees in it" }
  }

  all
}

fn read_promise(edit words: Words, term: Period) -> Promise {
  if words.accept("no pay cuts") { return :free_of(:pay_cut) }
  if words.accept("no losing promotions") { return :free_of(:losing_promotion) }
  if words.accept("no overtaking") { return :free_of(:overtaking) }
  if words.accept("no less than current terms") { return :free_of(:behind_current) }
  if words.accept("promotion gains at least") { return :promotion_gain(words.gain()) }
  if words.accept("raise of at least") {
    increase = words.gain()
    words.demand("by")
    return :raise_by(increase, words.date_in(term))
  }

  if words.accept("minimum rate") {
    rate = words.amount()
    return :minimum_from(rate, if words.accept("from") { words.date_in(term) } else { term.first })
  }

  fail words.expected(
    `"no pay cuts", "no losing promotions", "no overtaking", "no less than current terms", `
      + `"promotion gains at least", "raise of at least" or "minimum rate"`
  )
}
