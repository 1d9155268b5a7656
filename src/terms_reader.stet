// Reads an agreement's file. README.md describes the clauses.
import ./calendar { Day, Period }
import ./clauses { Clause, Problem, Source }
import ./money { Direction, Rate, Rounding }
import ./placement
import ./steps { Schedule, Timing }
import ./terms {
  BaseRules, Basis, Bonus, BonusAmount, Event, Grade, GradeId, HiringRule, Hours, HoursList, Order,
  Raise, Scope, Stated, StepRule, Terms, Transfer,
}
import ./words { Words }

// The word that a clause begins with.
type Keyword =
  | term
  | pay
  | hours
  | round
  | order
  | grade
  | raise
  | steps
  | freeze
  | hire
  | promote
  | move
  | bonus

// Clauses can come in any order, so they're read a keyword at a time.
type Document { source: Source, clauses: List<Clause> }

// An offer's moves start from `current_grades`.
pub fn read_terms(text: Str, source: Source, current_grades: [Grade] = []) -> Terms {
  document = Document(text, source)
  term = document.one(:term, (edit words) => words.period())
  basis = document.one(:pay, read_basis)
  hours = document.one(:hours, read_hours_list)
  rounding = document.one(:round, read_rounding)
  order = document.one(:order, read_order)
  var grades = read_grades(document)
  raises = read_raises(document, term.value, grades)
  apply_raises(edit grades, raises, rounding.value)
  rules = BaseRules {
    hours,
    rounding,
    order,
    grades,
    raises,
    step_rules: read_step_rules(document, hours.value),
    freezes: document.many(:freeze, read_freeze),
    hiring: read_hiring_rules(document, term.value, grades),
    promotions: read_promotions(document, grades),
    moves: read_moves(document, current_grades, grades),
  }

  bonuses = document.many(:bonus, (edit words) => read_bonus(edit words, term.value, rules.grades))
  Terms { clauses: document.clauses, term, basis, rules, bonuses }
}

fn Document.new(text: Str, source: Source) -> Document {
  all = clauses.split(text, source)
  for clause in all {
    var words = Words(clause)
    if not Keyword.all.any(keyword => words.accept(keyword.name)) {
      fail words.expected("a clause ({Keyword.all.map(keyword => keyword.name).join(", ")})")
    }
  }

  Document { source, clauses: all }
}

// Reads each clause that begins with the keyword, to its last word.
fn Document.many<T: Owned>(
  self,
  keyword: Keyword,
  read_rest: fn(edit Words) -> T fails Problem,
) -> List<Stated<T>> {
  var found = List<Stated<T>>()
  for clause in @clauses {
    var words = Words(clause)
    if not words.accept(keyword.name) { continue }
    found.push(Stated { value: read_rest(edit words), clause: clause.id })
    words.finish()
  }

  found
}

fn Document.one<T: Owned>(
  self,
  keyword: Keyword,
  read_rest: fn(edit Words) -> T fails Problem,
) -> Stated<T> {
  var found = @many(keyword, read_rest)
  refuse_repeats(found, (_, _) => true)
  found.pop() else fail @missing("\"{keyword.name}\" clause")
}

fn Document.missing(self, what: Str) -> Problem {
  Problem { source: @source, line_number: none, message: "there's no {what}" }
}

fn refuse_repeats<T>(all: [Stated<T>], settle_same_thing: fn(T, T) -> Bool) {
  for index, later in all {
    for earlier in all[..index] {
      if settle_same_thing(earlier.value, later.value) {
        fail later.clause.problem("line {earlier.clause.line_number} already settles this")
      }
    }
  }
}

fn read_basis(edit words: Words) -> Basis {
  for basis in Basis.all {
    if words.accept(basis.name) { return basis }
  }

  fail words.expected("hourly, monthly or yearly")
}

fn read_hours(edit words: Words) -> Hours {
  words.hundredths_up_to(terms.max_hours, "the hours in a week, such as 37.5")
}

fn read_hours_list(edit words: Words) -> HoursList {
  var all: List<Hours> = [read_hours(edit words)]
  while words.accept(",") { _ = all.push_unique(read_hours(edit words)) }
  if all.any(hours => hours > all[0]) { fail words.clause.problem("list full-time hours first") }
  all
}

fn read_rounding(edit words: Words) -> Rounding {
  for direction in Direction.all {
    if not words.accept(direction.phrase) { continue }
    words.demand("to")
    return Rounding { direction, unit: words.amount() }
  }

  fail words.expected("half up, half even, down or up")
}

fn read_event(edit words: Words) -> Event {
  for event in Event.all {
    if words.accept(event.name) { return event }
  }

  fail words.expected("raise, step, promotion or move")
}

fn read_order(edit words: Words) -> Order {
  var order: List<Event> = [read_event(edit words)]
  while words.accept(",") { order.push(read_event(edit words)) }
  if not order.has(:move) {
    order.insert(0, :move)
  } else if words.clause.source is :current {
    fail words.clause.problem("only the offer can move workers")
  }

  if order.size != Event.all.size or not Event.all.all(event => order.has(event)) {
    fail words.clause.problem("list raise, step and promotion, once each")
  }

  if order.first_where(event => event != :raise) != :move {
    fail words.clause.problem("move has to come before step and promotion")
  }

  order
}

fn read_grades(document: Document) -> List<Grade> {
  printed = document.many(:grade, read_grade)
  if printed.is_empty() { fail document.missing("\"grade\" clause") }
  refuse_repeats(printed, (a, b) => a.name.equals_no_case_ascii(b.name))
  printed.map(grade => grade.value)
}

fn read_grade(edit words: Words) -> Grade {
  name = words.new_name()
  var printed: List<Rate> = [words.amount()]
  while not words.is_finished() { printed.push(words.amount()) }
  Grade { name, clause: words.clause, printed }
}

fn read_raises(document: Document, term: Period, grades: [Grade]) -> List<Stated<Raise>> {
  raises = document.many(:raise, (edit words) => {
    increase = words.increase()
    words.demand("on")
    Raise { increase, day: words.date_in(term), scope: read_scope(edit words, grades) }
  })

  // The sort is stable, so raises on one day stay in the order that they're written.
  raises.sorted_by(raise => raise.value.day)
}

// Grades get a raise in the order that it names them, which decides the one that a refusal names.
fn apply_raises(edit grades: List<Grade>, raises: [Stated<Raise>], rounding: Rounding) {
  for stated in raises {
    raise = stated.value
    covered: List<GradeId> = match raise.scope {
      :every_grade => List.filled_by(grades.size, id => id)
      :only(named) => named
    }

    for id in covered {
      grades[id].add_raise(raise.day, raise.increase, rounding, stated.clause)
    }
  }
}

fn read_step_rules(document: Document, listed_hours: [Hours]) -> List<Stated<StepRule>> {
  rules = document.many(:steps, (edit words) => read_step_rule(edit words, listed_hours))
  refuse_repeats(rules, (a, b) => a.hours == b.hours)
  if not rules.any(rule => rule.value.hours is none) {
    fail document.missing(`"steps" clause that covers all hours`)
  }

  rules
}

fn read_step_rule(edit words: Words, listed_hours: [Hours]) -> StepRule {
  var schedule = Schedule { timing: read_timing(edit words) }
  if words.accept("after") {
    schedule.wait_months = words.number_up_to(calendar.all_months, "a number of months")
    words.demand("months")
  }

  if not words.accept("for") { return StepRule { hours: none, schedule } }
  hours = read_hours(edit words)
  words.demand("hours")
  if not listed_hours.has(hours) {
    fail words.clause.problem(`those aren't in the "hours" clause`)
  }

  StepRule { hours, schedule }
}

fn read_timing(edit words: Words) -> Timing {
  words.demand("on")
  if words.accept("anniversary") { return :anniversary }
  if words.accept("first of month") { return :month_start }
  date = words.yearly_date()
    else fail words.expected(`"anniversary", "first of month" or a date such as "July 1"`)
  :fixed(date)
}

fn read_freeze(edit words: Words) -> Period {
  words.demand("steps")
  words.period()
}

fn read_grade_name(edit words: Words, grades: [Grade]) -> GradeId {
  words.known_name(grades.map(grade => grade.name))
}

// Reads "for Clerk, Typist", if that comes next.
pub fn read_scope(edit words: Words, grades: [Grade]) -> Scope {
  if not words.accept("for") { return :every_grade }
  var named: List<GradeId> = [read_grade_name(edit words, grades)]
  while words.accept(",") { _ = named.push_unique(read_grade_name(edit words, grades)) }
  :only(named)
}

fn read_hiring_rules(
  document: Document,
  term: Period,
  grades: [Grade],
) -> List<Stated<HiringRule>> {
  rules = document.many(:hire, (edit words) => {
    grade = read_grade_name(edit words, grades)
    words.demand("at step")
    step = placement.read_step(edit words, grades[grade].printed.size)
    since = if words.accept("from") { words.date_in(term) } else { term.first }
    HiringRule { since, grade, step }
  })

  refuse_repeats(rules, (a, b) => a.grade == b.grade and a.since == b.since)
  rules.sorted_by(rule => rule.value.since)
}

fn read_promotions(document: Document, grades: [Grade]) -> List<Stated<Transfer>> {
  promotions = document.many(:promote, (edit words) => {
    transfer = read_transfer(edit words, grades, grades)
    if transfer.old_grade == transfer.new_grade {
      fail words.clause.problem("a promotion has to be to another grade")
    }

    transfer
  })

  refuse_repeats(promotions, (a, b) => a.old_grade == b.old_grade and a.new_grade == b.new_grade)
  promotions
}

fn read_moves(
  document: Document,
  current_grades: [Grade],
  grades: [Grade],
) -> List<Stated<Transfer>> {
  moves = document.many(:move, (edit words) => {
    if document.source is :current { fail words.clause.problem("only the offer can move workers") }
    read_transfer(edit words, current_grades, grades)
  })

  refuse_repeats(moves, (a, b) => a.old_grade == b.old_grade)
  moves
}

fn read_transfer(edit words: Words, old_grades: [Grade], new_grades: [Grade]) -> Transfer {
  old_grade = read_grade_name(edit words, old_grades)
  words.demand("to")
  new_grade = read_grade_name(edit words, new_grades)
  words.demand(":")
  old_steps = old_grades[old_grade].printed.size
  rule = placement.read_placement(edit words, old_steps, new_grades[new_grade].printed.size)
  var transfer = Transfer { old_grade, new_grade, placement: rule }
  while words.accept(",") {
    if words.accept("reset anniversary") {
      transfer.resets_anniversary = true
    } else if words.accept("protect pay") {
      transfer.protects_pay = true
    } else {
      fail words.expected(`"reset anniversary" or "protect pay"`)
    }
  }

  transfer
}

fn read_bonus(edit words: Words, term: Period, grades: [Grade]) -> Bonus {
  amount: BonusAmount = match words.gain() {
    :percent(millionths) => :percent(millionths)
    :flat(cents) => if words.accept("prorated") { :prorated(cents) } else { :flat(cents) }
  }

  words.demand("on")
  Bonus { amount, day: words.date_in(term), scope: read_scope(edit words, grades) }
}
