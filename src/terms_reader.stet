// Reads an agreement's file. README.md describes the clauses.
import ./calendar { Day, Period }
import ./clauses { Clause, Problem, Source }
import ./money { Direction, Increase, Rate, Rounding }
import ./terms { BaseRules, Basis, Event, Grade, GradeId, Hours, Stated, Terms }
import ./words { Words }

// The word that a clause begins with.
type Keyword = term | pay | hours | round | order | grade | raise

// Clauses can come in any order, so they're read a keyword at a time.
type Document { source: Source, clauses: List<Clause> }

pub fn read_terms(text: Str, source: Source) -> Terms {
  document = Document(text, source)
  term = document.one(:term, (edit words) => words.period())
  basis = document.one(:pay, read_basis)
  hours = document.one(:hours, read_hours_list)
  rounding = document.one(:round, read_rounding)
  order = document.one(:order, read_order)
  grades = read_grades(document, term.value, rounding.value)
  rules = BaseRules { rounding, order, grades }
  Terms { clauses: document.clauses, term, basis, hours, rules }
}

fn Document.new(text: Str, source: Source) -> Document {
  all = clauses.split(text, source)
  for clause in all {
    var words = Words(clause)
    if not Keyword.all.any(keyword => words.accept(keyword.name)) {
      fail words.expected("a clause ({Keyword.all.map(keyword => keyword.name).join(", ")})")
    }
  }

  Document { source, clauses: all }
}

// Reads each clause that begins with the keyword, to its last word.
fn Document.many<T: Owned>(
  self,
  keyword: Keyword,
  read_rest: fn(edit Words) -> T fails Problem,
) -> List<Stated<T>> {
  var found = List<Stated<T>>()
  for clause in @clauses {
    var words = Words(clause)
    if not words.accept(keyword.name) { continue }
    found.push(Stated { value: read_rest(edit words), clause: clause.id })
    words.finish()
  }

  found
}

fn Document.one<T: Owned>(
  self,
  keyword: Keyword,
  read_rest: fn(edit Words) -> T fails Problem,
) -> Stated<T> {
  var found = @many(keyword, read_rest)
  refuse_repeats(found, (_, _) => true)
  found.pop() else fail @missing("\"{keyword.name}\" clause")
}

fn Document.missing(self, what: Str) -> Problem {
  Problem { source: @source, line_number: none, message: "there's no {what}" }
}

fn refuse_repeats<T>(all: [Stated<T>], settle_same_thing: fn(T, T) -> Bool) {
  for index, later in all {
    for earlier in all[..index] {
      if settle_same_thing(earlier.value, later.value) {
        fail later.clause.problem("line {earlier.clause.line_number} already settles this")
      }
    }
  }
}

fn read_basis(edit words: Words) -> Basis {
  for basis in Basis.all {
    if words.accept(basis.name) { return basis }
  }

  fail words.expected("hourly, monthly or yearly")
}

fn read_hours(edit words: Words) -> Hours {
  words.hundredths_up_to(terms.max_hours, "the hours in a week, such as 37.5")
}

fn read_hours_list(edit words: Words) -> List<Hours> {
  var all: List<Hours> = [read_hours(edit words)]
  while words.accept(",") { _ = all.push_unique(read_hours(edit words)) }
  if all.any(hours => hours > all[0]) { fail words.clause.problem("list full-time hours first") }
  all
}

fn read_rounding(edit words: Words) -> Rounding {
  for direction in Direction.all {
    if not words.accept(direction.phrase) { continue }
    words.demand("to")
    return Rounding { direction, unit: words.amount() }
  }

  fail words.expected("half up, half even, down or up")
}

fn read_event(edit words: Words) -> Event {
  for event in Event.all {
    if words.accept(event.name) { return event }
  }

  fail words.expected("raise, step, promotion or move")
}

fn read_order(edit words: Words) -> List<Event> {
  var order: List<Event> = [read_event(edit words)]
  while words.accept(",") { order.push(read_event(edit words)) }
  if not order.has(:move) {
    order.insert(0, :move)
  } else if words.clause.source is :current {
    fail words.clause.problem("only the offer can move workers")
  }

  if order.size != Event.all.size or not Event.all.all(event => order.has(event)) {
    fail words.clause.problem("list raise, step and promotion, once each")
  }

  if order.first_where(event => event != :raise) != :move {
    fail words.clause.problem("move has to come before step and promotion")
  }

  order
}

data RaiseClause { increase: Increase, day: Day, grades: List<GradeId> }

fn read_grades(document: Document, term: Period, rounding: Rounding) -> List<Grade> {
  printed = document.many(:grade, read_grade)
  if printed.is_empty() { fail document.missing("\"grade\" clause") }
  refuse_repeats(printed, (a, b) => a.name.equals_no_case_ascii(b.name))
  var grades = printed.map(grade => grade.value)
  names = grades.map(grade => grade.name)

  // The sort is stable, so raises on one day stay in the order that they're written.
  raises = document.many(:raise, (edit words) => read_raise(edit words, term, names))
  for stated in raises.sorted_by(raise => raise.value.day) {
    raise = stated.value
    for id in raise.grades {
      grades[id].add_raise(raise.day, raise.increase, rounding, stated.clause)
    }
  }

  grades
}

fn read_grade(edit words: Words) -> Grade {
  name = words.new_name()
  var printed: List<Rate> = [words.amount()]
  while not words.is_finished() { printed.push(words.amount()) }
  Grade { name, clause: words.clause, printed }
}

fn read_raise(edit words: Words, term: Period, names: [Text]) -> RaiseClause {
  increase = words.increase()
  words.demand("on")
  RaiseClause { increase, day: words.date_in(term), grades: words.scope(names) }
}
