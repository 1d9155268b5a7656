// Reads the roster, a CSV file with a row for each of the union's real members.
import csv
import time { Date }
import unicode
import ./bargain { Bargain }
import ./calendar { Day }
import ./clauses { Problem }
import ./follow { BadOptions, FollowOptions, WeeklyHours }
import ./workers { Outlook, Worker }

pub data Member { name: Text, outlook: Outlook }

table Column | is_required: Bool {
  name       | true
  grade      | true
  step       | true
  hired      | true
  hours      | false
  promoted   | false
  to         | false
  reset      | false
}

// The cells are trimmed. A row can span lines, and `line_number` is its first.
data Row { line_number: Int, cells: List<Text> }

// A member's row, with the column that each cell is in.
data MemberRow { row: read Row, columns: [Column] }

const date_wanted = "a date such as 2027-07-01"
const hours_wanted = "a number such as 37.5, with at most 2 decimal places"

pub fn read_roster(text: Str, deal: Bargain) -> List<Member> {
  rows = filled_rows(text)
  header = rows.first() else fail problem(none, "there are no members in it")
  columns = header.columns()
  if rows.size == 1 {
    fail header.problem("there are no members below this header")
  }

  var members = List<Member>(), line_of = Map<Text, Int>()
  for row in rows[1..] {
    if row.cells.size != columns.size {
      fail row.problem("expected {columns.size} cells, but found {row.cells.size}")
    }

    cells = MemberRow { row, columns }
    name = cells.cell(:name) else fail cells.lacks(:name)
    if line_of.get(name) is some(line) { fail row.problem("{name} is already on line {line}") }
    line_of[name] = row.line_number
    members.push(Member { name, outlook: cells.outlook(deal) })
  }

  members
}

fn filled_rows(text: Str) -> List<Row> {
  strict = csv.repair(text, ',', csv.Leniency { trim_around_quotes: true })
  var reader = csv.reader(strict, ','), rows = List<Row>()
  while reader.next() catch e { fail problem(e.line, "{e.kind.message()}") } {
    cells = reader.row.map(cell => Text(unicode.trim(cell)))
    if cells.any(cell => not cell.is_empty()) { rows.push(Row { line_number: reader.line, cells }) }
  }

  rows
}

fn Row.columns(self) -> List<Column> {
  known = Column.all.map(column => Text(column.name)).join(", ")
  var columns = List<Column>()
  for heading in @cells {
    column = Column.from_name(heading.lower_ascii())
      else fail @problem("expected a column ({known}), but found \"{heading}\"")
    if columns.has(column) { fail @problem("the column {column.name} is repeated") }
    columns.push(column)
  }

  if Column.all.first_where(column => column.is_required and not columns.has(column))
      is some(missing) {
    fail @problem("the column {missing.name} is missing")
  }

  columns
}

// The totals compare everyone with the current terms, so each needs one career under them.
fn MemberRow.outlook(self, deal: Bargain) -> Outlook {
  // The columns are named after the options that these messages mention.
  workers = @options().workers(deal) catch BadOptions(e) {
    fail @row.problem(e.message.replace("--", ""))
  }

  [worker] = workers else fail @row.problem("their promotion takes the place of several of today's")
  outlook = Worker { ..worker, reset: @reset(deal, worker.hired) }.outlook(deal)
  if outlook.current is none { fail @row.problem("the current terms have no such career") }
  outlook
}

// What `follow` would be asked about them.
fn MemberRow.options(self) -> FollowOptions {
  promoted = @date(:promoted)
  to = @cell(:to).map(grade => Text(grade))
  if (promoted is none) != (to is none) { fail @row.problem("promoted and to go together") }
  FollowOptions {
    grade: @cell(:grade) else fail @lacks(:grade),
    offered: false,
    hired: @date(:hired) else fail @lacks(:hired),
    step: @parse(:step, "a whole number", cell => cell.to_int()),
    hours: @parse(:hours, hours_wanted, cell => WeeklyHours.read(cell)),
    promoted,
    to,
  }
}

fn MemberRow.reset(self, deal: Bargain, hired: Day) -> Day? {
  day = (try @date(:reset)).day_number()
  if not (hired < day < deal.period().first) {
    fail @row.problem("reset has to be after hired, and before the offer starts")
  }

  day
}

// Returns none if the cell is empty, or there's no such column.
fn MemberRow.cell(self, column: Column) -> Str? {
  cell = @row.cells[try @columns.find(column)]
  if cell.is_empty() { none } else { cell[..] }
}

fn MemberRow.date(self, column: Column) -> Date? {
  @parse(column, date_wanted, cell => Date.read(cell))
}

fn MemberRow.parse<T: Plain>(self, column: Column, wanted: Str, read_cell: fn(Str) -> T?) -> T? {
  cell = try @cell(column)
  value = read_cell(cell) else fail @row.problem("{column.name} has to be {wanted}, not \"{cell}\"")
  value
}

fn MemberRow.lacks(self, column: Column) -> Problem { @row.problem("{column.name} can't be empty") }

fn Row.problem(self, message: Str) -> Problem { problem(@line_number, message) }

fn problem(line_number: Int?, message: Str) -> Problem {
  Problem { source: :roster, line_number, message }
}
