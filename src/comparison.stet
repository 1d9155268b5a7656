// The table that compares two careers month by month.
import unicode { Align }
import ./bargain { Bargain }
import ./calendar { Day, Period }
import ./career { Career, Entry }
import ./clauses { ClauseId }
import ./money { Rate, show_cents, show_difference }
import ./payroll
import ./terms { Hours, Terms }
import ./workers { Outlook }

pub data Column { title: Text, agreement: read Terms, career: Career }

// With two columns, the difference is the first less the second.
pub data Comparison { columns: List<Column>, hours: Hours, period: Period }

pub type Detail = every_month | merge_quiet_months

// One or more months that each pay the same.
data Row { months: Period, rates: List<Rate?>, pay: List<Int>, changes: List<Text> }

data Change { day: Day, description: Text, clause: ClauseId }

pub fn against_current_terms(deal: Bargain, outlook: Outlook) -> Comparison {
  from deal

  var columns: List<Column> = [
    Column { title: "Offer", agreement: deal.offer, career: outlook.offer },
  ]
  if outlook.current is some(current) {
    columns.push(Column { title: "Current", agreement: deal.current, career: current })
  }

  Comparison { columns, hours: outlook.worker.hours, period: outlook.worker.employed(deal) }
}

pub fn Comparison.render(self, deal: Bargain, detail: Detail) -> Text {
  titles = @columns.map(column => column.title)
  var pay_headings: List<Text> = titles.map(_ => "base pay")
  if titles.size == 2 { pay_headings.push("Difference") }
  no_rates = blanks(titles.size)
  var lines: List<List<Text>> = [
    cells("", titles, titles, ""),
    cells("Month", titles.map(_ => Text("rate")), pay_headings, "What happened"),
  ]

  for row in @rows(deal, detail) {
    lines.push(row.cells())
    for index, change in row.changes {
      if index > 0 {
        lines.push(cells("", no_rates, blanks(pay_headings.size), change))
      }
    }
  }

  totals = @columns.map(column => @total_base_pay(column))
  lines.push(cells("Total base pay", no_rates, amounts(totals), ""))
  bonuses = @columns.map(column => @total_bonuses(column))
  if bonuses.any(total => total > 0) {
    lines.push(cells("One-time bonuses", no_rates, amounts(bonuses), ""))
  }

  var alignments = List.filled(1 + titles.size + pay_headings.size, Align.right)
  alignments[0] = :left
  unicode.format_table(lines, alignments)
}

fn Comparison.rows(self, deal: Bargain, detail: Detail) -> List<Row> {
  var rows = List<Row>()
  for month in @period.months() {
    row = Row {
      months: month,
      rates: @columns.map(column => column.career.rate_on(month.last)),
      pay: @columns.map(column => @base_pay(column, month)),
      changes: @changes(deal, month),
    }

    if detail is :merge_quiet_months
        and edit rows.last() is some(previous)
        and row.repeats(previous) {
      previous.months.last = month.last
    } else {
      rows.push(row)
    }
  }

  rows
}

fn Row.repeats(self, previous: Row) -> Bool {
  @changes.is_empty() and @rates == previous.rates and @pay == previous.pay
}

// What happens alike in both columns is listed once, after all that comes before it in either.
fn Comparison.changes(self, deal: Bargain, month: Period) -> List<Text> {
  var listed = List<(Text, Change)>()
  var unlisted = List<(Text, Change)>()
  for column in @columns[1..] {
    unlisted.append(column.changes(@hours, month).map(change => (column.title, change)))
  }

  for change in @columns[0].changes(@hours, month) {
    if unlisted.find_where(other => other.1 == change) is some(at) {
      listed.extend(unlisted[..at])
      unlisted.remove_range(0, at + 1)
      listed.push(("Both", change))
    } else {
      listed.push((@columns[0].title, change))
    }
  }

  (listed + unlisted).sorted_by(line => line.1.day).map(((who, change)) => {
    label = deal.clause(change.clause).label
    "{calendar.to_date(change.day)} {who}: {change.description} [{label}]"
  })
}

fn Column.changes(self, hours: Hours, month: Period) -> List<Change> {
  var changes = List<Change>()
  for entry in @career.entries {
    if not month.has(entry.day) { continue }
    if entry.cause is :moved | :stayed { changes.append(@raises_before(entry)) }
    if entry.cause is not :stayed or @is_new_scale(entry) {
      changes.push(Change { day: entry.day, description: @describe(entry), clause: entry.clause })
    }
  }

  for bonus in payroll.bonuses(@agreement, @career, hours, month) {
    description = "bonus of {show_cents(bonus.cents)}"
    changes.push(Change { day: bonus.day, description, clause: bonus.clause })
  }

  changes
}

// Whether the scale, before any of that day's raises, has another rate for the step that they keep.
fn Column.is_new_scale(self, stay: Entry) -> Bool {
  @career.opening_rate != @agreement.rules.grades[stay.grade].scale_on(stay.day - 1)[stay.step]
}

// A career starts when they move or stay, so it lacks the raises that their scale had earlier that
// day.
fn Column.raises_before(self, first: Entry) -> List<Change> {
  rules = @agreement.rules
  if rules.order.value[0] is not :raise { return [] }
  rules.grades[first.grade].raises
    .filter(raise => raise.day == first.day)
    .map(raise => Change { day: raise.day, description: "raise", clause: raise.clause })
}

fn Column.describe(self, entry: Entry) -> Text {
  position = "{@agreement.rules.grades[entry.grade].name} step {entry.step + 1}"
  match entry.cause {
    :hired => "hired on {position}"
    :moved => "moved to {position}"
    :stayed => "new scale"
    :promoted => "promoted to {position}"
    :stepped => "step {entry.step + 1}"
    :held_back => "no step"
    :raised => "raise"
  }
}

fn Comparison.base_pay(self, column: Column, month: Period) -> Int {
  payroll.base_pay(column.agreement, column.career, @hours, month)
}

fn Comparison.total_base_pay(self, column: Column) -> i128 {
  payroll.total_base_pay(column.agreement, column.career, @hours, @period)
}

fn Comparison.total_bonuses(self, column: Column) -> i128 {
  payroll.total_bonuses(column.agreement, column.career, @hours, @period)
}

fn Row.cells(self) -> List<Text> {
  first = calendar.to_date(@months.first).year_month()
  last = calendar.to_date(@months.last).year_month()
  label = if first == last { "{first}" } else { "{first} to {last}, each" }
  rates = @rates.map(rate => rate.map(cents => show_cents(cents)) else "-")
  cells(label, rates, amounts(@pay.map(cents => i128(cents))), @changes.first() else "")
}

fn amounts(pay: [i128]) -> List<Text> {
  var shown = pay.map(cents => show_cents(cents))
  if pay is [first, second] { shown.push(show_difference(first - second)) }
  shown
}

fn cells(label: Str, rates: [Text], pay: [Text], change: Str) -> List<Text> {
  var all: List<Text> = [label]
  all.extend(rates)
  all.extend(pay)
  if not change.is_empty() { all.push(change) }
  all
}

fn blanks(count: Size) -> List<Text> { List.filled_by(count, _ => "") }
