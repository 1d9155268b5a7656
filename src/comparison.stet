// The table that compares two careers month by month.
import unicode { Align }
import ./bargain { Bargain }
import ./calendar { Day, Period }
import ./career { Career, Entry }
import ./clauses { ClauseId }
import ./money { Rate, show_cents, show_difference }
import ./payroll
import ./terms { Hours, Terms }
import ./workers { Outlook }

// One of the careers that are compared, which has a column for its rate and one for its pay.
pub data Side { title: Text, agreement: read Terms, career: Career }

// With two sides, the difference is the first less the second.
pub data Comparison { sides: List<Side>, hours: Hours, period: Period }

pub type Detail = every_month | merge_quiet_months

// One or more months that each pay the same.
data MonthRow { months: Period, rates: List<Rate?>, pay: List<Int>, happenings: List<Text> }

data Happening { day: Day, description: Text, clause: ClauseId }

pub fn against_current_terms(deal: Bargain, outlook: Outlook) -> Comparison {
  from deal

  var sides: List<Side> = [Side { title: "Offer", agreement: deal.offer, career: outlook.offer }]
  if outlook.current is some(current) {
    sides.push(Side { title: "Current", agreement: deal.current, career: current })
  }

  Comparison { sides, hours: outlook.worker.hours, period: outlook.worker.employed(deal) }
}

pub fn Comparison.render(self, deal: Bargain, detail: Detail) -> Text {
  titles = @sides.map(side => side.title)
  var pay_headings: List<Text> = titles.map(_ => "base pay")
  if titles.size == 2 { pay_headings.push("Difference") }
  no_rates = blanks(titles.size)
  var lines: List<List<Text>> = [
    cells("", titles, titles, ""),
    cells("Month", titles.map(_ => Text("rate")), pay_headings, "What happened"),
  ]

  for row in @rows(deal, detail) {
    lines.push(row.cells())
    for index, happening in row.happenings {
      if index > 0 {
        lines.push(cells("", no_rates, blanks(pay_headings.size), happening))
      }
    }
  }

  totals = @sides.map(side => @total_base_pay(side))
  lines.push(cells("Total base pay", no_rates, amounts(totals), ""))
  bonuses = @sides.map(side => @total_bonuses(side))
  if bonuses.any(total => total > 0) {
    lines.push(cells("One-time bonuses", no_rates, amounts(bonuses), ""))
  }

  var alignments = List.filled(1 + titles.size + pay_headings.size, Align.right)
  alignments[0] = :left
  unicode.format_table(lines, alignments)
}

fn Comparison.rows(self, deal: Bargain, detail: Detail) -> List<MonthRow> {
  var rows = List<MonthRow>()
  for month in @period.months() {
    row = MonthRow {
      months: month,
      rates: @sides.map(side => side.career.rate_on(month.last)),
      pay: @sides.map(side => @base_pay(side, month)),
      happenings: @happenings(deal, month),
    }

    if detail is :merge_quiet_months
        and edit rows.last() is some(previous)
        and row.repeats(previous) {
      previous.months.last = month.last
    } else {
      rows.push(row)
    }
  }

  rows
}

fn MonthRow.repeats(self, previous: MonthRow) -> Bool {
  @happenings.is_empty() and @rates == previous.rates and @pay == previous.pay
}

// What happens alike on both sides is listed once, after all that comes before it on either.
fn Comparison.happenings(self, deal: Bargain, month: Period) -> List<Text> {
  var listed = List<(Text, Happening)>()
  var unlisted = List<(Text, Happening)>()
  for side in @sides[1..] {
    unlisted.append(side.happenings(@hours, month).map(happening => (side.title, happening)))
  }

  for happening in @sides[0].happenings(@hours, month) {
    if unlisted.find_where(other => other.1 == happening) is some(at) {
      listed.extend(unlisted[..at])
      unlisted.remove_range(0, at + 1)
      listed.push(("Both", happening))
    } else {
      listed.push((@sides[0].title, happening))
    }
  }

  (listed + unlisted).sorted_by(line => line.1.day).map(((who, happening)) => {
    label = deal.clause(happening.clause).label
    "{calendar.to_date(happening.day)} {who}: {happening.description} [{label}]"
  })
}

fn Side.happenings(self, hours: Hours, month: Period) -> List<Happening> {
  var happenings = List<Happening>()
  for entry in @career.entries {
    if not month.has(entry.day) { continue }
    if entry.cause is :moved | :stayed { happenings.append(@raises_before(entry)) }
    if entry.cause is not :stayed or @is_new_scale(entry) {
      happenings.push(Happening {
        day: entry.day,
        description: @describe(entry),
        clause: entry.clause,
      })
    }
  }

  for bonus in payroll.bonuses(@agreement, @career, hours, month) {
    description = "bonus of {show_cents(bonus.cents)}"
    happenings.push(Happening { day: bonus.day, description, clause: bonus.clause })
  }

  happenings
}

// Whether the scale, before any of that day's raises, has another rate for the step that they keep.
fn Side.is_new_scale(self, stay: Entry) -> Bool {
  @career.opening_rate != @agreement.rules.grades[stay.grade].scale_on(stay.day - 1)[stay.step]
}

// A career starts when they move or stay, so it lacks the raises that their scale had earlier that
// day.
fn Side.raises_before(self, first: Entry) -> List<Happening> {
  rules = @agreement.rules
  if rules.order.value[0] is not :raise { return [] }
  rules.grades[first.grade].raises
    .filter(raise => raise.day == first.day)
    .map(raise => Happening { day: raise.day, description: "raise", clause: raise.clause })
}

fn Side.describe(self, entry: Entry) -> Text {
  position = "{@agreement.rules.grades[entry.grade].name} step {entry.step + 1}"
  match entry.cause {
    :hired => "hired on {position}"
    :moved => "moved to {position}"
    :stayed => "new scale"
    :promoted => "promoted to {position}"
    :stepped => "step {entry.step + 1}"
    :held_back => "no step"
    :raised => "raise"
  }
}

fn Comparison.base_pay(self, side: Side, month: Period) -> Int {
  payroll.base_pay(side.agreement, side.career, @hours, month)
}

fn Comparison.total_base_pay(self, side: Side) -> i128 {
  payroll.total_base_pay(side.agreement, side.career, @hours, @period)
}

fn Comparison.total_bonuses(self, side: Side) -> i128 {
  payroll.total_bonuses(side.agreement, side.career, @hours, @period)
}

fn MonthRow.cells(self) -> List<Text> {
  first = calendar.to_date(@months.first).year_month()
  last = calendar.to_date(@months.last).year_month()
  label = if first == last { "{first}" } else { "{first} to {last}, each" }
  rates = @rates.map(rate => rate.map(cents => show_cents(cents)) else "-")
  cells(label, rates, amounts(@pay.map(cents => i128(cents))), @happenings.first() else "")
}

fn amounts(pay: [i128]) -> List<Text> {
  var shown = pay.map(cents => show_cents(cents))
  if pay is [first, second] { shown.push(show_difference(first - second)) }
  shown
}

fn cells(label: Str, rates: [Text], pay: [Text], happening: Str) -> List<Text> {
  var all: List<Text> = [label]
  all.extend(rates)
  all.extend(pay)
  if not happening.is_empty() { all.push(happening) }
  all
}

fn blanks(count: Size) -> List<Text> { List.filled_by(count, _ => "") }
