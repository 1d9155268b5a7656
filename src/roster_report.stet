// Words what the offer does to the members on a roster.
import unicode
import ./bargain { Bargain }
import ./calendar { Period }
import ./ledger { Ledger, Pay }
import ./money { show_cents, show_difference }
import ./roster { Person }

pub fn summary(deal: Bargain, people: [Person]) -> Text {
  ledger = Ledger(deal, people)
  ranking = ledger.ranking()
  "Followed {people.size.with_noun("member")} from {deal.period()}.\n"
    + pay_table("Year", year_rows(deal, ledger))
    + pay_table("Member", ranking.map(at => pay_row(people[at].name, ledger.members[at])))
}

fn year_rows(deal: Bargain, ledger: Ledger) -> List<List<Text>> {
  var rows = List<List<Text>>()
  for at, year in deal.period().years() { rows.push(pay_row(year_label(year), ledger.years[at])) }
  rows.push(pay_row("Total", ledger.total))
  rows
}

fn year_label(year: Period) -> Text {
  "{calendar.to_date(year.first).year_month()} to {calendar.to_date(year.last).year_month()}"
}

fn pay_row(label: Str, pay: Pay) -> List<Text> {
  [
    label,
    show_cents(pay.offer),
    show_cents(pay.current),
    show_difference(pay.difference()),
    show_difference(pay.bonuses),
  ]
}

fn pay_table(heading: Str, rows: [List<Text>]) -> Text {
  var lines: List<List<Text>> = [
    [heading, "Offer base pay", "Current base pay", "Difference", "Bonuses"],
  ]

  lines.extend(rows)
  "\n" + unicode.format_table(lines, [:left, :right, :right, :right, :right])
}
