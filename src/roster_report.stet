// Words what the offer does to the members on a roster.
import unicode
import ./bargain { Bargain }
import ./calendar { Period }
import ./guarantees { Guarantee }
import ./ledger { Ledger, Earnings }
import ./member_traps { Encounter, first_breach, listed }
import ./money { show_cents, show_difference }
import ./report { indented }
import ./roster { Member }

pub fn summary(deal: Bargain, members: [Member], met: [List<Encounter>]) -> Text {
  ledger = Ledger(deal, members)
  ranking = ledger.ranking()
  "Followed {members.size.with_noun("member")} from {deal.period()}.\n"
    + pay_table("Year", year_rows(deal, ledger))
    + pay_table("Member", ranking.map(at => pay_row(members[at].name, ledger.members[at])))
    + trap_table(
      ranking.flat_map(at => listed(met[at]).map(one => trap_row(members[at].name, one)))
    )
}

fn year_rows(deal: Bargain, ledger: Ledger) -> List<List<Text>> {
  var rows = List<List<Text>>()
  for at, year in deal.period().years() { rows.push(pay_row(year_label(year), ledger.years[at])) }
  rows.push(pay_row("Total", ledger.total))
  rows
}

fn year_label(year: Period) -> Text {
  "{calendar.to_date(year.first).year_month()} to {calendar.to_date(year.last).year_month()}"
}

fn pay_row(label: Str, pay: Earnings) -> List<Text> {
  [
    label,
    show_cents(pay.offer),
    show_cents(pay.current),
    show_difference(pay.difference()),
    show_difference(pay.bonuses),
  ]
}

fn pay_table(heading: Str, rows: [List<Text>]) -> Text {
  var lines: List<List<Text>> = [
    [heading, "Offer base pay", "Current base pay", "Difference", "Bonuses"],
  ]

  lines.extend(rows)
  "\n" + unicode.format_table(lines, [:left, :right, :right, :right, :right])
}

fn trap_table(rows: [List<Text>]) -> Text {
  if rows.is_empty() { return "\nFound no traps.\n" }
  var lines: List<List<Text>> = [["Member", "Trap", "From", "Rate", "Against"]]
  lines.extend(rows)
  "\nFound {rows.size.with_noun("trap")}:\n"
    + indented(unicode.format_table(lines, [:left, :left, :left, :right, :right]))
}

fn trap_row(name: Str, met: Encounter) -> List<Text> {
  found = met.finding
  var row: List<Text> = [
    name,
    found.trap.kind.title,
    "{calendar.to_date(found.spell.period.first)}",
    show_cents(found.paid),
    show_cents(found.due),
  ]

  var notes = List<Text>()
  if met.newer_hire is some(junior) { notes.push("by {junior}") }
  if found.happens_today { notes.push("also under current terms") }
  if not notes.is_empty() { row.push(notes.join(", ")) }
  row
}

// A guarantee is never called kept, since careers that aren't on the roster may break it.
pub fn verdicts(met: [List<Encounter>], promised: [Guarantee]) -> Text {
  if promised.is_empty() { return "" }
  rows = promised.map(guarantee => verdict_row(met, guarantee))
  "\nGuarantees, for these members:\n" + indented(unicode.format_table(rows, []))
}

fn verdict_row(met: [List<Encounter>], guarantee: Guarantee) -> List<Text> {
  count = met.count(traps => first_breach(traps, guarantee) is not none)
  whom: Text = if count == 0 { "nobody" } else { count.with_commas() }
  ["[{guarantee.clause.label}] {guarantee.clause.wording}", "broken for {whom}"]
}
