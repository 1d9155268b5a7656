// Words an audit for the bargaining committee.
import unicode
import ./audit { Audit }
import ./bargain { Bargain }
import ./calendar
import ./clauses { ClauseId }
import ./comparison { Side, Comparison }
import ./findings { Finding }
import ./guarantees { Guarantee }
import ./money { show_cents }
import ./traps { Trap }
import ./workers { Worker }

pub fn summary(deal: Bargain, results: Audit) -> Text {
  var text = "Followed {results.careers.with_commas()} sample careers from {deal.period()}.\n"
  if not deal.offer.rules.promotions.is_empty() {
    text += "Nobody in the sample is promoted twice, or before the offer starts.\n"
  }

  text += unmatched_promotions(deal)
  if results.traps.is_empty() { return "{text}\nFound no traps.\n" }
  var rows: List<List<Text>> = [["", "Trap", "Grade", "Clause", "Careers"]]
  for index, trap in results.traps { rows.push(summary_row(deal, index + 1, trap)) }
  text += "\nFound {results.traps.size.with_noun("trap", "traps")}:\n"
  text + indented(unicode.format_table(rows, [:right, :left, :left, :left, :right]))
}

fn summary_row(deal: Bargain, number: Int, trap: Trap) -> List<Text> {
  id = trap.example.trap
  var row: List<Text> = [
    "{number}.",
    id.kind.title,
    deal.offer.rules.grades[id.grade].name,
    "[{deal.clause(id.root).label}]",
    trap.careers.with_commas(),
  ]

  if trap.example.happens_today { row.push("also under current terms") }
  row
}

fn unmatched_promotions(deal: Bargain) -> Text {
  citations(deal, "Not followed, since the offer has no such promotion:", deal.dropped_promotions())
}

pub fn verdicts(results: Audit, promised: [Guarantee]) -> Text {
  if promised.is_empty() { return "" }
  rows = promised.map(guarantee => verdict_row(results, guarantee))
  "\nGuarantees, in the sample careers:\n" + indented(unicode.format_table(rows, []))
}

fn verdict_row(results: Audit, guarantee: Guarantee) -> List<Text> {
  var numbers = List<Text>()
  for index, trap in results.traps {
    if guarantee.is_broken_by(trap.example.trap) { numbers.push("{index + 1}") }
  }

  wording = "[{guarantee.clause.label}] {guarantee.clause.wording}"
  if numbers.is_empty() { return ["kept", wording] }
  noun = if numbers.size == 1 { "trap" } else { "traps" }
  ["BROKEN", wording, "see {noun} {numbers.join(", ")}"]
}

pub fn details(deal: Bargain, results: Audit, promised: [Guarantee]) -> Text {
  var text = ""
  for index, trap in results.traps { text += in_full(deal, "Trap {index + 1}", trap, promised) }

  text
}

// The newer hire only has a name if they're on a roster.
pub fn in_full(
  deal: Bargain,
  heading: Str,
  trap: Trap,
  promised: [Guarantee],
  newer_hire: Text? = none,
) -> Text {
  id = trap.example.trap
  var text = "\n{heading}: {id.kind.title} ({deal.offer.rules.grades[id.grade].name})\n"
  for guarantee in promised {
    if guarantee.is_broken_by(id) { text += indented("Breaks {guarantee.clause.citation()}") }
  }

  text + indented(explain(deal, trap, newer_hire))
}

fn explain(deal: Bargain, trap: Trap, newer_hire: Text?) -> Text {
  example = trap.example
  var text = "Worker: {example.worker().describe(deal)}\n"
  if example.junior() is some(junior) {
    name = newer_hire.map(name => "{name}, ") else ""
    text += "Newer hire: {name}{junior.describe(deal)}\n"
  }

  text += what_happens(deal, example)
  if example.happens_today { text += "The current terms have this trap for them too.\n" }
  text += "\n" + citations(deal, "Clauses responsible:", trap.example_clauses.keys())
  text += citations(
    deal,
    "In other careers, also:",
    trap.clauses.difference(trap.example_clauses).keys(),
  )
  text + "\n" + months(deal, example).render(deal, :merge_quiet_months)
}

fn what_happens(deal: Bargain, found: Finding) -> Text {
  day = calendar.to_date(found.spell.period.first)
  paid = "{show_cents(found.paid)} {deal.offer.basis.value.unit}"
  due = show_cents(found.due)
  contrast = match found.trap.kind {
    :pay_cut => "down from {due} the day before"
    :losing_promotion => "but would get {due} without the promotion"
    :overtaking => "but the newer hire gets {due}"
    :behind_current => "but would get {due} under the current terms"
    :below_guarantee => "but were guaranteed a base rate of {due}"
    :small_promotion => return "The promotion takes them to {paid}, but {due} was guaranteed.\n"
  }

  last = found.spell.period.last
  until = if last == deal.period().last {
    "the end of the offer"
  } else {
    "{calendar.to_date(last)}"
  }

  "On {day} they get {paid}, {contrast}.\nThey stay behind through {until}.\n"
}

fn months(deal: Bargain, found: Finding) -> Comparison {
  from deal

  worker = found.worker()
  match found.trap.kind {
    :overtaking => {
      junior = found.junior() else panic("it takes two to overtake")
      both_under_offer(deal, "Senior", worker, "Junior", junior)
    }
    :pay_cut | :behind_current | :below_guarantee =>
      comparison.against_current_terms(deal, found.outlook)
    :losing_promotion | :small_promotion =>
      both_under_offer(deal, "Promoted", worker, "Stayed", Worker { ..worker, promoted: none })
  }
}

fn both_under_offer(
  deal: Bargain,
  title: Str,
  worker: Worker,
  other_title: Str,
  other: Worker,
) -> Comparison {
  from deal

  sides: List<Side> = [
    Side { title, agreement: deal.offer, career: worker.outlook(deal).offer },
    Side { title: other_title, agreement: deal.offer, career: other.outlook(deal).offer },
  ]

  Comparison { sides, hours: worker.hours, period: other.employed(deal) }
}

fn citations(deal: Bargain, heading: Str, ids: [ClauseId]) -> Text {
  if ids.is_empty() { return "" }
  ordered = ids.sorted_by(id => (id.source is :current, id.line_number))
  "{heading}\n" + indented(ordered.map(id => deal.clause(id).citation()).join("\n"))
}

pub fn indented(text: Str) -> Text {
  text.lines().map(line => if line.is_empty() { Text("\n") } else { "  {line}\n" }).join("")
}
