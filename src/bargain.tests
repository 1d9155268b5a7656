import random
import time { Date }
import ./audit { Audit }
import ./invented { invent_merger }
import ./sample
import ./fixtures { current_terms, fair_offer, on }
import ./whole_cohort { subjects_of }

fn refusal(offer: Text) -> Text {
  _ = Bargain(current_terms, offer) catch problem { return problem.message }
  "accepted"
}

test "terms that can't be compared are refused" {
  expect refusal(fair_offer.replace("hourly", "yearly")) == "pay is hourly in the current terms"
  expect refusal(fair_offer.replace("40,", "35,")).starts_with("the hours have to be the same")
  expect refusal(current_terms).starts_with("the offer has to start later")
}

test "nobody is left without a place" {
  expect refusal(fair_offer.replace("Lead", "Chief")).starts_with("the offer drops Lead")
  expect refusal(fair_offer.replace("20.00 ", "")).starts_with("the offer drops Clerk")
}

// Each end of the offer's term, the days next to them, and a slip of ten years either way.
const edge_dates: List<Text> = [
  "2017-07-01", "2027-06-30", "2027-07-01", "2027-07-02",
  "2029-06-29", "2029-06-30", "2029-07-01", "2039-06-30",
]

test "an offer's clause is accepted just when one of its days is in the term" {
  (first, last) = (each(edge_dates), each(edge_dates))
  if last < first { return }
  clause = if first < last {
    "freeze steps {first} to {last}"
  } else {
    each<Text>(
      "freeze steps {first} to {first}",
      "raise 1% on {first}",
      "bonus 500 on {first}",
      "hire Clerk at step 2 from {first}",
    )
  }

  days = List.filled_by(on(last) - on(first) + 1, later => on(first) + later)
  if days.any(day => on("2027-07-01") <= day <= on("2029-06-30")) {
    expect refusal(fair_offer + clause) == "accepted"
  } else {
    expect refusal(fair_offer + clause).ends_with("is outside the term, 2027-07-01 to 2029-06-30")
  }

  // Today's freezes can be from older agreements, or run on past this one.
  _ = Bargain(current_terms + "freeze steps {first} to {last}", fair_offer)
}

test "an offer is accepted just when it ends before its twentieth anniversary" {
  var rng = random.new(each(0..20))
  first = Date.from_day_number(
    each(
      rng.between(on("2026-01-01"), on("9999-12-31")),
      on("2028-02-29"),
      on("2080-02-29"),  // 2100 isn't a leap year.
      on("2028-03-01"),
      on("9979-12-31"),
      on("9980-01-01"),
    )
  )

  // Twenty years have 7,304 or 7,305 days.
  days_later = each(rng.below(7303), 7303, 7304, 7305, 7306 + rng.below(3_000_000))
  last = Date.from_day_number(min(first.day_number() + days_later, on("9999-12-31")))
  year = first.year + 20
  anniversary = (year, first.month, min(first.day, time.days_in_month(year, first.month)))
  answer = refusal(fair_offer.replace("2027-07-01 to 2029-06-30", "{first} to {last}"))
  if (last.year, last.month, last.day) < anniversary {
    expect answer == "accepted"
  } else {
    expect answer.contains("20 years")
  }
}

test "merged and new grades" {
  merged = Bargain(current_terms, fair_offer + "move Clerk to Lead: step 1")
  expect merged.jobs_in(0) == [Job { current_grade: none, offer_grade: 0 }]
  expect merged.jobs_in(1).filter_map(job => job.current_grade) == [0, 1]
}

test "each of today's promotions is either followed or named as dropped" {
  var rng = random.new(each(0..20))
  (current, offer) = invent_merger(edit rng)
  deal = Bargain(current.join("\n"), offer.join("\n"))
  var followed = Set<ClauseId>()
  for cohort in sample.cohorts(deal) {
    for subject in subjects_of(cohort, deal) {
      today = subject.outlook.current else continue
      followed.extend(today.entries.map(entry => entry.clause))
    }
  }

  for rule in deal.current.rules.promotions {
    expect followed.has(rule.clause) != deal.dropped_promotions().has(rule.clause)
  }
}

// Each trap's kind, grade and clause, with its number of careers and its cost. Overtaking has no
// fixed cost, since only the first of the newer hires who pass a worker is examined.
fn traps_in(current: [Text], offer: [Text]) -> Set<Text> {
  deal = Bargain(current.join("\n"), offer.join("\n"))
  Set.of(Audit(deal).traps.map(trap => {
    id = trap.example.trap
    place = "{deal.offer.rules.grades[id.grade].name}, {deal.clause(id.root).wording}"
    cost = if id.kind is :overtaking { 0 } else { trap.example.spell.shortfall }
    "{id.kind.title}: {place}, {trap.careers}, {cost}"
  }))
}

test "the order of the lines changes no trap" {
  var rng = random.new(each(0..10))
  var (current, offer) = invent_merger(edit rng)
  before = traps_in(current, offer)
  rng.shuffle(edit current)
  rng.shuffle(edit offer)
  expect traps_in(current, offer) == before
}
