import random
import ./findings { Finding, Kind }
import ./fixtures { between, current_terms, fair_offer, on }
import ./guarantees { read_guarantees }
import ./invented { Case, invent_renewal }
import ./whole_cohort { findings_among, subjects_of }

fn traps_of(kind: Kind, offer: Text, current: Text = current_terms) -> List<Trap> {
  Audit(Bargain(current, offer)).traps.filter(trap => trap.example.trap.kind == kind)
}

fn examples(kind: Kind, offer: Text, current: Text = current_terms) -> List<Finding> {
  traps_of(kind, offer, current).map(trap => trap.example)
}

test "a fair offer has no traps" {
  offer = fair_offer + "raise 3% on 2027-07-01\npromote Clerk to Lead: same step"
  expect Audit(Bargain(current_terms, offer)).traps.is_empty()
}

test "a cut of one cent on one step is found, however large the bonus" {
  offer = fair_offer.replace("23.50", "23.49") + "bonus 90000 on 2027-07-01"
  [cut] = examples(:pay_cut, offer) else panic("there's one cut")
  expect (cut.trap.grade, cut.worker().step, cut.paid, cut.due) == (1, 2, 2349, 2350)
  expect cut.spell.period == between("2027-07-01", "2029-06-30")
}

test "a lower scale that's made good on the same day isn't a cut" {
  offer = fair_offer.replace("23.50", "23.49") + "raise 0.01 on 2027-07-01"
  expect examples(:pay_cut, offer).is_empty()
}

test "a freeze cuts nobody's rate, but leaves them behind the current terms" {
  offer = fair_offer + "freeze steps 2028-04-10 to 2028-04-10"
  expect examples(:pay_cut, offer).is_empty()
  expect examples(:behind_current, offer).map(found => found.spell.period)
    == List.filled(2, between("2028-04-10", "2029-06-30"))
}

test "a promotion that raises pay can still lose money by resetting the anniversary" {
  rule = "promote Clerk to Lead: next higher rate"
  expect examples(:losing_promotion, fair_offer + rule).is_empty()

  resetting = "{rule}, reset anniversary"
  [loss] = examples(:losing_promotion, fair_offer + resetting) else panic("there's one trap")
  expect (loss.paid, loss.due, loss.happens_today) == (2150, 2200, false)

  // The worst day for it is the eve of a step. Several anniversaries tie, and January 1 is first.
  expect loss.spell.period == between("2028-01-01", "2028-12-30")
  expect examples(
    :losing_promotion,
    fair_offer + resetting,
    current_terms + resetting,
  )[0].happens_today
}

test "hiring above the first step passes those who are already there" {
  offer = fair_offer + "hire Lead at step 2 from 2028-02-10"
  passed = examples(:overtaking, offer)
  expect passed.all(found => found.trap.grade == 1 and not found.happens_today)
  by_hiring = try passed.first_where(found => found.trap.root.line_number == 9)
  expect (by_hiring.worker().hired, by_hiring.junior()?.hired)
    == (on("2028-02-09"), some(on("2028-02-10")))

  // The senior draws level on their first anniversary.
  expect by_hiring.spell.period == between("2028-02-10", "2029-02-08")
}

test "a freeze lets someone who was hired a day later slip past" {
  passed = examples(:overtaking, fair_offer + "freeze steps 2028-04-10 to 2028-04-10")
  expect passed.map(found => found.trap.grade) == [0, 1]
}

test "a short freeze is found in a new grade, where every anniversary is a new hire's" {
  offer = fair_offer + "grade Chief: 30 31\nfreeze steps 2028-09-10 to 2028-09-12"
  passed = examples(:overtaking, offer).filter(found => found.trap.grade == 2)
  expect passed.map(found => (found.worker().hired, found.spell.period))
    == [(on("2027-09-10"), between("2028-09-13", "2029-06-30"))]
}

test "an earlier step date costs a year to the few whose wait ends between the two dates" {
  current = current_terms.replace("anniversary", "July 20 after 6 months")
  offer = fair_offer.replace("anniversary", "July 10 after 6 months")
  behind = examples(
    :behind_current,
    offer.replace("2029-06-30", each("2029-06-30", "2027-07-31")),
    current,
  )
  expect behind.map(found => found.trap.grade) == [0, 1]
  expect behind.all(found => between("2027-01-11", "2027-01-20").has(found.worker().hired))
}

test "a wait that began on today's step date can let a newer hire overtake" {
  current = current_terms.replace("anniversary", "March 10 after 6 months")
  offer = fair_offer.replace("anniversary", "anniversary after 6 months")
  expect examples(:overtaking, offer, current).map(found => found.trap.grade) == [0, 1]
}

test "a reset early in a month can put off a step that today falls later in that month" {
  current = current_terms.replace("21.50 22.50 23.50", "21.51 22.66 23.83")
    + "promote Clerk to Lead: next higher rate"
  offer = fair_offer
      .replace("2029-06-30", "2028-09-30")
      .replace("anniversary", "first of month")
      .replace("20.00 21.00 22.00", "21.00 22.00 23.00")
      .replace("21.50 22.50 23.50", "23.00 24.00 26.00")
    + "promote Clerk to Lead: same step, reset anniversary"
  behind = examples(:behind_current, offer, current)
  expect behind.map(found => (found.trap.grade, found.paid, found.due)) == [(1, 2300, 2383)]
}

test "overtaking that happens today is marked" {
  rule = "hire Lead at step 3"
  passed = examples(:overtaking, fair_offer + rule, current_terms + "{rule} from 2027-01-01")
  expect passed.map(found => found.happens_today) == [true]

  // After two years of that rule, every Lead is on step 3.
  expect examples(:overtaking, fair_offer + rule, current_terms + rule).is_empty()
}

test "passing someone with other hours, or in another grade, isn't overtaking" {
  // Full-time Clerks pass part-time ones, and new Leads pass Clerks.
  slow = "steps on anniversary after 24 months for 20 hours"
  expect examples(:overtaking, fair_offer + slow, current_terms + slow).is_empty()
}

test "a freeze or a hiring rule before the offer lets newer hires overtake during it" {
  past = each(
    "freeze steps 2025-07-01 to 2027-06-30",
    "freeze steps 2027-04-10 to 2027-04-10",
    "hire Clerk at step 2 from 2027-01-01",
  )

  passed = traps_of(:overtaking, fair_offer, current_terms + past)
  expect passed.any(trap => {
    trap.example.trap.grade == 0
      and trap.example_clauses.any(id => id.source is :current and id.line_number == 9)
  })
}

test "overtaking is found in the last weeks of an offer that runs for just over a year" {
  rule = "promote Clerk to Lead: same step, reset anniversary"
  offer = fair_offer.replace("2029-06-30", each("2028-07-22", "2028-07-31")) + rule
  passed = examples(:overtaking, offer, current_terms + rule)

  // One trap is the promotion's, and the other comes with the first step after it.
  expect passed.map(found => found.trap.root.line_number) == [6, 9]
}

test "each of today's promotions is compared when the offer merges the grades that they lead to" {
  (to_lead, to_chief) = ("promote Clerk to Lead: same step\n", "promote Clerk to Chief: step 1\n")
  current = current_terms + "grade Chief: 23.50\n" + each(to_lead + to_chief, to_chief + to_lead)
  offer = fair_offer + "move Chief to Lead: step 3\n[up] {to_lead}"
  deal = Bargain(current, offer)
  behind = examples(:behind_current, offer, current)
  expect behind.any(found => deal.clause(found.trap.root).label == "up" and found.due == 2350)
}

test "a raise is cited when it sets one scale below another" {
  cut_first = fair_offer.replace("raise, step", "raise, move, step") + "raise -5% on 2027-07-01"
  for_clerks = fair_offer + "raise 10% on 2027-07-01 for Clerk\npromote Clerk to Lead: same step"
  found = traps_of(each(Kind.pay_cut, Kind.losing_promotion), for_clerks)
    + traps_of(each(Kind.pay_cut, Kind.behind_current), cut_first)
  expect found.size == 3 and found.all(trap => trap.example_clauses.any(id => id.line_number == 9))
}

test "rounding is cited when it turns a raise into a cut" {
  offer = fair_offer.replace("half up to 0.01", "down to 1.00") + "raise 1% on 2027-10-01"
  [cut] = traps_of(:pay_cut, offer) else panic("only Leads lose")
  expect cut.example_clauses.any(id => id.line_number == 4)
}

// What makes one finding a better example than another.
fn weight(found: Finding) -> (Bool, i128) {
  (not found.happens_today, found.spell.shortfall * found.worker().hours)
}

test "an audit has the careers, the clauses and the worst example of all its findings" {
  set_time_limit(120s)
  seed = each(0..16)
  var rng = random.new(seed)
  case = if seed % 2 == 0 { Case(edit rng) } else { invent_renewal(edit rng) }
  deal = Bargain(case.current.file(), case.offer.file())
  promised = read_guarantees(case.promises.file(), deal)
  undoings = Undoings(deal, promised)
  var careers = 0, by_trap = Map<TrapId, List<Finding>>()
  for cohort in sample.cohorts(deal) {
    subjects = subjects_of(cohort, deal)
    careers += subjects.size
    for found in findings_among(deal, promised, subjects) {
      by_trap.get_or_insert(found.trap, []).push(found)
    }
  }

  results = Audit(deal, promised)
  expect (results.careers, results.traps.size) == (careers, by_trap.size)
  for trap in results.traps {
    all = by_trap[trap.example.trap]
    expect trap.careers == Set.of(all.map(found => found.worker())).size
    expect trap.clauses == Set.of(all.flat_map(found => Trap(deal, undoings, found).clauses.keys()))
    expect trap.example_clauses == Trap(deal, undoings, trap.example).clauses
    expect all.has(trap.example) and all.all(found => weight(found) <= weight(trap.example))
  }
}
