import ./audit { Audit }
import ./fixtures { current_terms, fair_offer }

test "of two overtakings that cost the same, the example is the one who was passed first" {
  deal = Bargain(current_terms, fair_offer + "freeze steps 2028-04-10 to 2028-04-10")
  early = Audit(deal).traps[0]
  day = try early.first_passed
  late = Trap { ..early, first_passed: day + 1, example_clauses: Set() }
  var tally = Tally()
  for trap in each([early, late], [late, early]) { tally.merge(trap) }
  expect tally.sorted() == [Trap { ..early, careers: 2 * early.careers }]
}
