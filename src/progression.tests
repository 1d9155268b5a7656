import ./fixtures { between, fair_offer, on }
import ./terms_reader { read_terms }

fn rules_of(text: Text) -> BaseRules {
  read_terms(text, :offer, read_terms(fair_offer, :current).rules.grades).rules
}

fn outline(history: Career) -> List<Text> {
  history.entries.map(entry => "{calendar.to_date(entry.day)} {entry.cause.name} {entry.rate}")
}

// Follows a Clerk on 20.00 who was hired on 2027-03-15.
fn clerk(text: Text, move: Text = "same step", promoted: Text? = none) -> List<Text> {
  rules = rules_of("{text}\nmove Clerk to Clerk: {move}")
  clock = steps.clock_started_on(on("2027-03-15"))
  outline(follow(rules, Plan {
    period: between("2027-07-01", "2029-06-30"),
    arrival: :incumbent(Incumbent { step: 0, rate: 2000, clock, carryover: :move(rules.moves[0]) }),
    hours: 4000,
    promotion: promoted.map(date => Promotion { day: on(date), rule: rules.promotions[0] }),
  }))
}

test "a frozen step is lost, and not made up later" {
  expect clerk(fair_offer + "freeze steps 2027-07-01 to 2028-03-15\nraise 10% on 2029-06-30") == [
    "2027-07-01 moved 2000",
    "2028-03-15 held_back 2000",
    "2029-03-15 stepped 2100",
    "2029-06-30 raised 2310",
  ]
}

test "the order decides whether a step on the day of a promotion is kept" {
  text = fair_offer + "promote Clerk to Lead: same step, reset anniversary"
  expect clerk(text, promoted: "2028-03-15")[1..]
    == ["2028-03-15 stepped 2100", "2028-03-15 promoted 2250", "2029-03-15 stepped 2350"]
  expect clerk(text.replace("step, promotion", "promotion, step"), promoted: "2028-03-15")[1..]
    == ["2028-03-15 promoted 2150", "2029-03-15 stepped 2250"]
}

test "every order of a day's events is followed" {
  events = ["raise", "step", "promotion"]
  order = [each(0..3), each(0..3), each(0..3)].map(index => events[index])
  if not events.all(event => order.has(event)) { return }
  text = fair_offer.replace("raise, step, promotion", order.join(", "))
    + "promote Clerk to Lead: same step\nraise 1.00 on 2028-03-15"
  happened = clerk(text, promoted: "2028-03-15")
  for index, line in happened[1..4] {
    expect line.starts_with("2028-03-15 {order[index].first_bytes(4)}")
  }

  expect happened[3].ends_with(" 2350")
}

test "a promotion lands on a scale that has had its own raises" {
  text = fair_offer.replace("raise, step, promotion", "promotion, raise, step")
    + "promote Clerk to Lead: step 1\nraise 1.00 on 2027-08-01 for Lead"
  expect clerk(text, promoted: "2027-09-01")[1] == "2027-09-01 promoted 2250"
}

test "a move that comes after the first raise can swallow it" {
  text = fair_offer.replace("Clerk: 20.00", "Clerk: 19.00 20.00") + "raise 1.00 on 2027-07-01"
  expect clerk(text, "equal or higher rate")[..2]
    == ["2027-07-01 moved 2000", "2027-07-01 raised 2100"]
  expect clerk(text.replace("raise, step", "raise, move, step"), "equal or higher rate")[..2]
    == ["2027-07-01 moved 2000", "2028-03-15 stepped 2100"]
}

test "protected pay stands still until the scale passes it" {
  text = fair_offer.replace("Clerk: 20.00", "Clerk: 18.00") + "raise 1.00 on 2028-01-01"
  expect clerk(text, "same step, protect pay")[..3]
    == ["2027-07-01 moved 2000", "2028-01-01 raised 2000", "2028-03-15 stepped 2200"]
}

test "a new hire gets that day's raise once, and stops at the top" {
  rules = rules_of(fair_offer + "raise 1.00 on 2027-07-01\nhire Clerk at step 2")
  period = between("2027-07-01", "2031-06-30")
  expect outline(follow(rules, Plan {
    period,
    arrival: :new_hire(0),
    hours: 4000,
    promotion: none,
  })) == ["2027-07-01 hired 2200", "2028-07-01 stepped 2300"]
}
