import ./bargain { Bargain, Job }
import ./fixtures { current_terms, fair_offer, on }
import ./workers { Promoted, Worker }

// Why a Clerk on step 1 first falls behind the current terms.
fn blamed(current: Text, offer: Text) -> List<Text> {
  deal = Bargain(current, offer)
  job = Job { current_grade: 0, offer_grade: 0 }
  outlook = Worker { job, step: 0, hired: on("2027-03-15"), hours: 4000 }.outlook(deal)
  today = outlook.current else panic("Clerks exist today")
  spell = spells.spells_below(outlook.offer, :career(today), deal.period())[0]
  ids = responsible(deal.offer.rules, outlook.offer, 4000, :career(today), spell.period)
  ids.map(id => "{id.source.name} {deal.clause(id).label}").sorted()
}

test "a freeze is blamed, and a raise that helped isn't" {
  offer = fair_offer + "[freeze] freeze steps 2028-01-01 to 2028-12-31\n[up] raise 1% on 2027-09-01"
  expect blamed(current_terms, offer)
    == ["current steps", "offer clerk", "offer freeze", "offer steps"]
}

test "a delayed raise is blamed on both of its dates" {
  current = current_terms.replace("2027-06-30", "2027-12-31") + "[due] raise 2% on 2027-08-01"
  offer = fair_offer + "[late] raise 2% on 2027-11-01\n[next] raise 2% on 2028-11-01"
  expect blamed(current, offer) == ["current due", "offer clerk", "offer late"]
}

test "a move on the day of a raise brings in the order" {
  offer = fair_offer.replace("20.00", "19.00").replace("raise, step", "raise, move, step")
    + "[move] move Clerk to Clerk: step 1\nraise 1% on 2027-07-01"
  expect blamed(current_terms, offer).has(each("offer move", "offer order"))
}

test "the order is blamed when a promotion cancels that day's step" {
  offer = fair_offer.replace("step, promotion", "promotion, step")
  deal = Bargain(current_terms, offer + "promote Clerk to Lead: step 1, reset anniversary")
  worker = Worker { job: deal.job_of(0), step: 1, hired: on("2026-03-15"), hours: 4000 }
  promoted = Worker { ..worker, promoted: Promoted { day: on("2028-03-15"), grade: 1 } }
  low = promoted.outlook(deal).offer
  high = worker.outlook(deal).offer
  spell = spells.spells_below(low, :career(high), deal.period())[0]
  rules = deal.offer.rules
  expect responsible(rules, low, 4000, :career(high), spell.period).has(rules.order.clause)
}
