import ./career { Cause }
import ./fixtures { current_terms, fair_offer, on }

fn clerk(step: Step, hired: Text) -> Worker {
  Worker { job: Job { current_grade: 0, offer_grade: 0 }, step, hired: on(hired), hours: 4000 }
}

test "both careers start from today's rate, with its earlier raises" {
  deal = Bargain(current_terms + "raise 0.40 on 2026-07-01", fair_offer)
  outlook = clerk(1, "2026-03-15").outlook(deal)
  current = try outlook.current
  expect outlook.offer.opening_rate == 2140 and current.opening_rate == 2140
  expect outlook.offer.entries.map(entry => entry.rate) == [2100, 2200]
  expect current.entries.map(entry => entry.rate) == [2140, 2240]
}

test "today's workers stay unless a move line places them, even in their own grade" {
  (line, cause) = each<(Text, Cause)>(("", :stayed), ("move Clerk to Clerk: same step", :moved))
  deal = Bargain(current_terms, fair_offer + line)
  worker = clerk(1, "2026-03-15")
  expect worker.under_offer(deal).entries[0].cause == cause
  expect worker.under_current_terms(deal)?.entries[0].cause == :stayed
  expect not deal.changes_grade_of(worker.job)
}

test "years at the top count toward a step that the offer adds" {
  offer =
    fair_offer.replace("22.00", "22.00 23.00").replace("anniversary", "July 1 after 12 months")
  deal = Bargain(current_terms, offer)
  expect clerk(2, "2015-03-15").outlook(deal).offer.rate_on(on("2027-07-01")) == 2300
  expect clerk(2, "2025-03-15").outlook(deal).offer.rate_on(on("2027-07-01")) == 2200
}

test "a promotion is compared with today's, through a renamed grade" {
  offer = fair_offer.replace("Lead", "Chief")
    + "move Lead to Chief: same step\npromote Clerk to Chief: step 1"
  worker = Worker {
    ..clerk(2, "2015-03-15"),
    promoted: Promoted { day: on("2028-01-01"), grade: 1 },
  }

  outlook = worker.outlook(Bargain(current_terms + "promote Clerk to Lead: same step", offer))
  expect outlook.offer.rate_on(on("2028-01-01")) == 2150
  expect outlook.current?.rate_on(on("2028-01-01")) == 2350
  expect worker.outlook(Bargain(current_terms, offer)).current is none
}

// The first day on which the offer gives them a step, if each one takes two years.
fn first_step(worker: Worker, current: Text) -> Day? {
  rule = "anniversary after 24 months"
  offer = fair_offer.replace("anniversary", rule).replace("22.00", "22.00 23.00")
  deal = Bargain(current.replace("anniversary", rule), offer)
  worker.outlook(deal).offer.entries.first_where(entry => entry.cause is :stepped)?.day
}

test "a step that was lost to a freeze doesn't restart the wait" {
  current = current_terms + "freeze steps 2026-07-01 to 2027-06-30"
  expect first_step(clerk(0, "2025-03-01"), current) == on("2028-03-01")
}

test "someone who was hired on the top step has been on it since then" {
  current = current_terms.replace("2025-07-01", "2024-07-01") + "hire Clerk at step 3"
  expect first_step(clerk(2, "2025-03-01"), current) == on("2028-03-01")
}

test "someone whose anniversary was reset is paid as if they were hired that day" {
  current = current_terms + each("", "hire Clerk at step 3 from 2026-01-01")
  rule = each("anniversary", "first of month", "July 1 after 24 months")
  deal = Bargain(current, fair_offer.replace("22.00", "22.00 23.00").replace("anniversary", rule))
  step = each(0, 1, 2)
  worker = Worker { ..clerk(step, "2010-08-20"), reset: on("2026-03-15") }
  as_if = clerk(step, "2026-03-15").outlook(deal)
  expect worker.outlook(deal) == Outlook { ..as_if, worker }
  expect worker.joined_grade_by(deal, on("2027-07-01")).day == on("2026-03-15")
  expect worker.describe(deal)
    == "Clerk step {step + 1}, hired 2010-08-20, anniversary reset on 2026-03-15, 40 hours a week"
}
