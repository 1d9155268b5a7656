import ./audit { Audit }
import ./fixtures { current_terms, fair_offer }

fn is_kept(promise: Text, extra_clauses: Text, offer: Text = fair_offer) -> Bool {
  deal = Bargain(current_terms, offer + extra_clauses)
  all = read_guarantees(promise, deal)
  not Audit(deal, all).traps.any(trap => all[0].is_broken_by(trap.example.trap))
}

test "a promised raise has to be there in full, on time, and stay" {
  promise = "raise of at least 3% by 2028-01-01"
  expect is_kept(promise, "raise 3% on 2028-01-01")
  expect not is_kept(promise, "raise 3% on 2028-01-02")
  expect not is_kept(promise, "raise 2.9% on 2028-01-01")
  expect not is_kept(promise, "raise 3% on 2028-01-01\nraise -1% on 2029-06-30")
}

test "a bonus doesn't keep a promise about base pay" {
  promise = each("raise of at least 3% by 2028-01-01", "minimum rate 20.50 from 2028-01-01")
  expect not is_kept(promise, "raise 2% on 2028-01-01\nbonus {each("50%", "99999")} on 2028-01-01")
}

test "rounding may take less than a cent from a promise, but no more" {
  promise = "raise of at least 3% by 2028-01-01"
  rounded_down = fair_offer.replace("half up", "down")
  expect is_kept(promise, "raise 3% on 2028-01-01", rounded_down)
  expect not is_kept(promise, "raise 3% on 2028-01-01", rounded_down.replace("0.01", "0.05"))
}

test "a guarantee can cover just some grades" {
  expect is_kept("minimum rate 21.50 for Lead", "")
  expect not is_kept("minimum rate 20.01", "")
  expect is_kept("no pay cuts for Lead", "raise -1% on 2028-01-01 for Clerk")
  expect not is_kept("no pay cuts", "raise -1% on 2028-01-01 for Clerk")
}

test "a promotion has to gain what was promised from every step" {
  // The smallest gain is from 22.00 to 23.50.
  expect is_kept("promotion gains at least 1.50", "promote Clerk to Lead: same step")
  expect not is_kept("promotion gains at least 7%", "promote Clerk to Lead: same step")
}

test "each kind of trap can be promised away" {
  promise =
    each("no pay cuts", "no losing promotions", "no overtaking", "no less than current terms")
  expect is_kept(promise, "")
  expect not is_kept(
    promise,
    "promote Clerk to Lead: step 1\nfreeze steps 2028-01-01 to 2028-01-01",
  )
}

test "a guarantee that can't be checked is refused" {
  promise = each("", "fair pay", "no pay cuts ever", "raise of at least 3% by 2031-01-01")
  expect is_kept(promise, "") fails Problem { source: :guarantee, .. }
}
