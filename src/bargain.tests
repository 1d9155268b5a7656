import ./fixtures { current_terms, fair_offer }

fn refusal(offer: Text) -> Text {
  _ = Bargain(current_terms, offer) catch problem { return problem.message }
  "accepted"
}

test "terms that can't be compared are refused" {
  expect refusal(fair_offer.replace("hourly", "yearly")) == "pay is hourly in the current terms"
  expect refusal(fair_offer.replace("40,", "35,")).starts_with("the hours have to be the same")
  expect refusal(current_terms).starts_with("the offer has to start later")
}

test "nobody is left without a place" {
  expect refusal(fair_offer.replace("Lead", "Chief")).starts_with("the offer drops Lead")
  expect refusal(fair_offer.replace("20.00 ", "")).starts_with("the offer drops Clerk")
}

test "merged and new grades" {
  merged = Bargain(current_terms, fair_offer + "move Clerk to Lead: step 1")
  expect merged.jobs_in(0) == [Job { current_grade: none, offer_grade: 0 }]
  expect merged.jobs_in(1).filter_map(job => job.current_grade) == [0, 1]
}
