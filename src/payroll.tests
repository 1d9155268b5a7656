import ./bargain { Bargain, Job }
import ./fixtures { current_terms, fair_offer, on }
import ./workers { Worker }

// The base pay and the bonuses of a new Clerk's first two months.
fn first_months(deal: Bargain, hired: Text, hours: Hours) -> List<(Int, Int)> {
  worker = Worker {
    job: Job { current_grade: 0, offer_grade: 0 },
    step: none,
    hired: on(hired),
    hours,
  }

  history = worker.outlook(deal).offer
  worker.employed(deal)
    .months()[..2]
    .map(
      month => (
        base_pay(deal.offer, history, hours, month),
        bonuses(deal.offer, history, hours, month).sum(bonus => bonus.cents),
      )
    )
}

test "a month is paid by the day" {
  deal = Bargain(current_terms, fair_offer + "raise 3.00 on 2027-09-21")

  // 20.00 x 2080 / 12 x 10 / 31, and then an average rate of 21.00.
  expect first_months(deal, "2027-08-22", 4000) == [(111_828, 0), (364_000, 0)]
}

test "a month's pay is rounded in the agreement's direction" {
  down = Bargain(current_terms, fair_offer.replace("half up", "down"))
  expect first_months(down, "2027-07-01", 4000)[0] == (346_666, 0)
  expect first_months(Bargain(current_terms, fair_offer), "2027-07-01", 4000)[0] == (346_667, 0)
}

test "a salary is shared out by hours" {
  (basis, cents) = each(("monthly", 1000), ("yearly", 83))
  deal = Bargain(current_terms.replace("hourly", basis), fair_offer.replace("hourly", basis))
  expect first_months(deal, "2027-07-01", 2000)[0] == (cents, 0)
}

test "a bonus is paid once, beside base pay" {
  (bonus, cents) = each(
    ("500 on 2027-07-15", 50_000),
    ("500 prorated on 2027-07-15", 25_000),
    ("2% on 2027-07-15", 41_600),
    ("500 on 2027-07-15 for Lead", 0),
    ("500 on 2027-07-01", 0),
  )

  deal = Bargain(current_terms, fair_offer + "bonus {bonus}")
  expect first_months(deal, "2027-07-02", 2000) == [(167_742, cents), (173_333, 0)]
}
