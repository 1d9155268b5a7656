import ./fixtures { on }

const plain = """
  term 2027-07-01 to 2029-06-30
  pay hourly
  hours 37.5, 20
  round half up to 0.01
  order raise, step, promotion
  grade Clerk: 20.00 20.20
  grade Lead: 30.00

  """

fn scales_on(date: Text, extra: Text) -> List<List<Rate>> {
  read_terms(plain + extra, :current).rules.grades.map(grade => copy grade.scale_on(on(date))[..])
}

fn refusal(text: Text) -> Text {
  _ = read_terms(text, :current) catch problem {
    return "{problem.line_number else 0}: {problem.message}"
  }

  "accepted"
}

test "raises on one day apply in the order that they're written" {
  flat = "raise 1.00 on 2027-07-01\n"
  percent = "raise 10% on 2027-07-01\n"
  expect scales_on("2027-07-01", flat + percent) == [[2310, 2332], [3410]]
  expect scales_on("2027-07-01", percent + flat) == [[2300, 2322], [3400]]
}

test "raises apply by date, and each is rounded before the next" {
  raises = "raise 50% on 2028-07-01 for Clerk\nraise 2.5% on 2027-07-01"
  expect scales_on("2027-06-30", raises) == [[2000, 2020], [3000]]
  expect scales_on("2028-06-30", raises) == [[2050, 2071], [3075]]

  // Rounding just once would give 31.06.
  expect scales_on("2028-07-01", raises) == [[3075, 3107], [3075]]
}

test "rounding and order are never guessed" {
  expect refusal(plain.replace("round", "# round")) == `0: there's no "round" clause`
  expect refusal(plain.replace("order", "# order")) == `0: there's no "order" clause`
  expect refusal(plain.replace("step,", "raise,")) == "5: list raise, step and promotion, once each"
  expect refusal("round up to 1\n{plain}") == "5: line 1 already settles this"
}

test "what isn't understood is refused" {
  expect refusal("overtime 150%\n{plain}").starts_with("1: expected a clause (term, pay, ")
  expect refusal("raise 2% on 2027-07-01 if funded\n{plain}")
    == `1: expected the end of the line, but found "if"`
  expect refusal("raise 2% on 2027-07-01 for Cook\n{plain}")
    == `1: expected a grade (Clerk, Lead), but found "Cook"`
  expect refusal("raise 2% on 2072-07-01\n{plain}")
    == "1: the date is outside the term, 2027-07-01 to 2029-06-30"
  expect refusal("raise -20.00 on 2027-07-01\n{plain}")
    == "1: this takes a rate in Clerk below a cent or above a billion"
  expect refusal("grade CLERK: 1\n{plain}") == "7: line 1 already settles this"
  expect refusal(plain.replace("37.5", "10")) == "3: list full-time hours first"
}
