import random
import ./fixtures { on }
import ./invented { Case }

const plain = """
  term 2027-07-01 to 2029-06-30
  pay hourly
  hours 37.5, 20
  round half up to 0.01
  order raise, step, promotion
  grade Clerk: 20.00 20.20
  grade Lead: 30.00
  steps on anniversary

  """

fn scales_on(date: Text, extra: Text) -> List<List<Rate>> {
  read_terms(plain + extra, :current).rules.grades.map(grade => copy grade.scale_on(on(date))[..])
}

fn refusal(text: Text) -> Text {
  _ = read_terms(text, :current) catch problem {
    return "{problem.line_number else 0}: {problem.message}"
  }

  "accepted"
}

test "raises on one day apply in the order that they're written" {
  flat = "raise 1.00 on 2027-07-01\n"
  percent = "raise 10% on 2027-07-01\n"
  expect scales_on("2027-07-01", flat + percent) == [[2310, 2332], [3410]]
  expect scales_on("2027-07-01", percent + flat) == [[2300, 2322], [3400]]
}

test "raises apply by date, and each is rounded before the next" {
  raises = "raise 50% on 2028-07-01 for Clerk\nraise 2.5% on 2027-07-01"
  expect scales_on("2027-06-30", raises) == [[2000, 2020], [3000]]
  expect scales_on("2028-06-30", raises) == [[2050, 2071], [3075]]

  // Rounding just once would give 31.06.
  expect scales_on("2028-07-01", raises) == [[3075, 3107], [3075]]
}

test "a clause is for the grades that it names, once each, or else for every grade" {
  raises = """
    grade Clerk II: 25.00
    raise 1% on 2027-07-01 for clerk ii, Clerk, Clerk
    raise 1% on 2027-07-01
    """
  expect read_terms(plain + raises, :current).rules.raises.map(raise => raise.value.scope)
    == [:only([2, 0]), :every_grade]
  expect refusal("raise -100% on 2027-07-01 for Lead, Clerk\n{plain}").contains("a rate in Lead")
}

test "rounding and order are never guessed" {
  expect refusal(plain.replace("round", "# round")) == `0: there's no "round" clause`
  expect refusal(plain.replace("order", "# order")) == `0: there's no "order" clause`
  expect refusal(plain.replace("step,", "raise,")) == "5: list raise, step and promotion, once each"
  expect refusal("round up to 1\n{plain}") == "5: line 1 already settles this"
}

test "what isn't understood is refused" {
  expect refusal("overtime 150%\n{plain}").starts_with("1: expected a clause (term, pay, ")
  expect refusal("raise 2% on 2027-07-01 if funded\n{plain}")
    == `1: expected the end of the line, but found "if"`
  expect refusal("raise 2% on 2027-07-01 for Cook\n{plain}")
    == `1: expected a grade (Clerk, Lead), but found "Cook"`
  expect refusal("raise 2% on 2072-07-01\n{plain}")
    == "1: the date is outside the term, 2027-07-01 to 2029-06-30"
  expect refusal("raise -20.00 on 2027-07-01\n{plain}")
    == "1: this takes a rate in Clerk below a cent or above a billion"
  expect refusal("grade CLERK: 1\n{plain}") == "7: line 1 already settles this"
  expect refusal(plain.replace("37.5", "10")) == "3: list full-time hours first"
}

test "part-time workers can have their own step rule" {
  rules = read_terms(plain + "steps on first of month after 24 months for 20 hours", :current).rules
  expect rules.schedule_for(3750).value == Schedule { timing: :anniversary }
  expect rules.schedule_for(2000).value == Schedule { timing: :month_start, wait_months: 24 }
}

test "hours that aren't listed take the step rule of the nearest that are, or the higher of two" {
  listed = each("37.5, 30, 15", "37.5, 15, 30")
  text = plain.replace("37.5, 20", listed)
    + "steps on anniversary after 30 months for 30 hours\n"
    + "steps on anniversary after 15 months for 15 hours"
  (hours, wait_months, line_number) = each<(Hours, Int, Int)>(
    (1, 15, 10),
    (1500, 15, 10),
    (2249, 15, 10),
    (2250, 30, 9),
    (3374, 30, 9),
    (3375, 0, 8),
    (3750, 0, 8),
  )

  rule = read_terms(text, :current).rules.schedule_for(hours)
  expect (rule.value.wait_months, rule.clause.line_number) == (wait_months, line_number)
}

test "the latest hiring rule applies" {
  text = plain + "hire Clerk at step 1 from 2028-01-01\nhire Clerk at step 2"
  rules = read_terms(text, :offer).rules
  expect rules.starting_step(0, on("2027-12-31")).value == 1
  expect rules.starting_step(0, on("2028-01-01")).value == 0
  expect rules.starting_step(1, on("2027-12-31")).value == 0
}

test "a move starts from one of the current grades" {
  current = read_terms(plain + "grade Typist: 19 20 21", :current).rules.grades
  move = "move Typist to Clerk: steps 1 1 2, protect pay, reset anniversary"
  expect read_terms(plain + move, :offer, current).rules.moves[0].value == Transfer {
    old_grade: 2,
    new_grade: 0,
    placement: :by_table([0, 0, 1]),
    resets_anniversary: true,
    protects_pay: true,
  }
}

test "career rules that make no sense are refused" {
  expect refusal("steps on July 1\n{plain}") == "9: line 1 already settles this"
  expect refusal("steps on June 31\n{plain}") == `1: expected a day of that month, but found "31"`
  expect refusal("steps on July 1 for 9 hours\n{plain}") == `1: those aren't in the "hours" clause`
  expect refusal(plain.replace("steps", "#"))
    == `0: there's no "steps" clause that covers all hours`
  expect refusal("move Clerk to Lead: step 1\n{plain}") == "1: only the offer can move workers"
  expect refusal("promote Lead to Lead: step 1\n{plain}")
    == "1: a promotion has to be to another grade"
  expect refusal("hire Lead at step 2\n{plain}") == `1: expected a step from 1 to 1, but found "2"`
}

test "a clause with a word that isn't known is refused, and says what would do" {
  (old_words, new_words, message) = each(
    ("hourly", "weekly", `2: expected hourly, monthly or yearly, but found "weekly"`),
    ("half up", "nearest", `4: expected half up, half even, down or up, but found "nearest"`),
    ("step,", "bonus,", `5: expected raise, step, promotion or move, but found "bonus"`),
    ("Clerk:", "Clerk", "6: expected a name, and a colon after it"),
    (
      "anniversary",
      "merit",
      `8: expected "anniversary", "first of month" or a date such as "July 1", but found "merit"`,
    ),
    (
      "anniversary",
      "anniversary\npromote Clerk to Lead: step 1, on trial",
      `9: expected "reset anniversary" or "protect pay", but found "on"`,
    ),
    ("2029-06-30", "2027-06-30", "1: the second date is before the first"),
    ("grade", "# grade", `0: there's no "grade" clause`),
    ("order", "order move,", "5: only the offer can move workers"),
  )

  expect refusal(plain.replace(old_words, new_words)) == message
}

test "a move can't come after a step or a promotion" {
  order = each("raise, step, move, promotion", "promotion, move, raise, step")
  expect read_terms(plain.replace("raise, step, promotion", order), :offer) fails Problem {
    line_number: 5,
    message: "move has to come before step and promotion",
    ..,
  }
}

test "a stray word anywhere in any clause is refused, on its own line" {
  var rng = random.new(each(0..20))
  case = Case(edit rng)
  grades = read_terms(case.current.file(), :current).rules.grades
  lines = "{case.offer.file()}\nbonus 500 prorated on 2028-03-01 for Lead".lines()
  for index, line in lines {
    words = line.words().list()
    for at in 0..=words.size {
      // A grade's name can have any words.
      if words[0] == "grade" and at == 1 { continue }
      damaged = "{words[..at].join(" ")} perhaps {words[at..].join(" ")}"
      text = "{lines[..index].join("\n")}\n{damaged}\n{lines[index + 1..].join("\n")}"
      refused_line = refused_line_of(text.trim_start(), grades)
      expect refused_line == index + 1
    }
  }
}

fn refused_line_of(offer: Str, current_grades: [Grade]) -> Int? {
  _ = read_terms(offer, :offer, current_grades) catch problem { return problem.line_number }
  none
}
