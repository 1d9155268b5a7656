fn words_of(wording: Text) -> Words {
  Words(Clause { id: ClauseId { source: :offer, line_number: 1 }, label: "", wording })
}

test "amounts and percentages are exact" {
  var words = words_of("21.5 2.125% -0.40")
  expect words.amount() == 2150
  expect words.increase() == :percent(21_250)
  expect words.gain() fails Problem { .. }
  expect words.increase() == :flat(-40)
}

test "anything but whole cents is refused" {
  var words = words_of(each("21.505", "52,000", "$20", "0", "-1", "1000000000.01", ""))
  expect words.amount() fails Problem { .. }
}

test "the longest name wins, whatever its case" {
  var words = words_of("clerk ii Clerk")
  expect words.known_name(["Clerk", "Clerk II", "Typist"]) == 1
  expect words.known_name(["Clerk", "Clerk II", "Typist"]) == 0
}

test "a mistake says what was expected" {
  var words = words_of("2027-07-01 to 2027-02-30")
  expect words.period() fails Problem {
    message: `expected a date such as 2027-07-01, but found "2027-02-30"`,
    ..,
  }
}
