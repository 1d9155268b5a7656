test "labels, comments and blank lines" {
  text = "\u{feff}#title\r\n\r\n[Art.\u{a0}4]\tgrade Clerk #2:  20 # as agreed\r\npay hourly"
  expect split(text, :offer).map(clause => clause.citation())
    == ["offer [Art. 4] grade Clerk #2: 20", "offer [line 4] pay hourly"]
}

test "a damaged line is refused" {
  line = each("[4 pay hourly", "pay \u{1b}[2Jhourly", "# note\rpay hourly")
  expect split("\n{line}", :offer) fails Problem { line_number: 2, .. }
}
