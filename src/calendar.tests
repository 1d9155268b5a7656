import ./fixtures { between, on }

test "a period's first and last months may be partial" {
  expect between("2028-01-15", "2028-03-10").months().map(month => "{month}")
    == ["2028-01-15 to 2028-01-31", "2028-02-01 to 2028-02-29", "2028-03-01 to 2028-03-10"]
}

test "a leap day's anniversary is February 28 in other years" {
  leap_day = anniversary_of(on("2024-02-29"))
  expect leap_day.next_after(on("2024-02-29")) == on("2025-02-28")
  expect leap_day.next_after(on("2027-02-28")) == on("2028-02-29")
  expect leap_day.next_after(on("9999-03-01")) is none
}

test "a yearly date moves by months, in either direction" {
  last_of_august = YearlyDate { month: 8, day: 31 }
  expect last_of_august.plus_months(each(6, -6, 18)) == YearlyDate { month: 2, day: 29 }
  expect last_of_august.plus_months(-8) == YearlyDate { month: 12, day: 31 }
}
