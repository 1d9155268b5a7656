import ./fixtures { current_terms, fair_offer, on, roster_header }
import ./workers { Promoted }

// Both of today's promotions for a Clerk become one to Boss. Only the offer has Cooks, or promotes
// Leads.
fn bargain() -> Bargain {
  shared = "grade Chief: 25\ngrade Boss: 26\npromote Clerk to Lead: step 2\n"
  Bargain(
    "{current_terms}{shared}promote Clerk to Chief: step 1\npromote Clerk to Boss: step 1",
    "{fair_offer}{shared}move Chief to Boss: step 1\npromote Clerk to Boss: step 1\n"
      + "grade Cook: 19\npromote Lead to Clerk: step 3",
  )
}

fn members_in(text: Str) -> List<(Text, Worker)> {
  read_roster(text, bargain()).map(member => (member.name, member.outlook.worker))
}

fn refusal_of(text: Str) -> (Int?, Text) {
  _ = read_roster(text, bargain()) catch Problem(e) { return (e.line_number, e.message) }
  (none, "accepted")
}

test "a roster is read as a spreadsheet saves it" {
  text = each(
    "name,grade,step,hired\n\"Okafor, Ada\",Clerk,2,2026-03-15",
    "\u{feff}\"Hired\",NAME,Step,grade\r\n2026-03-15,\"Okafor, Ada\",\"2\",clerk\r\n",
    "\u{feff} \"name\" ,grade, step,hired\n \" Okafor, Ada\" ,\u{a0}Clerk\t, 2 , 2026-03-15 \n",
    ",,,\n\nname,grade,step,hired\n,\n\"Okafor, Ada\",Clerk,2,2026-03-15\n \"\", ,,,,,\n",
    "reset,to,promoted,hours,name,grade,step,hired\n,,, ,\"Okafor, Ada\",Clerk,2,2026-03-15\n",
  )

  ada = Worker { job: bargain().job_of(0), step: 1, hired: on("2026-03-15"), hours: 4000 }
  expect members_in(text) == [("Okafor, Ada", ada)]
}

test "the optional columns give a member's hours, promotion and reset" {
  rows = "Ada,Clerk,1,2020-05-01,20.0,2028-01-01,lead,2027-06-30\nada,Lead,,2027-07-01,,,,"
  ada = Worker {
    job: bargain().job_of(0),
    step: 0,
    hired: on("2020-05-01"),
    hours: 2000,
    promoted: Promoted { day: on("2028-01-01"), grade: 1 },
    reset: on("2027-06-30"),
  }

  namesake = Worker { job: bargain().job_of(1), step: none, hired: on("2027-07-01"), hours: 4000 }
  expect members_in(roster_header + rows) == [("Ada", ada), ("ada", namesake)]
}

test "a header with an unknown, repeated or missing column is refused" {
  known = "expected a column (name, grade, step, hired, hours, promoted, to, reset)"
  (line, message) = each<(Text, Text)>(
    ("name,grade,step,hired,hour", "{known}, but found \"hour\""),
    ("name,grade,step,hired,offered", "{known}, but found \"offered\""),
    ("name,grade,step,hired,", "{known}, but found \"\""),
    ("name,grade,step,hired, Step", "the column step is repeated"),
    ("grade,step,hired", "the column name is missing"),
    ("name,step,hired", "the column grade is missing"),
    ("name,grade,hired", "the column step is missing"),
    ("name,grade,step", "the column hired is missing"),
  )

  expect refusal_of("\n{line}\nAda,Clerk,1,2020-05-01") == (2, message)
}

test "a bad row is refused, with its line" {
  bad_reset = "reset has to be after hired, and before the offer starts"
  bad_number = "hours has to be a number such as 37.5, with at most 2 decimal places"
  bad_hours = "hours has to be above 0, and no more than the full-time 40"
  (row, message) = each<(Text, Text)>(
    ("Ben,Clerk,1,2020-05-01,,,", "expected 8 cells, but found 7"),
    ("Ben,Clerk,1,2020-05-01,,,,,", "expected 8 cells, but found 9"),
    (" ,Clerk,1,2020-05-01,,,,", "name can't be empty"),
    (" Ada ,Lead,2,2021-05-01,,,,", "Ada is already on line 2"),
    ("\"Ben,Clerk,1,2020-05-01,,,,", "a quote isn't closed"),
    ("Ben,,1,2020-05-01,,,,", "grade can't be empty"),
    ("Ben,Clerk,1,,,,,", "hired can't be empty"),
    ("Ben,Clerk,1,5/1/2020,,,,", "hired has to be a date such as 2027-07-01, not \"5/1/2020\""),
    ("Ben,Clerk,1.0,2020-05-01,,,,", "step has to be a whole number, not \"1.0\""),
    ("Ben,Clerk,1,2020-05-01,all,,,", "{bad_number}, not \"all\""),
    ("Ben,Clerk,1,2020-05-01,22.499,,,", "{bad_number}, not \"22.499\""),
    ("Ben,Clerk,1,2020-05-01,,,,yes", "reset has to be a date such as 2027-07-01, not \"yes\""),
    ("Ben,Clerk,1,2020-05-01,,,,2020-05-01", bad_reset),
    ("Ben,Clerk,1,2020-05-01,,,,2027-07-01", bad_reset),
    ("Ben,Clerk,,2027-08-01,,,,2027-06-01", bad_reset),
    ("Ben,Clerk,1,2020-05-01,,2028-01-01,,", "promoted and to go together"),
    ("Ben,Clerk,1,2020-05-01,,,Lead,", "promoted and to go together"),
    ("Ben,Clerk,,2020-05-01,,,,", "someone who's already employed needs a step from 1 to 3"),
    ("Ben,Clerk,1,2027-07-01,,,,", "the agreements set a new hire's step, so leave out step"),
    ("Ben,Clerk,1,2020-05-01,0,,,", bad_hours),
    ("Ben,Clerk,1,2020-05-01,-20,,,", bad_hours),
    ("Ben,Clerk,1,2020-05-01,40.01,,,", bad_hours),
    ("Ben,Cook,,2027-08-01,,,,", "the current terms have no such career"),
    ("Ben,Lead,1,2020-05-01,,2028-01-01,Clerk,", "the current terms have no such career"),
    (
      "Ben,Clerk,1,2020-05-01,,2028-01-01,Boss,",
      "their promotion takes the place of several of today's",
    ),
  )

  // A skipped row, and a line break inside a cell, both count as lines.
  above = "Ada,Clerk,1,2020-05-01,,,,\r\n,,,\n\"Cy\nLee\",Clerk,1,2020-05-01,,,,\n"
  expect refusal_of(roster_header + above + row) == (6, message)
}

test "a roster with no members is refused" {
  expect refusal_of(each("", "\u{feff}", ",,\n")) == (none, "there are no members in it")
  expect refusal_of("{roster_header},,,\n") == (1, "there are no members below this header")
}
