// Runs `roster` on a simulated machine. member_command.tests has the tests of `--member`.
import server/scenarios { CommandResult, run_command }
import ./commands {
  library_offer, library_terms, refused, today_sentence, with_cut_for_aides, with_high_hiring_step,
  with_lower_pay_for_leads, with_pages_made_clerks, with_roster, with_slow_part_time_steps,
}
import ./fixtures { agreement, offer_until, roster_header, today_with }

// Pay

test "a roster's years are twelve of follow's months, from the offer's first" with scenarios {
  lines = "grade Clerk: 3000.00 3300.00\nsteps on anniversary"
  current = agreement("2024-09-16 to 2027-09-15", lines, hours: "40", pay: "monthly")
  offer = agreement("2027-09-16 to 2028-09-15", lines, hours: "40", pay: "monthly")
    + "\nraise 2% on 2027-09-16"
  with_roster(current, offer, "name,grade,step,hired\nAda,Clerk,1,2027-03-01\n", () => {
    expect run_command("roster now offer roster.csv") == CommandResult {
      exit_code: 0,
      stdout: """
        Followed 1 member from 2027-09-16 to 2028-09-15.

        Year                Offer base pay  Current base pay  Difference  Bonuses
        2027-09 to 2028-08       37,026.00         36,300.00     +726.00     0.00
        2028-09 to 2028-09        1,683.00          1,650.00      +33.00     0.00
        Total                    38,709.00         37,950.00     +759.00     0.00

        Member  Offer base pay  Current base pay  Difference  Bonuses
        Ada          38,709.00         37,950.00     +759.00     0.00

        Found no traps.

        """,
    }
  })
}

test "a roster takes each member's real hours" with scenarios {
  members = """
    name,grade,step,hired,hours
    Ada,Clerk,1,2026-10-01,29.99
    Ben,Clerk,3,2015-03-01,30
    Cy,Aide,1,2026-09-01,8
    Dee,Aide,3,2019-09-01,40
    """
  with_slow_part_time_steps(members, () => {
    scenarios.write_file("promises", "no less than current terms\n")
    expect run_command("roster now offer roster.csv promises") == CommandResult {
      exit_code: 1,
      stdout: """
        Followed 4 members from 2027-07-01 to 2028-06-30.

        Year                Offer base pay  Current base pay  Difference    Bonuses
        2027-07 to 2028-06      115,007.76        116,143.54   -1,135.78  +2,699.75
        Total                   115,007.76        116,143.54   -1,135.78  +2,699.75

        Member  Offer base pay  Current base pay  Difference    Bonuses
        Ada          33,076.56         34,503.54   -1,426.98    +749.75
        Cy            6,302.40          6,760.00     -457.60    +200.00
        Ben          37,814.40         37,440.00     +374.40    +750.00
        Dee          37,814.40         37,440.00     +374.40  +1,000.00

        Found 2 traps:
          Member  Trap                     From         Rate  Against
          Ada     Less than current terms  2027-10-01  21.00    22.50
          Cy      Less than current terms  2027-09-01  15.00    16.50

        Guarantees, for these members:
          [line 1] no less than current terms  broken for 2

        """,
    }
  })
}

test "past steps go by the group, and salaries and bonuses by the member's own hours"
    with scenarios {
  lines = """
    grade Aide: 31200.00 34320.00 37440.00
    grade Clerk: 43680.00 46800.00 49920.00
    steps on anniversary
    steps on anniversary after 24 months for 15 hours
    """
  current = today_with(lines, hours: "37.5, 30, 15", pay: "yearly")
  offer = offer_until("2029-06-30", lines, hours: "37.5, 30, 15", pay: "yearly")
    + "\nraise 3% on 2027-07-01\nbonus 2% on 2027-07-15\nbonus 500.00 on 2028-07-15"
  members = """
    name,grade,step,hired,hours
    Ada,Clerk,2,2024-10-01,22.49
    Ben,Aide,2,2025-10-01,22.5
    Cy,Aide,,2028-01-10,36
    """
  with_roster(current, offer, members, () => {
    expect run_command("roster now offer roster.csv") == CommandResult {
      exit_code: 0,
      stdout: """
        Followed 3 members from 2027-07-01 to 2029-06-30.

        Year                Offer base pay  Current base pay  Difference    Bonuses
        2027-07 to 2028-06       66,244.34         64,314.87   +1,929.47  +1,002.39
        2028-07 to 2029-06       85,811.43         83,312.03   +2,499.40  +1,500.00
        Total                   152,055.77        147,626.90   +4,428.87  +2,502.39

        Member  Offer base pay  Current base pay  Difference    Bonuses
        Ben          45,793.80         44,460.00   +1,333.80    +924.20
        Cy           46,997.36         45,628.49   +1,368.87    +500.00
        Ada          59,264.61         57,538.41   +1,726.20  +1,078.19

        Found no traps.

        """,
    }
  })
}

// Traps and guarantees

test "a member's promotion is held to staying put, today's terms and the guarantees"
    with scenarios {
  current = library_terms + "promote Clerk to Lead: at least 10% more"
  offer = library_offer + "promote Clerk to Lead: equal or higher rate, reset anniversary"
  members = """
    name,grade,step,hired,promoted,to
    Ada,Clerk,2,2026-01-01,2027-10-01,Lead
    Ben,Clerk,2,2026-01-01,,
    """
  with_roster(current, offer, members, () => {
    scenarios.write_file(
      "promises",
      """
        no losing promotions for Clerk
        promotion gains at least 4% for Clerk
        promotion gains at least 4% for Aide
        """,
    )
    expect run_command("roster now offer roster.csv promises") == CommandResult {
      exit_code: 1,
      stdout: """
        Followed 2 members from 2027-07-01 to 2028-06-30.

        Year                Offer base pay  Current base pay  Difference  Bonuses
        2027-07 to 2028-06       95,160.00        101,400.00   -6,240.00     0.00
        Total                    95,160.00        101,400.00   -6,240.00     0.00

        Member  Offer base pay  Current base pay  Difference  Bonuses
        Ada          46,800.00         53,040.00   -6,240.00     0.00
        Ben          48,360.00         48,360.00        0.00     0.00

        Found 3 traps:
          Member  Trap                        From         Rate  Against
          Ada     Promotion loses money       2028-01-01  22.50    24.00
          Ada     Less than current terms     2027-10-01  22.50    25.50
          Ada     Promotion gains too little  2027-10-01  22.50    23.40

        Guarantees, for these members:
          [line 1] no losing promotions for Clerk         broken for 1
          [line 2] promotion gains at least 4% for Clerk  broken for 1
          [line 3] promotion gains at least 4% for Aide   broken for nobody

        """,
    }
  })
}

test "a guarantee counts each member it's broken for, whichever trap is shown" with scenarios {
  with_cut_for_aides(() => {
    expect run_command("roster now offer roster.csv promises") == CommandResult {
      exit_code: 1,
      stdout: """
        Followed 3 members from 2027-07-01 to 2029-06-30.

        Year                Offer base pay  Current base pay  Difference    Bonuses
        2027-07 to 2028-06       99,060.00        101,400.00   -2,340.00  +5,000.00
        2028-07 to 2029-06      106,267.20        104,520.00   +1,747.20       0.00
        Total                   205,327.20        205,920.00     -592.80  +5,000.00

        Member       Offer base pay  Current base pay  Difference    Bonuses
        Ben               73,195.20         74,880.00   -1,684.80  +2,000.00
        Cy                36,597.60         37,440.00     -842.40  +1,000.00
        Okafor, Ada       95,534.40         93,600.00   +1,934.40  +2,000.00

        Found 6 traps:
          Member  Trap                     From         Rate  Against
          Ben     Pay cut                  2027-07-01  17.25    18.00
          Ben     Less than current terms  2027-07-01  17.25    18.00
          Ben     Less than guaranteed     2028-01-01  17.25    18.36
          Cy      Pay cut                  2027-07-01  17.25    18.00
          Cy      Less than current terms  2027-07-01  17.25    18.00
          Cy      Less than guaranteed     2028-01-01  17.25    18.36

        Guarantees, for these members:
          [line 1] no pay cuts                         broken for 2
          [line 2] no pay cuts for Clerk               broken for nobody
          [line 3] minimum rate 17.50 from 2028-01-01  broken for 2
          [line 4] raise of at least 2% by 2028-01-01  broken for 2

        """,
    }
  })
}

test "a cut isn't excused by one that today's terms give on another day" with scenarios {
  rest = "grade Lead: 21.50 23.00 24.00\nsteps on anniversary\npromote Clerk to Lead:"
  current = today_with("grade Clerk: 20.00 21.00 22.00\n{rest} step 1")
  offer = offer_until("2028-06-30", "grade Clerk: 20.00 21.00 21.00\n{rest} next higher rate")
  rows = "Ada,Clerk,3,2015-03-01,40,,,\nBen,Clerk,3,2015-03-01,40,2028-03-01,Lead,"
  with_roster(current, offer, roster_header + rows, () => {
    expect run_command("roster now offer roster.csv") == CommandResult {
      exit_code: 1,
      stdout: """
        Followed 2 members from 2027-07-01 to 2028-06-30.

        Year                Offer base pay  Current base pay  Difference  Bonuses
        2027-07 to 2028-06       87,706.68         91,173.28   -3,466.60     0.00
        Total                    87,706.68         91,173.28   -3,466.60     0.00

        Member  Offer base pay  Current base pay  Difference  Bonuses
        Ada          43,680.00         45,759.96   -2,079.96     0.00
        Ben          44,026.68         45,413.32   -1,386.64     0.00

        Found 4 traps:
          Member  Trap                     From         Rate  Against
          Ada     Pay cut                  2027-07-01  21.00    22.00
          Ada     Less than current terms  2027-07-01  21.00    22.00
          Ben     Pay cut                  2027-07-01  21.00    22.00
          Ben     Less than current terms  2027-07-01  21.00    22.00

        """,
    }

    handed = run_command("roster now offer roster.csv --member Ben").stdout
    expect handed.contains("Trap 1: Pay cut") and not handed.contains(today_sentence)
  })
}

test "a trap is only excused by one that's at least half as large today" with scenarios {
  rows = """
    Ada,Clerk,1,2027-03-01,40,2027-10-01,Lead,
    Ben,Clerk,2,2026-03-01,40,2027-10-01,Lead,
    Cy,Clerk,3,2025-03-01,40,2027-10-01,Lead,
    """
  with_lower_pay_for_leads("22.01 22.99 23.00", rows, () => {
    expect run_command("roster now offer roster.csv") == CommandResult {
      exit_code: 1,
      stdout: """
        Followed 3 members from 2027-07-01 to 2028-06-30.

        Year                Offer base pay  Current base pay  Difference  Bonuses
        2027-07 to 2028-06      133,640.01        138,319.92   -4,679.91     0.00
        Total                   133,640.01        138,319.92   -4,679.91     0.00

        Member  Offer base pay  Current base pay  Difference  Bonuses
        Ada          44,205.21         45,765.18   -1,559.97     0.00
        Ben          44,714.79         46,274.76   -1,559.97     0.00
        Cy           44,720.01         46,279.98   -1,559.97     0.00

        Found 9 traps:
          Member  Trap                     From         Rate  Against
          Ada     Pay cut                  2027-10-01  21.00    22.01
          Ada     Promotion loses money    2027-10-01  21.00    22.01
          Ada     Less than current terms  2027-10-01  21.00    22.00
          Ben     Pay cut                  2027-10-01  21.00    22.99
          Ben     Promotion loses money    2027-10-01  21.00    22.99
          Ben     Less than current terms  2027-10-01  21.00    22.00
          Cy      Pay cut                  2027-10-01  21.00    23.00  also under current terms
          Cy      Promotion loses money    2027-10-01  21.00    23.00  also under current terms
          Cy      Less than current terms  2027-10-01  21.00    22.00

        """,
    }

    expect ["Ada", "Ben", "Cy"].map(name => {
      run_command("roster now offer roster.csv --member {name}").stdout.count(today_sentence)
    }) == [0, 0, 2]
  })
}

// Overtaking

test "a member is overtaken before their promotion, by the first of two new hires" with scenarios {
  with_high_hiring_step(() => {
    expect run_command("roster now offer roster.csv promises") == CommandResult {
      exit_code: 1,
      stdout: """
        Followed 4 members from 2027-07-01 to 2028-06-30.

        Year                Offer base pay  Current base pay  Difference  Bonuses
        2027-07 to 2028-06      144,300.00        134,940.00   +9,360.00     0.00
        Total                   144,300.00        134,940.00   +9,360.00     0.00

        Member  Offer base pay  Current base pay  Difference  Bonuses
        Ada          46,800.00         46,800.00        0.00     0.00
        Ben          22,620.00         22,620.00        0.00     0.00
        Eve          37,440.00         32,760.00   +4,680.00     0.00
        Dee          37,440.00         32,760.00   +4,680.00     0.00

        Found 1 trap:
          Member  Trap                  From         Rate  Against
          Ada     Newer hire overtakes  2027-10-01  21.00    24.00  by Eve

        Guarantees, for these members:
          [line 1] no overtaking for Clerk  broken for 1
          [line 2] no overtaking for Lead   broken for nobody

        """,
    }
  })
}

test "a member's pay goes by their reset, and their seniority by their hire" with scenarios {
  members = """
    name,grade,step,hired,reset
    Ada,Lead,1,2010-08-01,2026-04-01
    Ben,Lead,1,2015-02-01,2026-10-01
    Cy,Lead,3,2027-03-01,
    Dee,Lead,1,2005-06-01,2026-09-01
    """
  with_roster(library_terms, library_offer + "raise 0.75 on 2027-07-01", members, () => {
    expect run_command("roster now offer roster.csv") == CommandResult {
      exit_code: 1,
      stdout: """
        Followed 4 members from 2027-07-01 to 2028-06-30.

        Year                Offer base pay  Current base pay  Difference  Bonuses
        2027-07 to 2028-06      214,240.00        208,000.00   +6,240.00     0.00
        Total                   214,240.00        208,000.00   +6,240.00     0.00

        Member  Offer base pay  Current base pay  Difference  Bonuses
        Ada          49,920.00         48,360.00   +1,560.00     0.00
        Ben          53,040.00         51,480.00   +1,560.00     0.00
        Cy           57,720.00         56,160.00   +1,560.00     0.00
        Dee          53,560.00         52,000.00   +1,560.00     0.00

        Found 1 trap:
          Member  Trap                  From         Rate  Against
          Ada     Newer hire overtakes  2027-10-01  23.25    26.25  by Ben, also under current terms

        """,
    }
  })
}

fn with_part_time_hire(senior_hours: Str, junior_hours: Str, scene: fn()) {
  members = """
    name,grade,step,hired,hours
    Ada,Clerk,1,2027-03-01,{senior_hours}
    Ben,Clerk,,2028-02-01,{junior_hours}
    """
  with_roster(library_terms, library_offer + "hire Clerk at step 3 from 2028-01-01", members, scene)
}

test "a part-timer is overtaken by a newer hire on the same hours" with scenarios {
  with_part_time_hire("25", "25", () => {
    expect run_command("roster now offer roster.csv") == CommandResult {
      exit_code: 1,
      stdout: """
        Followed 2 members from 2027-07-01 to 2028-06-30.

        Year                Offer base pay  Current base pay  Difference  Bonuses
        2027-07 to 2028-06       40,950.00         39,325.00   +1,625.00     0.00
        Total                    40,950.00         39,325.00   +1,625.00     0.00

        Member  Offer base pay  Current base pay  Difference  Bonuses
        Ada          27,950.00         27,950.00        0.00     0.00
        Ben          13,000.00         11,375.00   +1,625.00     0.00

        Found 1 trap:
          Member  Trap                  From         Rate  Against
          Ada     Newer hire overtakes  2028-02-01  21.00    24.00  by Ben

        """,
    }
  })
}

test "nobody is overtaken by a newer hire who only shares their group" with scenarios {
  (senior, junior) = each(("25", "20"), ("20", "25"), ("25", "24.99"), ("30", "40"), ("40", "30"))
  with_part_time_hire(senior, junior, () => {
    result = run_command("roster now offer roster.csv{each("", " --member Ada")}")
    expect result.exit_code == 0 and result.stdout.ends_with("Found no traps.\n")
  })
}

test "a newer hire who's moved into a grade overtakes from equal pay" with scenarios {
  rows = "Ada,Clerk,1,2015-03-01,40,,,2027-02-01\nBen,Page,2,2025-09-01,40,,,"
  with_pages_made_clerks("nearest rate", rows, () => {
    expect run_command("roster now offer roster.csv promises") == CommandResult {
      exit_code: 1,
      stdout: """
        Followed 2 members from 2027-07-01 to 2029-06-30.

        Year                Offer base pay  Current base pay  Difference  Bonuses
        2027-07 to 2028-06       85,800.03         84,066.73   +1,733.30     0.00
        2028-07 to 2029-06       89,959.95         86,146.69   +3,813.26     0.00
        Total                   175,759.98        170,213.42   +5,546.56     0.00

        Member  Offer base pay  Current base pay  Difference  Bonuses
        Ada          87,013.34         87,013.34        0.00     0.00
        Ben          88,746.64         83,200.08   +5,546.56     0.00

        Found 1 trap:
          Member  Trap                  From         Rate  Against
          Ada     Newer hire overtakes  2027-09-01  20.00    21.00  by Ben

        Guarantees, for these members:
          [line 1] no overtaking  broken for 1

        """,
    }
  })
}

test "a member who's moved in isn't overtaken by those who were there first" with scenarios {
  rows = """
    Cy,Page,2,2015-03-01,40,,,
    Dee,Clerk,1,2026-09-01,40,,,
    Eve,Page,2,2010-01-01,20,,,2026-02-01
    Fay,Page,2,2025-09-01,20,,,
    """
  with_pages_made_clerks("nearest rate", rows, () => {
    expect run_command("roster now offer roster.csv promises") == CommandResult {
      exit_code: 0,
      stdout: """
        Followed 4 members from 2027-07-01 to 2029-06-30.

        Year                Offer base pay  Current base pay  Difference  Bonuses
        2027-07 to 2028-06      128,526.67        126,533.30   +1,993.37     0.00
        2028-07 to 2029-06      134,766.67        128,613.26   +6,153.41     0.00
        Total                   263,293.34        255,146.56   +8,146.78     0.00

        Member  Offer base pay  Current base pay  Difference  Bonuses
        Dee          88,746.64         88,746.64        0.00     0.00
        Eve          43,506.66         41,599.92   +1,906.74     0.00
        Fay          44,373.36         41,599.92   +2,773.44     0.00
        Cy           86,666.68         83,200.08   +3,466.60     0.00

        Found no traps.

        Guarantees, for these members:
          [line 1] no overtaking  broken for nobody

        """,
    }
  })
}

// Bad input

test "a bad roster is refused with its file and line, and no report" with scenarios {
  (members, message) = each<(Text, Text)>(
    (
      "name,grade,step,hired\nAda,Clerk,1,2027-01-01\nBen,Aide,3,2015-03-01\nAda,Aide,2,2026-02-01\n",
      "roster.csv:4: Ada is already on line 2",
    ),
    (
      "name,grade,step,hired,hour\nAda,Clerk,1,2027-01-01,20\n",
      "roster.csv:1: expected a column (name, grade, step, hired, hours, promoted, to, reset), "
        + "but found \"hour\"",
    ),
    (
      "name,grade,step,hired,hours\nAda,Clerk,1,2027-03-01,25\nBen,Aide,3,2015-03-01,40.01\n",
      "roster.csv:3: hours has to be above 0, and no more than the full-time 40",
    ),
    ("", "roster.csv: there are no members in it"),
  )

  with_roster(library_terms, library_offer, members, () => {
    expect run_command("roster now offer roster.csv") == refused(message)
  })
}

test "a name can't put control characters in a report" with scenarios {
  members = "name,grade,step,hired\n\"A\nda\",Clerk,1,2027-01-01\nE\u{1b}ve,Clerk,,2027-10-01"
  with_roster(library_terms, library_offer + "hire Clerk at step 3", members, () => {
    printed = run_command("roster now offer roster.csv{each("", " --member 'A\nda'")}").stdout
    expect printed.contains("A\u{fffd}da") and printed.contains("E\u{fffd}ve")
    expect not printed.contains("A\nda") and not printed.contains("\u{1b}")
  })
}
