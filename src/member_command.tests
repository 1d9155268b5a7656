// Runs `roster --member` on a simulated machine.
import server/scenarios { CommandResult, run_command }
import ./commands {
  page_move, refused, responsible_for, with_cut_for_aides, with_high_hiring_step, with_pages_moved,
  with_roster, with_slow_part_time_steps,
}
import ./fixtures { offer_until, roster_header, today_with }

// The handout

test "a member with no traps is handed their follow table, whatever others meet" with scenarios {
  with_cut_for_aides(() => {
    months = run_command("follow now offer --grade Clerk --step 1 --hired 2027-01-01").stdout
    expect run_command("roster now offer roster.csv promises --member 'Okafor, Ada'")
      == CommandResult { exit_code: 0, stdout: "Okafor, Ada\n{months}\nFound no traps.\n" }
  })
}

test "a member is handed every guarantee that's broken for them, with its trap" with scenarios {
  with_cut_for_aides(() => {
    result = run_command("roster now offer roster.csv promises --member Ben")
    expect result.exit_code == 1
    starts = ["Trap ", "Another ", "  Breaks ", "  On "]
    expect result.stdout.lines().filter(line => starts.any(start => line.starts_with(start))) == [
      "Trap 1: Pay cut (Aide)",
      "  Breaks guarantee [line 1] no pay cuts",
      "  On 2027-07-01 they get 17.25 an hour, down from 18.00 the day before.",
      "Trap 2: Less than current terms (Aide)",
      "  On 2027-07-01 they get 17.25 an hour, but would get 18.00 under the current terms.",
      "Trap 3: Less than guaranteed (Aide)",
      "  Breaks guarantee [line 4] raise of at least 2% by 2028-01-01",
      "  On 2028-01-01 they get 17.25 an hour, but were guaranteed a base rate of 18.36.",
      "Another like trap 3: Less than guaranteed (Aide)",
      "  Breaks guarantee [line 3] minimum rate 17.50 from 2028-01-01",
      "  On 2028-01-01 they get 17.25 an hour, but were guaranteed a base rate of 17.50.",
    ]

    expect result.stdout.count("Clauses responsible:") == 4
    expect result.stdout.count("Total base pay") == 5
  })
}

test "a member's overtaking names the newer hire, and compares their real careers" with scenarios {
  with_high_hiring_step(() => {
    result = run_command("roster now offer roster.csv promises --member Ada")
    expect result.exit_code == 1
    expect result.stdout.cut_text("\nTrap 1: ").1 == """
      Newer hire overtakes (Clerk)
        Breaks guarantee [line 1] no overtaking for Clerk
        Worker: Clerk step 1, hired 2027-01-01, 40 hours a week, promoted to Lead on 2028-04-01
        Newer hire: Eve, New Clerk, hired 2027-10-01, 40 hours a week
        On 2027-10-01 they get 21.00 an hour, but the newer hire gets 24.00.
        They stay behind through 2028-03-31.

        Clauses responsible:
          offer [line 7] grade Clerk: 21.00 22.50 24.00
          offer [line 10] hire Clerk at step 3 from 2027-10-01

                                  Senior  Junior     Senior     Junior
        Month                       rate    rate   base pay   base pay  Difference  What happened
        2027-10 to 2027-12, each   21.00   24.00   3,640.00   4,160.00     -520.00  2027-10-01 Junior: hired on Clerk step 3 [line 10]
        2028-01 to 2028-03, each   22.50   24.00   3,900.00   4,160.00     -260.00  2028-01-01 Senior: step 2 [line 9]
        2028-04 to 2028-06, each   25.50   24.00   4,420.00   4,160.00     +260.00  2028-04-01 Senior: promoted to Lead step 2 [line 11]
        Total base pay                            35,880.00  37,440.00   -1,560.00

      """
    expect run_command("roster now offer roster.csv promises --member Eve").exit_code == 0
  })
}

test "a part-timer's handout shows their own hours, and cites their group's line" with scenarios {
  with_slow_part_time_steps("name,grade,step,hired,hours\nAda,Clerk,1,2026-10-01,22.5", () => {
    months = run_command("follow now offer --grade Clerk --step 1 --hired 2026-10-01 --hours 22.5")
    (start, trap) =
      run_command("roster now offer roster.csv --member Ada").stdout.cut_text("\nTrap 1")
    expect start == "Ada\n{months.stdout}"
    expect (try trap).lines().filter(line => line.contains("hours")) == [
      "  Worker: Clerk step 1, hired 2026-10-01, 22.5 hours a week",
      "    offer [14.2] steps on anniversary after 24 months for 20 hours",
    ]
  })
}

test "a name that isn't exactly in the roster is refused" with scenarios {
  name = each("ben", "Be", "Ben ", "Ada", "")
  with_cut_for_aides(() => {
    expect run_command("roster now offer roster.csv --member '{name}'")
      == refused("roster.csv: there's no member named \"{name}\"")
  })
}

// Citing an `order` or a `move`

// The offer only changes the order, so that a step comes before a promotion.
fn with_steps_first(ben: Str, scene: fn()) {
  lines = """
    grade Clerk: 22.00 23.00
    grade Technician: 21.50 22.50 23.50
    steps on anniversary
    promote Clerk to Technician: next higher rate, reset anniversary
    """
  current = today_with(lines).replace("step, promotion", "promotion, step")
  rows = "Ada,Technician,2,2026-03-01,40,,,\nBen,{ben}"
  with_roster(current, offer_until("2029-06-30", lines), roster_header + rows, scene)
}

test "the order is cited when it lets a newer hire overtake" with scenarios {
  with_steps_first("Clerk,1,2026-10-01,40,2027-10-01,Technician,", () => {
    months = run_command("follow now offer --grade Technician --step 2 --hired 2026-03-01").stdout
    trap = """
      Trap 1: Newer hire overtakes (Technician)
        Worker: Technician step 2, hired 2026-03-01, 40 hours a week
        Newer hire: Ben, Clerk step 1, hired 2026-10-01, 40 hours a week, promoted to Technician on 2027-10-01
        On 2027-10-01 they get 22.50 an hour, but the newer hire gets 23.50.
        They stay behind through 2028-02-29.

        Clauses responsible:
          offer [line 5] order raise, step, promotion
          offer [line 7] grade Technician: 21.50 22.50 23.50
          offer [line 8] steps on anniversary
          offer [line 9] promote Clerk to Technician: next higher rate, reset anniversary

                                  Senior  Junior     Senior     Junior
        Month                       rate    rate   base pay   base pay  Difference  What happened
        2027-07 to 2027-09, each   22.50   22.00   3,900.00   3,813.33      +86.67
        2027-10 to 2028-02, each   22.50   23.50   3,900.00   4,073.33     -173.33  2027-10-01 Junior: step 2 [line 8]
                                                                                    2027-10-01 Junior: promoted to Technician step 3 [line 9]
        2028-03 to 2029-06, each   23.50   23.50   4,073.33   4,073.33        0.00  2028-03-01 Senior: step 3 [line 8]
        Total base pay                            96,373.28  96,979.92     -606.64

      """
    expect run_command("roster now offer roster.csv --member Ada")
      == CommandResult { exit_code: 1, stdout: "Ada\n{months}\n{trap}" }
    expect run_command("check now offer").stdout
      .split_text("\nTrap ")
      .any(text => text.contains("Newer hire: ") and text.contains("offer [line 5] order raise"))
  })
}

test "the order isn't cited when the newer hire would overtake anyway" with scenarios {
  with_steps_first("Technician,2,2026-10-01,40,,,", () => {
    printed = run_command("roster now offer roster.csv --member Ada").stdout
    expect printed.contains("Trap 1: Newer hire overtakes") and not printed.contains("[line 5]")
  })
}

test "a move is cited when it lets a newer hire overtake" with scenarios {
  rows = "Ada,Clerk,3,2025-03-01,40,,,\nBen,Page,2,2025-09-01,40,,,"
  with_pages_moved("", rows, () => {
    months = run_command("follow now offer --grade Clerk --step 3 --hired 2025-03-01").stdout
    trap = """
      Trap 1: Newer hire overtakes (Clerk)
        Worker: Clerk step 3, hired 2025-03-01, 40 hours a week
        Newer hire: Ben, Page step 2, hired 2025-09-01, 40 hours a week
        On 2027-09-01 they get 22.00 an hour, but the newer hire gets 23.00.
        They stay behind through 2028-02-29.

        Clauses responsible:
          offer [line 6] grade Clerk: 20.00 21.00 22.00 23.00
          offer [line 7] steps on anniversary
          offer [line 8] move Page to Clerk: nearest rate

                                  Senior  Junior     Senior     Junior
        Month                       rate    rate   base pay   base pay  Difference  What happened
        2027-07 to 2027-08, each   22.00   22.00   3,813.33   3,813.33        0.00  2027-07-01 Junior: moved to Clerk step 3 [line 8]
        2027-09 to 2028-02, each   22.00   23.00   3,813.33   3,986.67     -173.34  2027-09-01 Junior: step 4 [line 7]
        2028-03 to 2029-06, each   23.00   23.00   3,986.67   3,986.67        0.00  2028-03-01 Senior: step 4 [line 7]
        Total base pay                            94,293.36  95,333.40   -1,040.04

      """
    expect run_command("roster now offer roster.csv --member Ada")
      == CommandResult { exit_code: 1, stdout: "Ada\n{months}\n{trap}" }
  })
}

test "a new hire's move is only cited if their old grade would escape the trap" with scenarios {
  (more_lines, promise, is_cited) = each(
    ("", "minimum rate 20.50", true),
    ("", "minimum rate 21.50", false),
    ("", "minimum rate 21.50 for Clerk", true),
    ("raise 0.50 on 2027-07-01", "minimum rate 21.50", true),
    ("raise 0.50 on 2027-07-01 for Clerk", "minimum rate 21.50", false),
  )

  with_pages_moved(more_lines, "Cy,Page,,2027-09-01,40,,,", () => {
    scenarios.write_file("promises", promise)
    printed = run_command("roster now offer roster.csv promises --member Cy").stdout
    expect responsible_for("Less than guaranteed (Clerk)", printed).has(page_move) == is_cited
  })
}

test "a grade that's kept by undoing a move only gets the raises that name no grade"
    with scenarios {
  current = today_with("""
    grade Clerk: 21.00 22.50
    grade Page: 21.00 22.00
    steps on anniversary
    """)
  offer = offer_until(
    "2027-09-30",
    """
      grade Clerk: 20.50 22.50
      steps on anniversary
      move Page to Clerk: nearest rate
      raise 0.50 on 2027-07-01
      """,
  )
  with_roster(current, offer, "name,grade,step,hired\nCy,Page,,2027-08-01\n", () => {
    scenarios.write_file("promises", "minimum rate 21.50\nminimum rate 24.00 from 2027-09-01\n")
    command = "roster now offer roster.csv promises --member Cy"
    stdout = """
      Cy
      New Page, hired 2027-08-01, 40 hours a week

                      Offer  Current     Offer   Current
      Month            rate     rate  base pay  base pay  Difference  What happened
      2027-08         21.00    21.00  3,640.00  3,640.00        0.00  2027-08-01 Offer: hired on Clerk step 1 [line 6]
                                                                      2027-08-01 Current: hired on Page step 1 [line 7]
      2027-09         21.00    21.00  3,640.00  3,640.00        0.00
      Total base pay                  7,280.00  7,280.00        0.00

      Trap 1: Less than guaranteed (Clerk)
        Breaks guarantee [line 1] minimum rate 21.50
        Worker: New Page, hired 2027-08-01, 40 hours a week
        On 2027-08-01 they get 21.00 an hour, but were guaranteed a base rate of 21.50.
        They stay behind through the end of the offer.

        Clauses responsible:
          offer [line 4] round half up to 0.01
          offer [line 6] grade Clerk: 20.50 22.50
          offer [line 8] move Page to Clerk: nearest rate
          offer [line 9] raise 0.50 on 2027-07-01

                                  Offer  Current     Offer   Current
        Month                      rate     rate  base pay  base pay  Difference  What happened
        2027-08 to 2027-09, each  21.00    21.00  3,640.00  3,640.00        0.00  2027-08-01 Offer: hired on Clerk step 1 [line 6]
                                                                                  2027-08-01 Current: hired on Page step 1 [line 7]
        Total base pay                            7,280.00  7,280.00        0.00

      Another like trap 1: Less than guaranteed (Clerk)
        Breaks guarantee [line 2] minimum rate 24.00 from 2027-09-01
        Worker: New Page, hired 2027-08-01, 40 hours a week
        On 2027-09-01 they get 21.00 an hour, but were guaranteed a base rate of 24.00.
        They stay behind through the end of the offer.

        Clauses responsible:
          offer [line 4] round half up to 0.01
          offer [line 6] grade Clerk: 20.50 22.50
          offer [line 9] raise 0.50 on 2027-07-01

                                  Offer  Current     Offer   Current
        Month                      rate     rate  base pay  base pay  Difference  What happened
        2027-08 to 2027-09, each  21.00    21.00  3,640.00  3,640.00        0.00  2027-08-01 Offer: hired on Clerk step 1 [line 6]
                                                                                  2027-08-01 Current: hired on Page step 1 [line 7]
        Total base pay                            7,280.00  7,280.00        0.00

      """
    expect run_command(command) == CommandResult { exit_code: 1, stdout }

    raise = "raise 0.50 on 2027-07-01"
    scenarios.write_file("offer", "{offer} for Clerk")
    expect run_command(command) == CommandResult {
      exit_code: 1,
      stdout: stdout.replace("    {page_move}\n", "").replace(raise, "{raise} for Clerk"),
    }
  })
}
