// Runs `check` on a simulated machine.
import server/scenarios { CommandResult, run_command }
import ./commands {
  biennial, check_change, clerk_terms, refused, short_offer, today_sentence, with_clerks,
  with_lower_pay_for_leads, with_offer, with_pages_made_clerks, with_terms,
}
import ./fixtures { current_terms, offer_until, today_with }
import ./main

// The report

test "a fair offer passes, and a promotion that it drops is named" with scenarios {
  with_terms(current_terms + "[9] promote Clerk to Lead: step 1", short_offer, () => {
    expect run_command("check now offer") == CommandResult {
      stdout: """
        Followed 264 sample careers from 2027-07-01 to 2027-10-31.
        Not followed, since the offer has no such promotion:
          current [9] promote Clerk to Lead: step 1

        Found no traps.

        """,
    }
  })
}

const example_current: [u8] = embed "../examples/current.txt"

const example_offer: [u8] = embed "../examples/offer.txt"

const example_guarantees: [u8] = embed "../examples/guarantees.txt"

test "the example files have nine traps, and break three guarantees" with scenarios {
  files = [("now", example_current), ("offer", example_offer), ("promises", example_guarantees)]
  scenarios.run(main.main, autostart: false, files: files, () => {
    result = run_command("check now offer promises --summary")
    expect result == CommandResult {
      exit_code: 1,
      stdout: """
        Followed 22,576 sample careers from 2027-07-01 to 2030-06-30.
        Nobody in the sample is promoted twice, or before the offer starts.

        Found 9 traps:
              Trap                        Grade       Clause    Careers
          1.  Pay cut                     Assistant   [App. B]       72
          2.  Promotion loses money       Technician  [15.2]      1,558
          3.  Newer hire overtakes        Clerk       [14.1]      7,014
          4.  Newer hire overtakes        Technician  [14.1]      6,226
          5.  Newer hire overtakes        Technician  [14.2]     12,764
          6.  Less than current terms     Assistant   [App. B]       82
          7.  Less than current terms     Technician  [15.2]      6,832
          8.  Less than guaranteed        Assistant   [App. B]       72
          9.  Promotion gains too little  Technician  [15.2]      7,534

        Guarantees, in the sample careers:
          BROKEN  [Letter 1] no pay cuts                         see trap 1
          BROKEN  [Letter 2] raise of at least 3% by 2027-10-01  see trap 8
          kept    [Letter 3] minimum rate 18.00 from 2028-01-01
          BROKEN  [May 12] promotion gains at least 4%           see trap 9

        """,
    }
  })
}

test "the report says whom the sample leaves out, just under its count" with scenarios {
  with_offer(short_offer + "promote Clerk to Lead: same step", () => {
    scenarios.write_file("now", current_terms + "promote Lead to Clerk: step 3")
    lines = run_command(each("check now offer", "check now offer --summary")).stdout.lines()
    expect lines[0].starts_with("Followed ")
    expect lines[1] == "Nobody in the sample is promoted twice, or before the offer starts."
    expect lines[2] == "Not followed, since the offer has no such promotion:"
  })
}

test "a trap comes with its clauses and its months" with scenarios {
  with_offer(
    short_offer + "[7] raise 1.00 on 2027-07-01\n[8] raise -1% on 2027-10-01 for Lead",
    () => {
      result = run_command("check now offer")
      expect result.exit_code == 1
      expect result.stdout == """
        Followed 304 sample careers from 2027-07-01 to 2027-10-31.

        Found 1 trap:
              Trap     Grade  Clause  Careers
          1.  Pay cut  Lead   [8]         142

        Trap 1: Pay cut (Lead)
          Worker: Lead step 3, hired 2025-01-01, 40 hours a week
          On 2027-10-01 they get 24.26 an hour, down from 24.50 the day before.
          They stay behind through the end of the offer.

          Clauses responsible:
            offer [lead] grade Lead: 21.50 22.50 23.50
            offer [8] raise -1% on 2027-10-01 for Lead

                                    Offer  Current      Offer    Current
          Month                      rate     rate   base pay   base pay  Difference  What happened
          2027-07 to 2027-09, each  24.50    23.50   4,246.67   4,073.33     +173.34  2027-07-01 Offer: raise [7]
          2027-10                   24.26    23.50   4,205.07   4,073.33     +131.74  2027-10-01 Offer: raise [8]
          Total base pay                            16,945.08  16,293.32     +651.76

        """
      expect run_command("check now offer --summary").stdout.lines() == result.stdout.lines()[..5]
    },
  )
}

test "a trap lists the clauses of its other careers apart from its example's" with scenarios {
  current = today_with("""
    grade Clerk: 20.00 21.00
    grade Lead: 25.00
    steps on July 1
    hire Clerk at step 2 from 2027-01-01
    promote Clerk to Lead: step 1
    """)
  offer = offer_until(
    "2027-09-30",
    """
      grade Clerk: 20.00 21.00
      grade Lead: 25.00
      steps on July 1
      hire Clerk at step 2
      raise -2% on 2027-09-01 for Lead
      """,
  )
  with_terms(current, offer, () => {
    result = run_command("check now offer")
    expect result == CommandResult {
      exit_code: 1,
      stdout: """
        Followed 218 sample careers from 2027-07-01 to 2027-09-30.
        Not followed, since the offer has no such promotion:
          current [line 10] promote Clerk to Lead: step 1

        Found 2 traps:
              Trap                     Grade  Clause     Careers
          1.  Pay cut                  Lead   [line 10]       84
          2.  Less than current terms  Lead   [line 7]        90

        Trap 1: Pay cut (Lead)
          Worker: Lead step 1, hired 2027-01-01, 40 hours a week
          On 2027-09-01 they get 24.50 an hour, down from 25.00 the day before.
          They stay behind through the end of the offer.

          Clauses responsible:
            offer [line 7] grade Lead: 25.00
            offer [line 10] raise -2% on 2027-09-01 for Lead

                                    Offer  Current      Offer    Current
          Month                      rate     rate   base pay   base pay  Difference  What happened
          2027-07 to 2027-08, each  25.00    25.00   4,333.33   4,333.33        0.00
          2027-09                   24.50    25.00   4,246.67   4,333.33      -86.66  2027-09-01 Offer: raise [line 10]
          Total base pay                            12,913.33  12,999.99      -86.66

        Trap 2: Less than current terms (Lead)
          Worker: Lead step 1, hired 2027-01-01, 40 hours a week
          On 2027-09-01 they get 24.50 an hour, but would get 25.00 under the current terms.
          They stay behind through the end of the offer.

          Clauses responsible:
            offer [line 7] grade Lead: 25.00
            offer [line 10] raise -2% on 2027-09-01 for Lead
          In other careers, also:
            current [line 7] grade Lead: 25.00

                                    Offer  Current      Offer    Current
          Month                      rate     rate   base pay   base pay  Difference  What happened
          2027-07 to 2027-08, each  25.00    25.00   4,333.33   4,333.33        0.00
          2027-09                   24.50    25.00   4,246.67   4,333.33      -86.66  2027-09-01 Offer: raise [line 10]
          Total base pay                            12,913.33  12,999.99      -86.66

        """,
    }
  })
}

test "a table lists a day's events in the agreement's order" with scenarios {
  offer = short_offer.replace("raise, step", "step, raise") + """
    raise 1% on 2027-09-01
    freeze steps 2027-08-31 to 2027-08-31
    """
  with_offer(offer, () => {
    [_, overtaking, ..] = run_command("check now offer").stdout.split_text("\nTrap ").list()
      else panic("there are traps")
    events = overtaking.lines().filter_map(line => line.cut_text(" 2027-09-01 ").1)
    expect events.last_items(2) == ["Junior: step 2 [steps]", "Both: raise [line 9]"]
  })
}

test "check lists the first-day raises of the scale that a worker is moved to" with scenarios {
  offer = short_offer.replace("raise, step", "raise, move, step") + """
    [clerks] raise 5% on 2027-07-01 for Clerk
    [leads] raise 0.10 on 2027-07-01 for Lead
    [all] raise 1% on 2027-07-01
    [move] move Clerk to Lead: step 1
    """
  with_offer(offer, () => {
    [_, cut, ..] = run_command("check now offer").stdout.split_text("\nTrap ").list()
      else panic("there are traps")
    expect cut.starts_with("1: Pay cut (Lead)")
    expect cut.lines().filter_map(line => line.cut_text(" 2027-07-01 Offer: ").1)
      == ["raise [leads]", "raise [all]", "moved to Lead step 1 [move]"]
  })
}

const today_mark = "also under current terms"

test "check only excuses a trap that's at least half as large today" with scenarios {
  (rate, marks) = each(("22.01", 0), ("22.99", 0), ("23.00", 2))
  with_lower_pay_for_leads(rate, "", () => {
    lines = run_command("check now offer").stdout.lines()
    expect lines.count(line => line.ends_with(today_mark)) == marks
    expect lines.count(line => line.ends_with(today_sentence)) == marks
  })
}

// Guarantees

test "each guarantee gets a verdict" with scenarios {
  with_offer(short_offer + "promote Clerk to Lead: same step", () => {
    scenarios.write_file("promises", "[A] no pay cuts\n[B] promotion gains at least 7%")
    result = run_command("check now offer promises")
    expect result.exit_code == 1
    expect result.stdout.contains("""
      Guarantees, in the sample careers:
        kept    [A] no pay cuts
        BROKEN  [B] promotion gains at least 7%  see trap 1

      Trap 1: Promotion gains too little (Lead)
        Breaks guarantee [B] promotion gains at least 7%
      """)
    expect result.stdout.contains("takes them to 23.50 an hour, but 23.54 was guaranteed.")

    scenarios.write_file("promises", "no pay cuts for Cook")
    expect run_command("check now offer promises")
      == refused(`promises:1: expected a grade (Clerk, Lead), but found "Cook"`)
  })
}

fn check_renewal(clauses: Str, promises: Str) -> CommandResult {
  check_change(clauses, clauses, promises)
}

const ladder = """
  grade Aide: 17.00 18.00 19.00
  grade Clerk: 20.00 21.00 22.00
  grade Lead: 21.00 22.00 23.00
  steps on July 1
  promote Aide to Clerk: same step
  promote Clerk to Lead: same step
  """

test "a promised gain covers promotions out of the grade, and none between others" with scenarios {
  scenarios.run(main.main, autostart: false, () => {
    clerks = check_renewal(ladder, "promotion gains at least 10% for Clerk")
    expect clerks.exit_code == 1
    expect clerks.stdout.contains("""
        BROKEN  [line 1] promotion gains at least 10% for Clerk  see trap 1

      Trap 1: Promotion gains too little (Lead)
        Breaks guarantee [line 1] promotion gains at least 10% for Clerk
      """)

    aides = check_renewal(ladder, "promotion gains at least 10% for Aide")
    expect aides.exit_code == 0
    expect aides.stdout.contains("kept  [line 1] promotion gains at least 10% for Aide")
  })
}

test "a losing promotion breaks the promise to the grades at both of its ends" with scenarios {
  scenarios.run(main.main, autostart: false, () => {
    result = check_renewal(ladder.replace("Lead: same step", "Lead: step 1"), """
      no losing promotions for Aide
      no losing promotions for Clerk
      no losing promotions for Lead
      no pay cuts for Clerk
      no pay cuts for Lead
      """)
    expect result.stdout.contains("""
      Guarantees, in the sample careers:
        kept    [line 1] no losing promotions for Aide
        BROKEN  [line 2] no losing promotions for Clerk  see trap 2
        BROKEN  [line 3] no losing promotions for Lead   see trap 2
        kept    [line 4] no pay cuts for Clerk
        BROKEN  [line 5] no pay cuts for Lead            see trap 1
      """)
    expect result.stdout.contains("""
      Trap 2: Promotion loses money (Lead)
        Breaks guarantee [line 2] no losing promotions for Clerk
        Breaks guarantee [line 3] no losing promotions for Lead
      """)
  })
}

test "a 20-year offer is checked against open-ended terms, with a freeze at its end"
    with scenarios {
  rates = "20.00 21.00 22.00"
  with_clerks(rates, "July 1", rates, "July 1", () => {
    offer = clerk_terms("2027-07-01 to 2047-06-30", rates, "July 1")
    scenarios.write_file("now", clerk_terms("2024-07-01 to 9999-12-31", rates, "July 1"))
    scenarios.write_file("offer", "{offer}\nfreeze steps 2047-06-30 to 2048-06-30")
    scenarios.write_file("promises", "no less than current terms")
    result = run_command("check now offer promises")
    expect result.exit_code == 0
    expect result.stdout.contains("kept  [line 1] no less than current terms")
  })
}

// Overtaking

// What `follow` shows the offer paying in each month to the Clerk whom a report names in this role.
fn followed_pay(printed: Str, role: Str) -> (Text, List<Int>)? {
  line = try printed.lines().first_where(line => line.starts_with("  {role}: Clerk step "))
  words = line.replace(",", "").cut(':').1?.words().list() else return none
  options = "--grade Clerk --step {words[2]} --hired {words[4]}"
  rows =
    run_command("follow now offer {options}").stdout.lines().filter(row => row.starts_with("20"))
  (
    words[4],
    rows.filter_map(row => (try row.words().get(3)).replace(",", "").replace(".", "").to_int()),
  )
}

test "a new top step lets a newer hire overtake, as follow shows" with scenarios {
  (rates, rule, new_rates, new_rule) = each(
    ("20.00 21.00 22.00", biennial, "20.00 21.00 22.00 23.00", biennial),
    (
      "20.00 21.00 22.00",
      "anniversary after 36 months",
      "20.00 21.00 22.00 23.00",
      "anniversary after 36 months",
    ),
    ("20.00", "anniversary", "20.00 21.00", biennial),
  )

  with_clerks(rates, rule, new_rates, new_rule, () => {
    result = run_command("check now offer promises")
    expect result.exit_code == 1
    expect result.stdout.contains("BROKEN  [line 1] no overtaking  see trap")
    expect result.stdout.contains("Trap 1: Newer hire overtakes (Clerk)")
    expect result.stdout.contains("offer [line 6] grade Clerk: {new_rates}")
    expect result.stdout.contains("offer [line 7] steps on {new_rule}")
    expect result.stdout.contains("Total base pay")

    (senior_hired, senior_pay) = followed_pay(result.stdout, "Worker") else panic("it's named")
    (junior_hired, junior_pay) = followed_pay(result.stdout, "Newer hire") else panic("it's named")
    expect senior_hired < junior_hired
    expect senior_pay.size == 36 and junior_pay.size == 36
    expect List.filled_by(36, month => junior_pay[month] - senior_pay[month]).any(gap => gap > 0)
  })
}

test "follow shows overtaking in a new grade that takes an old one's name" with scenarios {
  with_offer(
    short_offer + "move Clerk to Lead: same step\nhire Clerk at step 2 from 2027-10-01",
    () => {
      expect run_command("check now offer").stdout.contains("""
        Trap 1: Newer hire overtakes (Clerk)
          Worker: New Clerk, hired 2027-07-01, 40 hours a week
          Newer hire: New Clerk, hired 2027-10-01, 40 hours a week
          On 2027-10-01 they get 20.00 an hour, but the newer hire gets 21.00.
        """)
      senior = run_command("follow now offer --grade Clerk --offered --hired 2027-07-01")
      junior = run_command("follow now offer --grade Clerk --offered --hired 2027-10-01")
      expect senior.stdout.contains("2027-10         20.00")
      expect junior.stdout.contains("2027-10         21.00")

      // Without the option, it's still the job that has that name today.
      today = run_command("follow now offer --grade Clerk --hired 2027-10-01")
      expect today.stdout.contains("Offer: hired on Lead step 1")
    },
  )
}

test "nobody overtakes without a new step, or if everyone steps on one date" with scenarios {
  (rule, new_rates) =
    each((biennial, "20.00 21.00 22.00"), ("July 1 after 24 months", "20.00 21.00 22.00 23.00"))
  with_clerks("20.00 21.00 22.00", rule, new_rates, rule, () => {
    result = run_command("check now offer promises")
    expect result.exit_code == 0
    expect result.stdout.contains("kept  [line 1] no overtaking")
  })
}

test "check doesn't say that a grade's own workers overtake those who are moved in" with scenarios {
  with_pages_made_clerks("step 1, reset anniversary", "", () => {
    scenarios.write_file(
      "now",
      today_with("grade Clerk: 20.00 21.00 22.00\nsteps on anniversary\ngrade Page: 20.00"),
    )
    expect run_command("check now offer promises").stdout.contains("kept  [line 1] no overtaking")
  })
}

const hired_midway = """
  grade Clerk: 20.00 21.00 22.00 23.00 24.00
  steps on July 1
  hire Clerk at step 3
  """

test "nobody is overtaken on a step that a hiring rule leaves empty" with scenarios {
  scenarios.run(main.main, autostart: false, () => {
    result = check_renewal(hired_midway, "no overtaking")
    expect result.exit_code == 0
    expect result.stdout.contains("kept  [line 1] no overtaking")
  })
}

test "a step that a hiring rule leaves empty is still tried for other traps" with scenarios {
  scenarios.run(main.main, autostart: false, () => {
    result = check_change(hired_midway, hired_midway.replace("21.00", "19.50"), "no pay cuts")
    expect result.exit_code == 1
    expect result.stdout.contains("BROKEN  [line 1] no pay cuts")
  })
}
