// These tests run the real main on a simulated machine.
import server/scenarios { CommandResult, run_command }
import ./fixtures { agreement, current_terms, fair_offer, offer_until, roster_header, today_with }

fn with_offer(offer: Text, scene: fn()) {
  scenarios.run(main, autostart: false, files: [("now", current_terms), ("offer", offer)], scene)
}

fn refused(message: Text) -> CommandResult {
  CommandResult { exit_code: 2, stderr: "paytraps: {message}\n" }
}

const short_offer: Text = fair_offer.replace("2029-06-30", "2027-10-31")

test "follow prints every month, with bonuses apart" with scenarios {
  offer = short_offer + "[5] raise 3% on 2027-09-01\n[6] bonus 500 on 2027-09-15"
  with_offer(offer, () => {
    result = run_command("follow now offer --grade clerk --step 2 --hired 2026-03-15")
    expect result.exit_code == 0
    expect result.stdout == """
      Clerk step 2, hired 2026-03-15, 40 hours a week

                        Offer  Current      Offer    Current
      Month              rate     rate   base pay   base pay  Difference  What happened
      2027-07           21.00    21.00   3,640.00   3,640.00        0.00
      2027-08           21.00    21.00   3,640.00   3,640.00        0.00
      2027-09           21.63    21.00   3,749.20   3,640.00     +109.20  2027-09-01 Offer: raise [5]
                                                                          2027-09-15 Offer: bonus of 500.00 [6]
      2027-10           21.63    21.00   3,749.20   3,640.00     +109.20
      Total base pay                    14,778.40  14,560.00     +218.40
      One-time bonuses                     500.00       0.00     +500.00

      """
  })
}

test "follow says when there's nothing to compare with" with scenarios {
  with_offer(short_offer + "grade Chief: 30", () => {
    printed = run_command("follow now offer --grade Chief --hired 2027-10-01 --hours 20").stdout
    expect printed.contains("no such career") and printed.contains("30.00  2,600.00")
  })
}

test "follow takes any hours from a hundredth to full time, and shows them" with scenarios {
  (hours, first_month) = each(("0.01", "0.87"), ("39.99", "3,465.80"), ("40", "3,466.67"))
  with_offer(short_offer, () => {
    printed =
      run_command("follow now offer --grade Clerk --hired 2027-07-01 --hours {hours}").stdout
    expect printed.lines()[0] == "New Clerk, hired 2027-07-01, {hours} hours a week"
    expect printed.lines()[4].words().get(3) == first_month
  })
}

test "follow refuses any other hours" with scenarios {
  out_of_range = "--hours has to be above 0, and no more than the full-time 40"
  unreadable = "--hours has to be a number with at most 2 decimal places (see --help)"
  (hours, message) = each(
    ("0", out_of_range),
    ("-20", out_of_range),
    ("40.01", out_of_range),
    ("169", out_of_range),
    ("22.499", unreadable),
    ("half", unreadable),
  )

  with_offer(short_offer, () => {
    expect run_command("follow now offer --grade Clerk --step 1 --hired 2027-03-01 --hours {hours}")
      == refused(message)
  })
}

test "follow refuses a worker who can't exist" with scenarios {
  (options, message) = each(
    ("Cook --hired 2027-08-01", "neither agreement has the grade Cook"),
    ("Cook --offered --hired 2027-08-01", "the offer has no grade Cook"),
    ("Clerk --hired 2030-01-01", "--hired is after the offer ends"),
    (
      "Clerk --hired 2020-01-01 --step 4",
      "someone who's already employed needs a --step from 1 to 3",
    ),
    (
      "Clerk --hired 2027-08-01 --step 1",
      "the agreements set a new hire's step, so leave out --step",
    ),
    (
      "Clerk --hired 2027-08-01 --promoted 2028-01-01 --to Lead",
      "the offer has no promotion from Clerk to Lead",
    ),
    (
      "Clerk --hired 2027-08-01 --promoted 2027-08-01 --to Lead",
      "--promoted has to be after --hired, and within 2027-07-01 to 2029-06-30",
    ),
  )

  with_offer(fair_offer, () => {
    expect run_command("follow now offer --grade {options}") == refused(message)
  })
}

test "a mistake names its file and line" with scenarios {
  with_offer(fair_offer + "raise 3% in July", () => {
    worker = "--grade Clerk --hired 2027-08-01"
    expect run_command("follow now offer {worker}")
      == refused(`offer:9: expected "on", but found "in"`)
    expect run_command("follow now lost {worker}") == refused("lost: no such file or folder")
  })
}

test "a fair offer passes, and a promotion that it drops is named" with scenarios {
  files: List<(Text, Text)> = [
    ("now", current_terms + "[9] promote Clerk to Lead: step 1"),
    ("offer", short_offer),
  ]
  scenarios.run(main, autostart: false, files: files.map(file => (file.0[..], file.1[..])), () => {
    expect run_command("check now offer") == CommandResult {
      stdout: """
        Followed 264 sample careers from 2027-07-01 to 2027-10-31.
        Not followed, since the offer has no such promotion:
          current [9] promote Clerk to Lead: step 1

        Found no traps.

        """,
    }
  })
}

test "a trap comes with its clauses and its months" with scenarios {
  with_offer(
    short_offer + "[7] raise 1.00 on 2027-07-01\n[8] raise -1% on 2027-10-01 for Lead",
    () => {
      result = run_command("check now offer")
      expect result.exit_code == 1
      expect result.stdout == """
        Followed 304 sample careers from 2027-07-01 to 2027-10-31.

        Found 1 trap:
              Trap     Grade  Clause  Careers
          1.  Pay cut  Lead   [8]         142

        Trap 1: Pay cut (Lead)
          Worker: Lead step 3, hired 2025-01-01, 40 hours a week
          On 2027-10-01 they get 24.26 an hour, down from 24.50 the day before.
          They stay behind through the end of the offer.

          Clauses responsible:
            offer [lead] grade Lead: 21.50 22.50 23.50
            offer [8] raise -1% on 2027-10-01 for Lead

                                    Offer  Current      Offer    Current
          Month                      rate     rate   base pay   base pay  Difference  What happened
          2027-07 to 2027-09, each  24.50    23.50   4,246.67   4,073.33     +173.34  2027-07-01 Offer: raise [7]
          2027-10                   24.26    23.50   4,205.07   4,073.33     +131.74  2027-10-01 Offer: raise [8]
          Total base pay                            16,945.08  16,293.32     +651.76

        """
      expect run_command("check now offer --summary").stdout.lines() == result.stdout.lines()[..5]
    },
  )
}

test "each guarantee gets a verdict" with scenarios {
  with_offer(short_offer + "promote Clerk to Lead: same step", () => {
    scenarios.write_file("promises", "[A] no pay cuts\n[B] promotion gains at least 7%")
    result = run_command("check now offer promises")
    expect result.exit_code == 1
    expect result.stdout.contains("""
      Guarantees, in the sample careers:
        kept    [A] no pay cuts
        BROKEN  [B] promotion gains at least 7%  see trap 1

      Trap 1: Promotion gains too little (Lead)
        Breaks guarantee [B] promotion gains at least 7%
      """)
    expect result.stdout.contains("takes them to 23.50 an hour, but 23.54 was guaranteed.")

    scenarios.write_file("promises", "no pay cuts for Cook")
    expect run_command("check now offer promises")
      == refused(`promises:1: expected a grade (Clerk, Lead), but found "Cook"`)
  })
}

fn clerk_terms(term: Str, rates: Str, step_rule: Str) -> Text {
  agreement(term, "grade Clerk: {rates}\nsteps on {step_rule}", hours: "40")
}

fn with_clerks(rates: Str, rule: Str, new_rates: Str, new_rule: Str, scene: fn()) {
  now = clerk_terms("2024-07-01 to 2027-06-30", rates, rule)
  offer = clerk_terms("2027-07-01 to 2030-06-30", new_rates, new_rule)
  scenarios.run(
    main,
    autostart: false,
    files: [("now", now), ("offer", offer), ("promises", "no overtaking")],
    scene,
  )
}

const biennial = "anniversary after 24 months"

// What `follow` shows the offer paying in each month to the Clerk whom a report names in this role.
fn followed_pay(printed: Str, role: Str) -> (Text, List<Int>)? {
  line = try printed.lines().first_where(line => line.starts_with("  {role}: Clerk step "))
  words = line.replace(",", "").cut(':').1?.words().list() else return none
  options = "--grade Clerk --step {words[2]} --hired {words[4]}"
  rows =
    run_command("follow now offer {options}").stdout.lines().filter(row => row.starts_with("20"))
  (
    words[4],
    rows.filter_map(row => (try row.words().get(3)).replace(",", "").replace(".", "").to_int()),
  )
}

test "a new top step lets a newer hire overtake, as follow shows" with scenarios {
  (rates, rule, new_rates, new_rule) = each(
    ("20.00 21.00 22.00", biennial, "20.00 21.00 22.00 23.00", biennial),
    (
      "20.00 21.00 22.00",
      "anniversary after 36 months",
      "20.00 21.00 22.00 23.00",
      "anniversary after 36 months",
    ),
    ("20.00", "anniversary", "20.00 21.00", biennial),
  )

  with_clerks(rates, rule, new_rates, new_rule, () => {
    result = run_command("check now offer promises")
    expect result.exit_code == 1
    expect result.stdout.contains("BROKEN  [line 1] no overtaking  see trap")
    expect result.stdout.contains("Trap 1: Newer hire overtakes (Clerk)")
    expect result.stdout.contains("offer [line 6] grade Clerk: {new_rates}")
    expect result.stdout.contains("offer [line 7] steps on {new_rule}")
    expect result.stdout.contains("Total base pay")

    (senior_hired, senior_pay) = followed_pay(result.stdout, "Worker") else panic("it's named")
    (junior_hired, junior_pay) = followed_pay(result.stdout, "Newer hire") else panic("it's named")
    expect senior_hired < junior_hired
    expect senior_pay.size == 36 and junior_pay.size == 36
    expect List.filled_by(36, month => junior_pay[month] - senior_pay[month]).any(gap => gap > 0)
  })
}

test "nobody overtakes without a new step, or if everyone steps on one date" with scenarios {
  (rule, new_rates) =
    each((biennial, "20.00 21.00 22.00"), ("July 1 after 24 months", "20.00 21.00 22.00 23.00"))
  with_clerks("20.00 21.00 22.00", rule, new_rates, rule, () => {
    result = run_command("check now offer promises")
    expect result.exit_code == 0
    expect result.stdout.contains("kept  [line 1] no overtaking")
  })
}

test "follow gives a new top step on the first anniversary after the wait" with scenarios {
  rates = "20.00 21.00 22.00"
  with_clerks(rates, biennial, "{rates} 23.00", biennial, () => {
    scenarios.write_file(
      "offer",
      clerk_terms("2027-07-01 to 2028-06-30", "{rates} 23.00", biennial),
    )
    expect run_command("follow now offer --grade Clerk --step 3 --hired 2012-06-01")
      == CommandResult {
        stdout: """
          Clerk step 3, hired 2012-06-01, 40 hours a week

                          Offer  Current      Offer    Current
          Month            rate     rate   base pay   base pay  Difference  What happened
          2027-07         22.00    22.00   3,813.33   3,813.33        0.00
          2027-08         22.00    22.00   3,813.33   3,813.33        0.00
          2027-09         22.00    22.00   3,813.33   3,813.33        0.00
          2027-10         22.00    22.00   3,813.33   3,813.33        0.00
          2027-11         22.00    22.00   3,813.33   3,813.33        0.00
          2027-12         22.00    22.00   3,813.33   3,813.33        0.00
          2028-01         22.00    22.00   3,813.33   3,813.33        0.00
          2028-02         22.00    22.00   3,813.33   3,813.33        0.00
          2028-03         22.00    22.00   3,813.33   3,813.33        0.00
          2028-04         22.00    22.00   3,813.33   3,813.33        0.00
          2028-05         22.00    22.00   3,813.33   3,813.33        0.00
          2028-06         23.00    22.00   3,986.67   3,813.33     +173.34  2028-06-01 Offer: step 4 [line 7]
          Total base pay                  45,933.30  45,759.96     +173.34

          """,
      }

    expect run_command("follow now offer --grade Clerk --step 3 --hired 2019-08-01")
      == CommandResult {
        stdout: """
          Clerk step 3, hired 2019-08-01, 40 hours a week

                          Offer  Current      Offer    Current
          Month            rate     rate   base pay   base pay  Difference  What happened
          2027-07         22.00    22.00   3,813.33   3,813.33        0.00
          2027-08         23.00    22.00   3,986.67   3,813.33     +173.34  2027-08-01 Offer: step 4 [line 7]
          2027-09         23.00    22.00   3,986.67   3,813.33     +173.34
          2027-10         23.00    22.00   3,986.67   3,813.33     +173.34
          2027-11         23.00    22.00   3,986.67   3,813.33     +173.34
          2027-12         23.00    22.00   3,986.67   3,813.33     +173.34
          2028-01         23.00    22.00   3,986.67   3,813.33     +173.34
          2028-02         23.00    22.00   3,986.67   3,813.33     +173.34
          2028-03         23.00    22.00   3,986.67   3,813.33     +173.34
          2028-04         23.00    22.00   3,986.67   3,813.33     +173.34
          2028-05         23.00    22.00   3,986.67   3,813.33     +173.34
          2028-06         23.00    22.00   3,986.67   3,813.33     +173.34
          Total base pay                  47,666.70  45,759.96   +1,906.74

          """,
      }
  })
}

test "follow shows overtaking in a new grade that takes an old one's name" with scenarios {
  with_offer(
    short_offer + "move Clerk to Lead: same step\nhire Clerk at step 2 from 2027-10-01",
    () => {
      expect run_command("check now offer").stdout.contains("""
        Trap 1: Newer hire overtakes (Clerk)
          Worker: New Clerk, hired 2027-07-01, 40 hours a week
          Newer hire: New Clerk, hired 2027-10-01, 40 hours a week
          On 2027-10-01 they get 20.00 an hour, but the newer hire gets 21.00.
        """)
      senior = run_command("follow now offer --grade Clerk --offered --hired 2027-07-01")
      junior = run_command("follow now offer --grade Clerk --offered --hired 2027-10-01")
      expect senior.stdout.contains("2027-10         20.00")
      expect junior.stdout.contains("2027-10         21.00")

      // Without the option, it's still the job that has that name today.
      today = run_command("follow now offer --grade Clerk --hired 2027-10-01")
      expect today.stdout.contains("Offer: hired on Lead step 1")
    },
  )
}

test "follow compares a promotion with each of today's that it replaces" with scenarios {
  with_offer(short_offer + "move Chief to Lead: step 3\npromote Clerk to Lead: step 1", () => {
    scenarios.write_file(
      "now",
      current_terms + """
        grade Chief: 23.50
        promote Clerk to Lead: step 1
        promote Clerk to Chief: step 1
        """,
    )
    worker = "--grade Clerk --hired 2027-09-01 --promoted 2027-10-01 --to Lead"
    printed = run_command("follow now offer {worker}").stdout
    [_, as_lead, as_chief] = printed.split_text("New Clerk").list() else panic("it has two tables")
    expect as_lead.contains("to Lead on 2027-10-01 (to Lead under the current terms)")
    expect as_lead.contains("2027-10         21.50    21.50")
    expect as_chief.contains("to Lead on 2027-10-01 (to Chief under the current terms)")
    expect as_chief.contains("2027-10         21.50    23.50")
  })
}

test "a table lists a day's events in the agreement's order" with scenarios {
  offer = short_offer.replace("raise, step", "step, raise") + """
    raise 1% on 2027-09-01
    freeze steps 2027-08-31 to 2027-08-31
    """
  with_offer(offer, () => {
    [_, overtaking, ..] = run_command("check now offer").stdout.split_text("\nTrap ").list()
      else panic("there are traps")
    events = overtaking.lines().filter_map(line => line.cut_text(" 2027-09-01 ").1)
    expect events.last_items(2) == ["Junior: step 2 [steps]", "Both: raise [line 9]"]
  })
}

fn check_change(current_clauses: Str, offered_clauses: Str, promises: Str) -> CommandResult {
  scenarios.write_file("now", today_with(current_clauses, hours: "40"))
  scenarios.write_file("offer", offer_until("2030-06-30", offered_clauses, hours: "40"))
  scenarios.write_file("promises", promises)
  run_command("check now offer promises")
}

fn check_renewal(clauses: Str, promises: Str) -> CommandResult {
  check_change(clauses, clauses, promises)
}

const ladder = """
  grade Aide: 17.00 18.00 19.00
  grade Clerk: 20.00 21.00 22.00
  grade Lead: 21.00 22.00 23.00
  steps on July 1
  promote Aide to Clerk: same step
  promote Clerk to Lead: same step
  """

test "a promised gain covers promotions out of the grade, and none between others" with scenarios {
  scenarios.run(main, autostart: false, () => {
    clerks = check_renewal(ladder, "promotion gains at least 10% for Clerk")
    expect clerks.exit_code == 1
    expect clerks.stdout.contains("""
        BROKEN  [line 1] promotion gains at least 10% for Clerk  see trap 1

      Trap 1: Promotion gains too little (Lead)
        Breaks guarantee [line 1] promotion gains at least 10% for Clerk
      """)

    aides = check_renewal(ladder, "promotion gains at least 10% for Aide")
    expect aides.exit_code == 0
    expect aides.stdout.contains("kept  [line 1] promotion gains at least 10% for Aide")
  })
}

test "a losing promotion breaks the promise to the grades at both of its ends" with scenarios {
  scenarios.run(main, autostart: false, () => {
    result = check_renewal(ladder.replace("Lead: same step", "Lead: step 1"), """
      no losing promotions for Aide
      no losing promotions for Clerk
      no losing promotions for Lead
      no pay cuts for Clerk
      no pay cuts for Lead
      """)
    expect result.stdout.contains("""
      Guarantees, in the sample careers:
        kept    [line 1] no losing promotions for Aide
        BROKEN  [line 2] no losing promotions for Clerk  see trap 2
        BROKEN  [line 3] no losing promotions for Lead   see trap 2
        kept    [line 4] no pay cuts for Clerk
        BROKEN  [line 5] no pay cuts for Lead            see trap 1
      """)
    expect result.stdout.contains("""
      Trap 2: Promotion loses money (Lead)
        Breaks guarantee [line 2] no losing promotions for Clerk
        Breaks guarantee [line 3] no losing promotions for Lead
      """)
  })
}

const hired_midway = """
  grade Clerk: 20.00 21.00 22.00 23.00 24.00
  steps on July 1
  hire Clerk at step 3
  """

test "nobody is overtaken on a step that a hiring rule leaves empty" with scenarios {
  scenarios.run(main, autostart: false, () => {
    result = check_renewal(hired_midway, "no overtaking")
    expect result.exit_code == 0
    expect result.stdout.contains("kept  [line 1] no overtaking")
  })
}

test "a step that a hiring rule leaves empty is still tried for other traps" with scenarios {
  scenarios.run(main, autostart: false, () => {
    result = check_change(hired_midway, hired_midway.replace("21.00", "19.50"), "no pay cuts")
    expect result.exit_code == 1
    expect result.stdout.contains("BROKEN  [line 1] no pay cuts")
  })
}

const common_step = "grade Clerk: 20.00 21.00 22.00\nsteps on July 1\n"

test "both commands refuse an offer's freeze with a mistyped year" with scenarios {
  scenarios.run(main, autostart: false, () => {
    offered = common_step + "freeze steps 2017-07-01 to 2018-06-30"
    refusal = refused("offer:8: the freeze is outside the term, 2027-07-01 to 2030-06-30")
    expect check_change(common_step, offered, "no less than current terms") == refusal
    expect run_command("follow now offer --grade Clerk --hired 2027-08-01") == refusal
  })
}

test "follow lists a first-day raise that comes before the move" with scenarios {
  rates = "20.00 21.00 22.00"
  with_clerks(rates, "July 1", rates, "July 1", () => {
    offer =
      clerk_terms("2027-07-01 to 2027-09-30", rates, "July 1").replace("raise,", "raise, move,")
    scenarios.write_file("offer", "{offer}\nraise 3% on 2027-07-01")
    expect run_command("follow now offer --grade Clerk --step 3 --hired 2015-03-01")
      == CommandResult {
        stdout: """
          Clerk step 3, hired 2015-03-01, 40 hours a week

                          Offer  Current      Offer    Current
          Month            rate     rate   base pay   base pay  Difference  What happened
          2027-07         22.66    22.00   3,927.73   3,813.33     +114.40  2027-07-01 Offer: raise [line 8]
          2027-08         22.66    22.00   3,927.73   3,813.33     +114.40
          2027-09         22.66    22.00   3,927.73   3,813.33     +114.40
          Total base pay                  11,783.19  11,439.99     +343.20

          """,
      }
  })
}

test "check lists the first-day raises of the scale that a worker is moved to" with scenarios {
  offer = short_offer.replace("raise, step", "raise, move, step") + """
    [clerks] raise 5% on 2027-07-01 for Clerk
    [leads] raise 0.10 on 2027-07-01 for Lead
    [all] raise 1% on 2027-07-01
    [move] move Clerk to Lead: step 1
    """
  with_offer(offer, () => {
    [_, cut, ..] = run_command("check now offer").stdout.split_text("\nTrap ").list()
      else panic("there are traps")
    expect cut.starts_with("1: Pay cut (Lead)")
    expect cut.lines().filter_map(line => line.cut_text(" 2027-07-01 Offer: ").1)
      == ["raise [leads]", "raise [all]", "moved to Lead step 1 [move]"]
  })
}

test "both commands refuse an offer that lasts more than 20 years" with scenarios {
  rates = "20.00 21.00 22.00"
  with_clerks(rates, "July 1", rates, "July 1", () => {
    term = "2027-07-01 to {each("2047-07-01", "9999-12-31")}"
    scenarios.write_file("offer", clerk_terms(term, rates, "July 1"))
    refusal = refused("offer:1: an offer can last 20 years at most, so end it by 2047-06-30")
    expect run_command("check now offer promises") == refusal
    expect run_command("follow now offer --grade Clerk --hired 2027-08-01") == refusal
  })
}

test "a 20-year offer is checked against open-ended terms, with a freeze at its end"
    with scenarios {
  rates = "20.00 21.00 22.00"
  with_clerks(rates, "July 1", rates, "July 1", () => {
    offer = clerk_terms("2027-07-01 to 2047-06-30", rates, "July 1")
    scenarios.write_file("now", clerk_terms("2024-07-01 to 9999-12-31", rates, "July 1"))
    scenarios.write_file("offer", "{offer}\nfreeze steps 2047-06-30 to 2048-06-30")
    scenarios.write_file("promises", "no less than current terms")
    result = run_command("check now offer promises")
    expect result.exit_code == 0
    expect result.stdout.contains("kept  [line 1] no less than current terms")
  })
}

test "the report says whom the sample leaves out, just under its count" with scenarios {
  with_offer(short_offer + "promote Clerk to Lead: same step", () => {
    scenarios.write_file("now", current_terms + "promote Lead to Clerk: step 3")
    lines = run_command(each("check now offer", "check now offer --summary")).stdout.lines()
    expect lines[0].starts_with("Followed ")
    expect lines[1] == "Nobody in the sample is promoted twice, or before the offer starts."
    expect lines[2] == "Not followed, since the offer has no such promotion:"
  })
}

const library_lines = """
  grade Aide: 15.00 16.50 18.00
  grade Clerk: 21.00 22.50 24.00
  grade Lead: 22.50 25.50 27.00
  steps on anniversary

  """

// The terms that most of the roster tests start from.
const library_terms: Text = today_with(library_lines)

const library_offer: Text = offer_until("2028-06-30", library_lines)

fn with_roster(current: Text, offer: Text, members: Text, scene: fn()) {
  with_offer(offer, () => {
    scenarios.write_file("now", current)
    scenarios.write_file("roster.csv", members)
    scene()
  })
}

test "a roster's years are twelve of follow's months, from the offer's first" with scenarios {
  lines = "grade Clerk: 3000.00 3300.00\nsteps on anniversary"
  current = agreement("2024-09-16 to 2027-09-15", lines, hours: "40", pay: "monthly")
  offer = agreement("2027-09-16 to 2028-09-15", lines, hours: "40", pay: "monthly")
    + "\nraise 2% on 2027-09-16"
  with_roster(current, offer, "name,grade,step,hired\nAda,Clerk,1,2027-03-01\n", () => {
    expect run_command("roster now offer roster.csv") == CommandResult {
      exit_code: 0,
      stdout: """
        Followed 1 member from 2027-09-16 to 2028-09-15.

        Year                Offer base pay  Current base pay  Difference  Bonuses
        2027-09 to 2028-08       37,026.00         36,300.00     +726.00     0.00
        2028-09 to 2028-09        1,683.00          1,650.00      +33.00     0.00
        Total                    38,709.00         37,950.00     +759.00     0.00

        Member  Offer base pay  Current base pay  Difference  Bonuses
        Ada          38,709.00         37,950.00     +759.00     0.00

        Found no traps.

        """,
    }
  })
}

test "a bad roster is refused with its file and line, and no report" with scenarios {
  (members, message) = each<(Text, Text)>(
    (
      "name,grade,step,hired\nAda,Clerk,1,2027-01-01\nBen,Aide,3,2015-03-01\nAda,Aide,2,2026-02-01\n",
      "roster.csv:4: Ada is already on line 2",
    ),
    (
      "name,grade,step,hired,hour\nAda,Clerk,1,2027-01-01,20\n",
      "roster.csv:1: expected a column (name, grade, step, hired, hours, promoted, to, reset), "
        + "but found \"hour\"",
    ),
    (
      "name,grade,step,hired,hours\nAda,Clerk,1,2027-03-01,25\nBen,Aide,3,2015-03-01,40.01\n",
      "roster.csv:3: hours has to be above 0, and no more than the full-time 40",
    ),
    ("", "roster.csv: there are no members in it"),
  )

  with_roster(library_terms, library_offer, members, () => {
    expect run_command("roster now offer roster.csv") == refused(message)
  })
}

test "a member's promotion is held to staying put, today's terms and the guarantees"
    with scenarios {
  current = library_terms + "promote Clerk to Lead: at least 10% more"
  offer = library_offer + "promote Clerk to Lead: equal or higher rate, reset anniversary"
  members = """
    name,grade,step,hired,promoted,to
    Ada,Clerk,2,2026-01-01,2027-10-01,Lead
    Ben,Clerk,2,2026-01-01,,
    """
  with_roster(current, offer, members, () => {
    scenarios.write_file(
      "promises",
      """
        no losing promotions for Clerk
        promotion gains at least 4% for Clerk
        promotion gains at least 4% for Aide
        """,
    )
    expect run_command("roster now offer roster.csv promises") == CommandResult {
      exit_code: 1,
      stdout: """
        Followed 2 members from 2027-07-01 to 2028-06-30.

        Year                Offer base pay  Current base pay  Difference  Bonuses
        2027-07 to 2028-06       95,160.00        101,400.00   -6,240.00     0.00
        Total                    95,160.00        101,400.00   -6,240.00     0.00

        Member  Offer base pay  Current base pay  Difference  Bonuses
        Ada          46,800.00         53,040.00   -6,240.00     0.00
        Ben          48,360.00         48,360.00        0.00     0.00

        Found 3 traps:
          Member  Trap                        From         Rate  Against
          Ada     Promotion loses money       2028-01-01  22.50    24.00
          Ada     Less than current terms     2027-10-01  22.50    25.50
          Ada     Promotion gains too little  2027-10-01  22.50    23.40

        Guarantees, for these members:
          [line 1] no losing promotions for Clerk         broken for 1
          [line 2] promotion gains at least 4% for Clerk  broken for 1
          [line 3] promotion gains at least 4% for Aide   broken for nobody

        """,
    }
  })
}

// The offer cuts the top step for Aides, and adds a bonus.
fn with_cut_for_aides(scene: fn()) {
  offer = library_offer.replace("2028-06-30", "2029-06-30").replace("18.00", "17.25")
    + "raise 4% on 2028-07-01\nbonus 2000.00 prorated on 2027-07-15\n"
  members = "\u{feff}Hired,Name,Grade,Step,Hours\r\n2027-01-01,\"Okafor, Ada\",Clerk,1,\r\n"
    + "2015-03-01,Ben,Aide,3,40\r\n,,,,\r\n2019-09-01,Cy,Aide,3,20\r\n"
  with_roster(library_terms, offer, members, () => {
    scenarios.write_file(
      "promises",
      """
        no pay cuts
        no pay cuts for Clerk
        minimum rate 17.50 from 2028-01-01
        raise of at least 2% by 2028-01-01
        """,
    )
    scene()
  })
}

test "a guarantee counts each member it's broken for, whichever trap is shown" with scenarios {
  with_cut_for_aides(() => {
    expect run_command("roster now offer roster.csv promises") == CommandResult {
      exit_code: 1,
      stdout: """
        Followed 3 members from 2027-07-01 to 2029-06-30.

        Year                Offer base pay  Current base pay  Difference    Bonuses
        2027-07 to 2028-06       99,060.00        101,400.00   -2,340.00  +5,000.00
        2028-07 to 2029-06      106,267.20        104,520.00   +1,747.20       0.00
        Total                   205,327.20        205,920.00     -592.80  +5,000.00

        Member       Offer base pay  Current base pay  Difference    Bonuses
        Ben               73,195.20         74,880.00   -1,684.80  +2,000.00
        Cy                36,597.60         37,440.00     -842.40  +1,000.00
        Okafor, Ada       95,534.40         93,600.00   +1,934.40  +2,000.00

        Found 6 traps:
          Member  Trap                     From         Rate  Against
          Ben     Pay cut                  2027-07-01  17.25    18.00
          Ben     Less than current terms  2027-07-01  17.25    18.00
          Ben     Less than guaranteed     2028-01-01  17.25    18.36
          Cy      Pay cut                  2027-07-01  17.25    18.00
          Cy      Less than current terms  2027-07-01  17.25    18.00
          Cy      Less than guaranteed     2028-01-01  17.25    18.36

        Guarantees, for these members:
          [line 1] no pay cuts                         broken for 2
          [line 2] no pay cuts for Clerk               broken for nobody
          [line 3] minimum rate 17.50 from 2028-01-01  broken for 2
          [line 4] raise of at least 2% by 2028-01-01  broken for 2

        """,
    }
  })
}

fn with_high_hiring_step(scene: fn()) {
  promotion = "promote Clerk to Lead: step 2"
  offer = "{library_offer}hire Clerk at step 3 from 2027-10-01\n{promotion}"
  members = """
    name,grade,step,hired,hours,promoted,to
    Ada,Clerk,1,2027-01-01,,2028-04-01,Lead
    Ben,Clerk,1,2027-01-01,20,,
    Eve,Clerk,,2027-10-01,,,
    Dee,Clerk,,2027-10-01,,,
    """
  with_roster(library_terms + promotion, offer, members, () => {
    scenarios.write_file("promises", "no overtaking for Clerk\nno overtaking for Lead\n")
    scene()
  })
}

test "a member is overtaken before their promotion, by the first of two new hires" with scenarios {
  with_high_hiring_step(() => {
    expect run_command("roster now offer roster.csv promises") == CommandResult {
      exit_code: 1,
      stdout: """
        Followed 4 members from 2027-07-01 to 2028-06-30.

        Year                Offer base pay  Current base pay  Difference  Bonuses
        2027-07 to 2028-06      144,300.00        134,940.00   +9,360.00     0.00
        Total                   144,300.00        134,940.00   +9,360.00     0.00

        Member  Offer base pay  Current base pay  Difference  Bonuses
        Ada          46,800.00         46,800.00        0.00     0.00
        Ben          22,620.00         22,620.00        0.00     0.00
        Eve          37,440.00         32,760.00   +4,680.00     0.00
        Dee          37,440.00         32,760.00   +4,680.00     0.00

        Found 1 trap:
          Member  Trap                  From         Rate  Against
          Ada     Newer hire overtakes  2027-10-01  21.00    24.00  by Eve

        Guarantees, for these members:
          [line 1] no overtaking for Clerk  broken for 1
          [line 2] no overtaking for Lead   broken for nobody

        """,
    }
  })
}

test "a member's pay goes by their reset, and their seniority by their hire" with scenarios {
  members = """
    name,grade,step,hired,reset
    Ada,Lead,1,2010-08-01,2026-04-01
    Ben,Lead,1,2015-02-01,2026-10-01
    Cy,Lead,3,2027-03-01,
    Dee,Lead,1,2005-06-01,2026-09-01
    """
  with_roster(library_terms, library_offer + "raise 0.75 on 2027-07-01", members, () => {
    expect run_command("roster now offer roster.csv") == CommandResult {
      exit_code: 1,
      stdout: """
        Followed 4 members from 2027-07-01 to 2028-06-30.

        Year                Offer base pay  Current base pay  Difference  Bonuses
        2027-07 to 2028-06      214,240.00        208,000.00   +6,240.00     0.00
        Total                   214,240.00        208,000.00   +6,240.00     0.00

        Member  Offer base pay  Current base pay  Difference  Bonuses
        Ada          49,920.00         48,360.00   +1,560.00     0.00
        Ben          53,040.00         51,480.00   +1,560.00     0.00
        Cy           57,720.00         56,160.00   +1,560.00     0.00
        Dee          53,560.00         52,000.00   +1,560.00     0.00

        Found 1 trap:
          Member  Trap                  From         Rate  Against
          Ada     Newer hire overtakes  2027-10-01  23.25    26.25  by Ben, also under current terms

        """,
    }
  })
}

test "a member with no traps is handed their follow table, whatever others meet" with scenarios {
  with_cut_for_aides(() => {
    months = run_command("follow now offer --grade Clerk --step 1 --hired 2027-01-01").stdout
    expect run_command("roster now offer roster.csv promises --member 'Okafor, Ada'")
      == CommandResult { exit_code: 0, stdout: "Okafor, Ada\n{months}\nFound no traps.\n" }
  })
}

test "a member is handed every guarantee that's broken for them, with its trap" with scenarios {
  with_cut_for_aides(() => {
    result = run_command("roster now offer roster.csv promises --member Ben")
    expect result.exit_code == 1
    starts = ["Trap ", "Another ", "  Breaks ", "  On "]
    expect result.stdout.lines().filter(line => starts.any(start => line.starts_with(start))) == [
      "Trap 1: Pay cut (Aide)",
      "  Breaks guarantee [line 1] no pay cuts",
      "  On 2027-07-01 they get 17.25 an hour, down from 18.00 the day before.",
      "Trap 2: Less than current terms (Aide)",
      "  On 2027-07-01 they get 17.25 an hour, but would get 18.00 under the current terms.",
      "Trap 3: Less than guaranteed (Aide)",
      "  Breaks guarantee [line 4] raise of at least 2% by 2028-01-01",
      "  On 2028-01-01 they get 17.25 an hour, but were guaranteed a base rate of 18.36.",
      "Another like trap 3: Less than guaranteed (Aide)",
      "  Breaks guarantee [line 3] minimum rate 17.50 from 2028-01-01",
      "  On 2028-01-01 they get 17.25 an hour, but were guaranteed a base rate of 17.50.",
    ]

    expect result.stdout.count("Clauses responsible:") == 4
    expect result.stdout.count("Total base pay") == 5
  })
}

test "a member's overtaking names the newer hire, and compares their real careers" with scenarios {
  with_high_hiring_step(() => {
    result = run_command("roster now offer roster.csv promises --member Ada")
    expect result.exit_code == 1
    expect result.stdout.cut_text("\nTrap 1: ").1 == """
      Newer hire overtakes (Clerk)
        Breaks guarantee [line 1] no overtaking for Clerk
        Worker: Clerk step 1, hired 2027-01-01, 40 hours a week, promoted to Lead on 2028-04-01
        Newer hire: Eve, New Clerk, hired 2027-10-01, 40 hours a week
        On 2027-10-01 they get 21.00 an hour, but the newer hire gets 24.00.
        They stay behind through 2028-03-31.

        Clauses responsible:
          offer [line 7] grade Clerk: 21.00 22.50 24.00
          offer [line 10] hire Clerk at step 3 from 2027-10-01

                                  Senior  Junior     Senior     Junior
        Month                       rate    rate   base pay   base pay  Difference  What happened
        2027-10 to 2027-12, each   21.00   24.00   3,640.00   4,160.00     -520.00  2027-10-01 Junior: hired on Clerk step 3 [line 10]
        2028-01 to 2028-03, each   22.50   24.00   3,900.00   4,160.00     -260.00  2028-01-01 Senior: step 2 [line 9]
        2028-04 to 2028-06, each   25.50   24.00   4,420.00   4,160.00     +260.00  2028-04-01 Senior: promoted to Lead step 2 [line 11]
        Total base pay                            35,880.00  37,440.00   -1,560.00

      """
    expect run_command("roster now offer roster.csv promises --member Eve").exit_code == 0
  })
}

test "a name that isn't exactly in the roster is refused" with scenarios {
  name = each("ben", "Be", "Ben ", "Ada", "")
  with_cut_for_aides(() => {
    expect run_command("roster now offer roster.csv --member '{name}'")
      == refused("roster.csv: there's no member named \"{name}\"")
  })
}

test "a name can't put control characters in a report" with scenarios {
  members = "name,grade,step,hired\n\"A\nda\",Clerk,1,2027-01-01\nE\u{1b}ve,Clerk,,2027-10-01"
  with_roster(library_terms, library_offer + "hire Clerk at step 3", members, () => {
    printed = run_command("roster now offer roster.csv{each("", " --member 'A\nda'")}").stdout
    expect printed.contains("A\u{fffd}da") and printed.contains("E\u{fffd}ve")
    expect not printed.contains("A\nda") and not printed.contains("\u{1b}")
  })
}

// The offer slows the steps of the 20-hour staff.
fn with_slow_part_time_steps(members: Text, scene: fn()) {
  offer = library_offer.replace("steps on", "[14.1] steps on") + """
    [14.2] steps on anniversary after 24 months for 20 hours
    [13.1] raise 2% on 2028-01-01
    [13.2] bonus 1000.00 prorated on 2027-07-15
    """
  with_roster(library_terms.replace("steps on", "[14.1] steps on"), offer, members, scene)
}

test "a part-timer takes their group's steps, and is paid for their own hours" with scenarios {
  with_slow_part_time_steps("", () => {
    result = run_command("follow now offer --grade Clerk --step 1 --hired 2026-10-01 --hours 22.5")
    expect result == CommandResult {
      exit_code: 0,
      stdout: """
        Clerk step 1, hired 2026-10-01, 22.5 hours a week

                          Offer  Current      Offer    Current
        Month              rate     rate   base pay   base pay  Difference  What happened
        2027-07           21.00    21.00   2,047.50   2,047.50        0.00  2027-07-15 Offer: bonus of 562.50 [13.2]
        2027-08           21.00    21.00   2,047.50   2,047.50        0.00
        2027-09           21.00    21.00   2,047.50   2,047.50        0.00
        2027-10           21.00    22.50   2,047.50   2,193.75     -146.25  2027-10-01 Offer: no step [14.2]
                                                                            2027-10-01 Current: step 2 [14.1]
        2027-11           21.00    22.50   2,047.50   2,193.75     -146.25
        2027-12           21.00    22.50   2,047.50   2,193.75     -146.25
        2028-01           21.42    22.50   2,088.45   2,193.75     -105.30  2028-01-01 Offer: raise [13.1]
        2028-02           21.42    22.50   2,088.45   2,193.75     -105.30
        2028-03           21.42    22.50   2,088.45   2,193.75     -105.30
        2028-04           21.42    22.50   2,088.45   2,193.75     -105.30
        2028-05           21.42    22.50   2,088.45   2,193.75     -105.30
        2028-06           21.42    22.50   2,088.45   2,193.75     -105.30
        Total base pay                    24,815.70  25,886.25   -1,070.55
        One-time bonuses                     562.50       0.00     +562.50

        """,
    }
  })
}

test "someone who's halfway between two groups steps with the higher" with scenarios {
  with_slow_part_time_steps("", () => {
    result = run_command("follow now offer --grade Clerk --step 1 --hired 2026-10-01 --hours 30")
    expect result == CommandResult {
      exit_code: 0,
      stdout: """
        Clerk step 1, hired 2026-10-01, 30 hours a week

                          Offer  Current      Offer    Current
        Month              rate     rate   base pay   base pay  Difference  What happened
        2027-07           21.00    21.00   2,730.00   2,730.00        0.00  2027-07-15 Offer: bonus of 750.00 [13.2]
        2027-08           21.00    21.00   2,730.00   2,730.00        0.00
        2027-09           21.00    21.00   2,730.00   2,730.00        0.00
        2027-10           22.50    22.50   2,925.00   2,925.00        0.00  2027-10-01 Offer: step 2 [14.1]
                                                                            2027-10-01 Current: step 2 [14.1]
        2027-11           22.50    22.50   2,925.00   2,925.00        0.00
        2027-12           22.50    22.50   2,925.00   2,925.00        0.00
        2028-01           22.95    22.50   2,983.50   2,925.00      +58.50  2028-01-01 Offer: raise [13.1]
        2028-02           22.95    22.50   2,983.50   2,925.00      +58.50
        2028-03           22.95    22.50   2,983.50   2,925.00      +58.50
        2028-04           22.95    22.50   2,983.50   2,925.00      +58.50
        2028-05           22.95    22.50   2,983.50   2,925.00      +58.50
        2028-06           22.95    22.50   2,983.50   2,925.00      +58.50
        Total base pay                    34,866.00  34,515.00     +351.00
        One-time bonuses                     750.00       0.00     +750.00

        """,
    }
  })
}

test "a roster takes each member's real hours" with scenarios {
  members = """
    name,grade,step,hired,hours
    Ada,Clerk,1,2026-10-01,29.99
    Ben,Clerk,3,2015-03-01,30
    Cy,Aide,1,2026-09-01,8
    Dee,Aide,3,2019-09-01,40
    """
  with_slow_part_time_steps(members, () => {
    scenarios.write_file("promises", "no less than current terms\n")
    expect run_command("roster now offer roster.csv promises") == CommandResult {
      exit_code: 1,
      stdout: """
        Followed 4 members from 2027-07-01 to 2028-06-30.

        Year                Offer base pay  Current base pay  Difference    Bonuses
        2027-07 to 2028-06      115,007.76        116,143.54   -1,135.78  +2,699.75
        Total                   115,007.76        116,143.54   -1,135.78  +2,699.75

        Member  Offer base pay  Current base pay  Difference    Bonuses
        Ada          33,076.56         34,503.54   -1,426.98    +749.75
        Cy            6,302.40          6,760.00     -457.60    +200.00
        Ben          37,814.40         37,440.00     +374.40    +750.00
        Dee          37,814.40         37,440.00     +374.40  +1,000.00

        Found 2 traps:
          Member  Trap                     From         Rate  Against
          Ada     Less than current terms  2027-10-01  21.00    22.50
          Cy      Less than current terms  2027-09-01  15.00    16.50

        Guarantees, for these members:
          [line 1] no less than current terms  broken for 2

        """,
    }
  })
}

test "a part-timer's handout shows their own hours, and cites their group's line" with scenarios {
  with_slow_part_time_steps("name,grade,step,hired,hours\nAda,Clerk,1,2026-10-01,22.5", () => {
    months = run_command("follow now offer --grade Clerk --step 1 --hired 2026-10-01 --hours 22.5")
    (start, trap) =
      run_command("roster now offer roster.csv --member Ada").stdout.cut_text("\nTrap 1")
    expect start == "Ada\n{months.stdout}"
    expect (try trap).lines().filter(line => line.contains("hours")) == [
      "  Worker: Clerk step 1, hired 2026-10-01, 22.5 hours a week",
      "    offer [14.2] steps on anniversary after 24 months for 20 hours",
    ]
  })
}

test "past steps go by the group, and salaries and bonuses by the member's own hours"
    with scenarios {
  lines = """
    grade Aide: 31200.00 34320.00 37440.00
    grade Clerk: 43680.00 46800.00 49920.00
    steps on anniversary
    steps on anniversary after 24 months for 15 hours
    """
  current = today_with(lines, hours: "37.5, 30, 15", pay: "yearly")
  offer = offer_until("2029-06-30", lines, hours: "37.5, 30, 15", pay: "yearly")
    + "\nraise 3% on 2027-07-01\nbonus 2% on 2027-07-15\nbonus 500.00 on 2028-07-15"
  members = """
    name,grade,step,hired,hours
    Ada,Clerk,2,2024-10-01,22.49
    Ben,Aide,2,2025-10-01,22.5
    Cy,Aide,,2028-01-10,36
    """
  with_roster(current, offer, members, () => {
    expect run_command("roster now offer roster.csv") == CommandResult {
      exit_code: 0,
      stdout: """
        Followed 3 members from 2027-07-01 to 2029-06-30.

        Year                Offer base pay  Current base pay  Difference    Bonuses
        2027-07 to 2028-06       66,244.34         64,314.87   +1,929.47  +1,002.39
        2028-07 to 2029-06       85,811.43         83,312.03   +2,499.40  +1,500.00
        Total                   152,055.77        147,626.90   +4,428.87  +2,502.39

        Member  Offer base pay  Current base pay  Difference    Bonuses
        Ben          45,793.80         44,460.00   +1,333.80    +924.20
        Cy           46,997.36         45,628.49   +1,368.87    +500.00
        Ada          59,264.61         57,538.41   +1,726.20  +1,078.19

        Found no traps.

        """,
    }
  })
}

fn with_part_time_hire(senior_hours: Str, junior_hours: Str, scene: fn()) {
  members = """
    name,grade,step,hired,hours
    Ada,Clerk,1,2027-03-01,{senior_hours}
    Ben,Clerk,,2028-02-01,{junior_hours}
    """
  with_roster(library_terms, library_offer + "hire Clerk at step 3 from 2028-01-01", members, scene)
}

test "a part-timer is overtaken by a newer hire on the same hours" with scenarios {
  with_part_time_hire("25", "25", () => {
    expect run_command("roster now offer roster.csv") == CommandResult {
      exit_code: 1,
      stdout: """
        Followed 2 members from 2027-07-01 to 2028-06-30.

        Year                Offer base pay  Current base pay  Difference  Bonuses
        2027-07 to 2028-06       40,950.00         39,325.00   +1,625.00     0.00
        Total                    40,950.00         39,325.00   +1,625.00     0.00

        Member  Offer base pay  Current base pay  Difference  Bonuses
        Ada          27,950.00         27,950.00        0.00     0.00
        Ben          13,000.00         11,375.00   +1,625.00     0.00

        Found 1 trap:
          Member  Trap                  From         Rate  Against
          Ada     Newer hire overtakes  2028-02-01  21.00    24.00  by Ben

        """,
    }
  })
}

test "nobody is overtaken by a newer hire who only shares their group" with scenarios {
  (senior, junior) = each(("25", "20"), ("20", "25"), ("25", "24.99"), ("30", "40"), ("40", "30"))
  with_part_time_hire(senior, junior, () => {
    result = run_command("roster now offer roster.csv{each("", " --member Ada")}")
    expect result.exit_code == 0 and result.stdout.ends_with("Found no traps.\n")
  })
}

fn with_pages_made_clerks(placement: Str, rows: Str, scene: fn()) {
  clerks = "grade Clerk: 20.00 21.00 22.00\nsteps on anniversary"
  current = today_with("{clerks}\ngrade Page: 19.00 20.00")
  offer = offer_until("2029-06-30", "{clerks}\nmove Page to Clerk: {placement}")
  with_roster(current, offer, roster_header + rows, () => {
    scenarios.write_file("promises", "no overtaking\n")
    scene()
  })
}

test "a newer hire who's moved into a grade overtakes from equal pay" with scenarios {
  rows = "Ada,Clerk,1,2015-03-01,40,,,2027-02-01\nBen,Page,2,2025-09-01,40,,,"
  with_pages_made_clerks("nearest rate", rows, () => {
    expect run_command("roster now offer roster.csv promises") == CommandResult {
      exit_code: 1,
      stdout: """
        Followed 2 members from 2027-07-01 to 2029-06-30.

        Year                Offer base pay  Current base pay  Difference  Bonuses
        2027-07 to 2028-06       85,800.03         84,066.73   +1,733.30     0.00
        2028-07 to 2029-06       89,959.95         86,146.69   +3,813.26     0.00
        Total                   175,759.98        170,213.42   +5,546.56     0.00

        Member  Offer base pay  Current base pay  Difference  Bonuses
        Ada          87,013.34         87,013.34        0.00     0.00
        Ben          88,746.64         83,200.08   +5,546.56     0.00

        Found 1 trap:
          Member  Trap                  From         Rate  Against
          Ada     Newer hire overtakes  2027-09-01  20.00    21.00  by Ben

        Guarantees, for these members:
          [line 1] no overtaking  broken for 1

        """,
    }
  })
}

test "a member who's moved in isn't overtaken by those who were there first" with scenarios {
  rows = """
    Cy,Page,2,2015-03-01,40,,,
    Dee,Clerk,1,2026-09-01,40,,,
    Eve,Page,2,2010-01-01,20,,,2026-02-01
    Fay,Page,2,2025-09-01,20,,,
    """
  with_pages_made_clerks("nearest rate", rows, () => {
    expect run_command("roster now offer roster.csv promises") == CommandResult {
      exit_code: 0,
      stdout: """
        Followed 4 members from 2027-07-01 to 2029-06-30.

        Year                Offer base pay  Current base pay  Difference  Bonuses
        2027-07 to 2028-06      128,526.67        126,533.30   +1,993.37     0.00
        2028-07 to 2029-06      134,766.67        128,613.26   +6,153.41     0.00
        Total                   263,293.34        255,146.56   +8,146.78     0.00

        Member  Offer base pay  Current base pay  Difference  Bonuses
        Dee          88,746.64         88,746.64        0.00     0.00
        Eve          43,506.66         41,599.92   +1,906.74     0.00
        Fay          44,373.36         41,599.92   +2,773.44     0.00
        Cy           86,666.68         83,200.08   +3,466.60     0.00

        Found no traps.

        Guarantees, for these members:
          [line 1] no overtaking  broken for nobody

        """,
    }
  })
}

test "check doesn't say that a grade's own workers overtake those who are moved in" with scenarios {
  with_pages_made_clerks("step 1, reset anniversary", "", () => {
    scenarios.write_file(
      "now",
      today_with("grade Clerk: 20.00 21.00 22.00\nsteps on anniversary\ngrade Page: 20.00"),
    )
    expect run_command("check now offer promises").stdout.contains("kept  [line 1] no overtaking")
  })
}

const today_mark = "also under current terms"
const today_sentence = "The current terms have this trap for them too."

test "a cut isn't excused by one that today's terms give on another day" with scenarios {
  rest = "grade Lead: 21.50 23.00 24.00\nsteps on anniversary\npromote Clerk to Lead:"
  current = today_with("grade Clerk: 20.00 21.00 22.00\n{rest} step 1")
  offer = offer_until("2028-06-30", "grade Clerk: 20.00 21.00 21.00\n{rest} next higher rate")
  rows = "Ada,Clerk,3,2015-03-01,40,,,\nBen,Clerk,3,2015-03-01,40,2028-03-01,Lead,"
  with_roster(current, offer, roster_header + rows, () => {
    expect run_command("roster now offer roster.csv") == CommandResult {
      exit_code: 1,
      stdout: """
        Followed 2 members from 2027-07-01 to 2028-06-30.

        Year                Offer base pay  Current base pay  Difference  Bonuses
        2027-07 to 2028-06       87,706.68         91,173.28   -3,466.60     0.00
        Total                    87,706.68         91,173.28   -3,466.60     0.00

        Member  Offer base pay  Current base pay  Difference  Bonuses
        Ada          43,680.00         45,759.96   -2,079.96     0.00
        Ben          44,026.68         45,413.32   -1,386.64     0.00

        Found 4 traps:
          Member  Trap                     From         Rate  Against
          Ada     Pay cut                  2027-07-01  21.00    22.00
          Ada     Less than current terms  2027-07-01  21.00    22.00
          Ben     Pay cut                  2027-07-01  21.00    22.00
          Ben     Less than current terms  2027-07-01  21.00    22.00

        """,
    }

    handed = run_command("roster now offer roster.csv --member Ben").stdout
    expect handed.contains("Trap 1: Pay cut") and not handed.contains(today_sentence)
  })
}

fn with_lower_pay_for_leads(clerk_rates: Str, rows: Str, scene: fn()) {
  lines = """
    grade Clerk: {clerk_rates}
    grade Lead: 22.00
    steps on anniversary
    promote Clerk to Lead: step 1
    """
  offer = offer_until("2028-06-30", lines.replace("Lead: 22.00", "Lead: 21.00"))
  with_roster(today_with(lines), offer, roster_header + rows, scene)
}

test "a trap is only excused by one that's at least half as large today" with scenarios {
  rows = """
    Ada,Clerk,1,2027-03-01,40,2027-10-01,Lead,
    Ben,Clerk,2,2026-03-01,40,2027-10-01,Lead,
    Cy,Clerk,3,2025-03-01,40,2027-10-01,Lead,
    """
  with_lower_pay_for_leads("22.01 22.99 23.00", rows, () => {
    expect run_command("roster now offer roster.csv") == CommandResult {
      exit_code: 1,
      stdout: """
        Followed 3 members from 2027-07-01 to 2028-06-30.

        Year                Offer base pay  Current base pay  Difference  Bonuses
        2027-07 to 2028-06      133,640.01        138,319.92   -4,679.91     0.00
        Total                   133,640.01        138,319.92   -4,679.91     0.00

        Member  Offer base pay  Current base pay  Difference  Bonuses
        Ada          44,205.21         45,765.18   -1,559.97     0.00
        Ben          44,714.79         46,274.76   -1,559.97     0.00
        Cy           44,720.01         46,279.98   -1,559.97     0.00

        Found 9 traps:
          Member  Trap                     From         Rate  Against
          Ada     Pay cut                  2027-10-01  21.00    22.01
          Ada     Promotion loses money    2027-10-01  21.00    22.01
          Ada     Less than current terms  2027-10-01  21.00    22.00
          Ben     Pay cut                  2027-10-01  21.00    22.99
          Ben     Promotion loses money    2027-10-01  21.00    22.99
          Ben     Less than current terms  2027-10-01  21.00    22.00
          Cy      Pay cut                  2027-10-01  21.00    23.00  also under current terms
          Cy      Promotion loses money    2027-10-01  21.00    23.00  also under current terms
          Cy      Less than current terms  2027-10-01  21.00    22.00

        """,
    }

    expect ["Ada", "Ben", "Cy"].map(name => {
      run_command("roster now offer roster.csv --member {name}").stdout.count(today_sentence)
    }) == [0, 0, 2]
  })
}

test "check only excuses a trap that's at least half as large today" with scenarios {
  (rate, marks) = each(("22.01", 0), ("22.99", 0), ("23.00", 2))
  with_lower_pay_for_leads(rate, "", () => {
    lines = run_command("check now offer").stdout.lines()
    expect lines.count(line => line.ends_with(today_mark)) == marks
    expect lines.count(line => line.ends_with(today_sentence)) == marks
  })
}

fn with_new_scale(rates: Str, more_lines: Str, scene: fn()) {
  current = today_with("grade Clerk: 20.00 21.00 22.00\nsteps on anniversary")
  lines = "[App. A] grade Clerk: {rates}\nsteps on anniversary\n{more_lines}"
  members = "name,grade,step,hired\nAda,Clerk,3,2015-03-01"
  with_roster(current, offer_until("2027-09-30", lines), members, scene)
}

test "a new scale has a line if it changes the worker's rate" with scenarios {
  with_new_scale("20.00 21.00 21.50", "", () => {
    expect run_command("follow now offer --grade Clerk --step 3 --hired 2015-03-01")
      == CommandResult {
        stdout: """
          Clerk step 3, hired 2015-03-01, 40 hours a week

                          Offer  Current      Offer    Current
          Month            rate     rate   base pay   base pay  Difference  What happened
          2027-07         21.50    22.00   3,726.67   3,813.33      -86.66  2027-07-01 Offer: new scale [App. A]
          2027-08         21.50    22.00   3,726.67   3,813.33      -86.66
          2027-09         21.50    22.00   3,726.67   3,813.33      -86.66
          Total base pay                  11,180.01  11,439.99     -259.98

          """,
      }

    for command in ["check now offer", "roster now offer roster.csv --member Ada"] {
      printed = run_command(command).stdout
      expect printed.count("2027-07-01 Offer: new scale [App. A]")
        == printed.count("Total base pay")
    }
  })
}

test "a new scale has no line if the worker's rate is the same" with scenarios {
  with_new_scale("20.00 21.00 21.50", "[13.1] raise 2% on 2027-08-01", () => {
    expect run_command("follow now offer --grade Clerk --step 2 --hired 2026-03-01")
      == CommandResult {
        stdout: """
          Clerk step 2, hired 2026-03-01, 40 hours a week

                          Offer  Current      Offer    Current
          Month            rate     rate   base pay   base pay  Difference  What happened
          2027-07         21.00    21.00   3,640.00   3,640.00        0.00
          2027-08         21.42    21.00   3,712.80   3,640.00      +72.80  2027-08-01 Offer: raise [13.1]
          2027-09         21.42    21.00   3,712.80   3,640.00      +72.80
          Total base pay                  11,065.60  10,920.00     +145.60

          """,
      }
  })
}

test "a new scale goes by the rate before its raises, and comes where a move would" with scenarios {
  (new_scale, raise) = ("new scale [App. A]", "raise [13.1]")
  (top_rate, order, events) = each<(Text, Text, List<Str>)>(
    ("22.50", "raise, step", [new_scale, raise]),
    ("21.50", "raise, step", [new_scale, raise]),
    ("21.50", "raise, move, step", [raise, new_scale]),
    ("22.00", "raise, move, step", [raise]),
  )

  with_new_scale("20.00 21.00 {top_rate}", "[13.1] raise 0.50 on 2027-07-01", () => {
    scenarios.write_file(
      "offer",
      (scenarios.read_file("offer") else panic("it's there")).replace("raise, step", order),
    )
    printed = run_command("follow now offer --grade Clerk --step 3 --hired 2015-03-01").stdout
    expect printed.lines().filter_map(line => line.cut_text(" 2027-07-01 Offer: ").1) == events
  })
}

// The lines under "Clauses responsible" in the first trap with this title.
fn responsible_for(title: Str, printed: Str) -> List<Text> {
  trap = printed.cut_text(": {title}\n").1 else panic("there's such a trap")
  clauses = trap.cut_text("Clauses responsible:\n").1 else panic("every trap has its clauses")
  lines = clauses.lines()
  lines[..lines.find_where(line => not line.starts_with("    ")) else lines.size].map(
    line => Text(line.trim())
  )
}

// The offer only changes the order, so that a step comes before a promotion.
fn with_steps_first(ben: Str, scene: fn()) {
  lines = """
    grade Clerk: 22.00 23.00
    grade Technician: 21.50 22.50 23.50
    steps on anniversary
    promote Clerk to Technician: next higher rate, reset anniversary
    """
  current = today_with(lines).replace("step, promotion", "promotion, step")
  rows = "Ada,Technician,2,2026-03-01,40,,,\nBen,{ben}"
  with_roster(current, offer_until("2029-06-30", lines), roster_header + rows, scene)
}

test "the order is cited when it lets a newer hire overtake" with scenarios {
  with_steps_first("Clerk,1,2026-10-01,40,2027-10-01,Technician,", () => {
    months = run_command("follow now offer --grade Technician --step 2 --hired 2026-03-01").stdout
    trap = """
      Trap 1: Newer hire overtakes (Technician)
        Worker: Technician step 2, hired 2026-03-01, 40 hours a week
        Newer hire: Ben, Clerk step 1, hired 2026-10-01, 40 hours a week, promoted to Technician on 2027-10-01
        On 2027-10-01 they get 22.50 an hour, but the newer hire gets 23.50.
        They stay behind through 2028-02-29.

        Clauses responsible:
          offer [line 5] order raise, step, promotion
          offer [line 7] grade Technician: 21.50 22.50 23.50
          offer [line 8] steps on anniversary
          offer [line 9] promote Clerk to Technician: next higher rate, reset anniversary

                                  Senior  Junior     Senior     Junior
        Month                       rate    rate   base pay   base pay  Difference  What happened
        2027-07 to 2027-09, each   22.50   22.00   3,900.00   3,813.33      +86.67
        2027-10 to 2028-02, each   22.50   23.50   3,900.00   4,073.33     -173.33  2027-10-01 Junior: step 2 [line 8]
                                                                                    2027-10-01 Junior: promoted to Technician step 3 [line 9]
        2028-03 to 2029-06, each   23.50   23.50   4,073.33   4,073.33        0.00  2028-03-01 Senior: step 3 [line 8]
        Total base pay                            96,373.28  96,979.92     -606.64

      """
    expect run_command("roster now offer roster.csv --member Ada")
      == CommandResult { exit_code: 1, stdout: "Ada\n{months}\n{trap}" }
    expect run_command("check now offer").stdout
      .split_text("\nTrap ")
      .any(text => text.contains("Newer hire: ") and text.contains("offer [line 5] order raise"))
  })
}

test "the order isn't cited when the newer hire would overtake anyway" with scenarios {
  with_steps_first("Technician,2,2026-10-01,40,,,", () => {
    printed = run_command("roster now offer roster.csv --member Ada").stdout
    expect printed.contains("Trap 1: Newer hire overtakes") and not printed.contains("[line 5]")
  })
}

const page_move = "offer [line 8] move Page to Clerk: nearest rate"

fn with_pages_moved(more_lines: Str, rows: Str, scene: fn()) {
  clerks = "grade Clerk: 20.00 21.00 22.00 23.00"
  current = today_with("{clerks}\ngrade Page: 21.00 22.00\nsteps on anniversary")
  lines = "{clerks}\nsteps on anniversary\nmove Page to Clerk: nearest rate\n{more_lines}"
  with_roster(current, offer_until("2029-06-30", lines), roster_header + rows, scene)
}

test "a move is cited when it lets a newer hire overtake" with scenarios {
  rows = "Ada,Clerk,3,2025-03-01,40,,,\nBen,Page,2,2025-09-01,40,,,"
  with_pages_moved("", rows, () => {
    months = run_command("follow now offer --grade Clerk --step 3 --hired 2025-03-01").stdout
    trap = """
      Trap 1: Newer hire overtakes (Clerk)
        Worker: Clerk step 3, hired 2025-03-01, 40 hours a week
        Newer hire: Ben, Page step 2, hired 2025-09-01, 40 hours a week
        On 2027-09-01 they get 22.00 an hour, but the newer hire gets 23.00.
        They stay behind through 2028-02-29.

        Clauses responsible:
          offer [line 6] grade Clerk: 20.00 21.00 22.00 23.00
          offer [line 7] steps on anniversary
          offer [line 8] move Page to Clerk: nearest rate

                                  Senior  Junior     Senior     Junior
        Month                       rate    rate   base pay   base pay  Difference  What happened
        2027-07 to 2027-08, each   22.00   22.00   3,813.33   3,813.33        0.00  2027-07-01 Junior: moved to Clerk step 3 [line 8]
        2027-09 to 2028-02, each   22.00   23.00   3,813.33   3,986.67     -173.34  2027-09-01 Junior: step 4 [line 7]
        2028-03 to 2029-06, each   23.00   23.00   3,986.67   3,986.67        0.00  2028-03-01 Senior: step 4 [line 7]
        Total base pay                            94,293.36  95,333.40   -1,040.04

      """
    expect run_command("roster now offer roster.csv --member Ada")
      == CommandResult { exit_code: 1, stdout: "Ada\n{months}\n{trap}" }
  })
}

test "a move is cited when it lowers a new hire's pay" with scenarios {
  with_pages_moved("", "Cy,Page,,2027-09-01,40,,,", () => {
    printed = run_command(each("check now offer", "roster now offer roster.csv --member Cy")).stdout
    expect responsible_for("Less than current terms (Clerk)", printed).has(page_move)
  })
}

test "a new hire's move is only cited if their old grade would escape the trap" with scenarios {
  (more_lines, promise, is_cited) = each(
    ("", "minimum rate 20.50", true),
    ("", "minimum rate 21.50", false),
    ("", "minimum rate 21.50 for Clerk", true),
    ("raise 0.50 on 2027-07-01", "minimum rate 21.50", true),
    ("raise 0.50 on 2027-07-01 for Clerk", "minimum rate 21.50", false),
  )

  with_pages_moved(more_lines, "Cy,Page,,2027-09-01,40,,,", () => {
    scenarios.write_file("promises", promise)
    printed = run_command("roster now offer roster.csv promises --member Cy").stdout
    expect responsible_for("Less than guaranteed (Clerk)", printed).has(page_move) == is_cited
  })
}

const example_current: [u8] = embed "../examples/current.txt"
const example_offer: [u8] = embed "../examples/offer.txt"
const example_guarantees: [u8] = embed "../examples/guarantees.txt"

test "the example files have nine traps, and break three guarantees" with scenarios {
  files = [("now", example_current), ("offer", example_offer), ("promises", example_guarantees)]
  scenarios.run(main, autostart: false, files: files, () => {
    result = run_command("check now offer promises --summary")
    expect result == CommandResult {
      exit_code: 1,
      stdout: """
        Followed 22,576 sample careers from 2027-07-01 to 2030-06-30.
        Nobody in the sample is promoted twice, or before the offer starts.

        Found 9 traps:
              Trap                        Grade       Clause    Careers
          1.  Pay cut                     Assistant   [App. B]       72
          2.  Promotion loses money       Technician  [15.2]      1,558
          3.  Newer hire overtakes        Clerk       [14.1]      7,014
          4.  Newer hire overtakes        Technician  [14.1]      6,226
          5.  Newer hire overtakes        Technician  [14.2]     12,764
          6.  Less than current terms     Assistant   [App. B]       82
          7.  Less than current terms     Technician  [15.2]      6,832
          8.  Less than guaranteed        Assistant   [App. B]       72
          9.  Promotion gains too little  Technician  [15.2]      7,534

        Guarantees, in the sample careers:
          BROKEN  [Letter 1] no pay cuts                         see trap 1
          BROKEN  [Letter 2] raise of at least 3% by 2027-10-01  see trap 8
          kept    [Letter 3] minimum rate 18.00 from 2028-01-01
          BROKEN  [May 12] promotion gains at least 4%           see trap 9

        """,
    }
  })
}

test "a trap lists the clauses of its other careers apart from its example's" with scenarios {
  current = today_with("""
    grade Clerk: 20.00 21.00
    grade Lead: 25.00
    steps on July 1
    hire Clerk at step 2 from 2027-01-01
    promote Clerk to Lead: step 1
    """)
  offer = offer_until(
    "2027-09-30",
    """
      grade Clerk: 20.00 21.00
      grade Lead: 25.00
      steps on July 1
      hire Clerk at step 2
      raise -2% on 2027-09-01 for Lead
      """,
  )
  with_roster(current, offer, "", () => {
    result = run_command("check now offer")
    expect result == CommandResult {
      exit_code: 1,
      stdout: """
        Followed 218 sample careers from 2027-07-01 to 2027-09-30.
        Not followed, since the offer has no such promotion:
          current [line 10] promote Clerk to Lead: step 1

        Found 2 traps:
              Trap                     Grade  Clause     Careers
          1.  Pay cut                  Lead   [line 10]       84
          2.  Less than current terms  Lead   [line 7]        90

        Trap 1: Pay cut (Lead)
          Worker: Lead step 1, hired 2027-01-01, 40 hours a week
          On 2027-09-01 they get 24.50 an hour, down from 25.00 the day before.
          They stay behind through the end of the offer.

          Clauses responsible:
            offer [line 7] grade Lead: 25.00
            offer [line 10] raise -2% on 2027-09-01 for Lead

                                    Offer  Current      Offer    Current
          Month                      rate     rate   base pay   base pay  Difference  What happened
          2027-07 to 2027-08, each  25.00    25.00   4,333.33   4,333.33        0.00
          2027-09                   24.50    25.00   4,246.67   4,333.33      -86.66  2027-09-01 Offer: raise [line 10]
          Total base pay                            12,913.33  12,999.99      -86.66

        Trap 2: Less than current terms (Lead)
          Worker: Lead step 1, hired 2027-01-01, 40 hours a week
          On 2027-09-01 they get 24.50 an hour, but would get 25.00 under the current terms.
          They stay behind through the end of the offer.

          Clauses responsible:
            offer [line 7] grade Lead: 25.00
            offer [line 10] raise -2% on 2027-09-01 for Lead
          In other careers, also:
            current [line 7] grade Lead: 25.00

                                    Offer  Current      Offer    Current
          Month                      rate     rate   base pay   base pay  Difference  What happened
          2027-07 to 2027-08, each  25.00    25.00   4,333.33   4,333.33        0.00
          2027-09                   24.50    25.00   4,246.67   4,333.33      -86.66  2027-09-01 Offer: raise [line 10]
          Total base pay                            12,913.33  12,999.99      -86.66

        """,
    }
  })
}

test "a raise is listed even while protected pay hides it" with scenarios {
  current =
    today_with("grade Page: 20.00 21.00\nsteps on anniversary").replace("half up", "half even")
  offer = offer_until(
    "2027-10-31",
    """
      grade Aide: 19.00 20.50
      steps on anniversary
      move Page to Aide: steps 1 2, protect pay
      raise 1% on 2027-08-01
      raise 2% on 2027-10-01
      """,
  ).replace("half up", "half even")
  with_roster(current, offer, "", () => {
    result = run_command("follow now offer --grade Page --step 2 --hired 2020-03-01")
    expect result == CommandResult {
      stdout: """
        Page step 2, hired 2020-03-01, 40 hours a week

                        Offer  Current      Offer    Current
        Month            rate     rate   base pay   base pay  Difference  What happened
        2027-07         21.00    21.00   3,640.00   3,640.00        0.00  2027-07-01 Offer: moved to Aide step 2 [line 8]
        2027-08         21.00    21.00   3,640.00   3,640.00        0.00  2027-08-01 Offer: raise [line 9]
        2027-09         21.00    21.00   3,640.00   3,640.00        0.00
        2027-10         21.11    21.00   3,659.07   3,640.00      +19.07  2027-10-01 Offer: raise [line 10]
        Total base pay                  14,579.07  14,560.00      +19.07

        """,
    }
  })
}

test "a salary is rounded up to its unit, and a frozen step is listed" with scenarios {
  lines = "grade Clerk: 3000 3150\nsteps on first of month"
  changes = "freeze steps 2027-09-01 to 2027-09-30\nraise 1.01% on 2027-10-01"
  current = today_with(lines, pay: "monthly").replace("half up to 0.01", "up to 1.00")
  offer = offer_until("2027-10-31", "{lines}\n{changes}", pay: "monthly")
    .replace("half up to 0.01", "up to 1.00")
  with_roster(current, offer, "", () => {
    result = run_command("follow now offer --grade Clerk --step 1 --hired 2026-08-15")
    expect result == CommandResult {
      stdout: """
        Clerk step 1, hired 2026-08-15, 40 hours a week

                           Offer   Current      Offer    Current
        Month               rate      rate   base pay   base pay  Difference  What happened
        2027-07         3,000.00  3,000.00   3,000.00   3,000.00        0.00
        2027-08         3,000.00  3,000.00   3,000.00   3,000.00        0.00
        2027-09         3,000.00  3,150.00   3,000.00   3,150.00     -150.00  2027-09-01 Offer: no step [line 8]
                                                                              2027-09-01 Current: step 2 [line 7]
        2027-10         3,031.00  3,150.00   3,031.00   3,150.00     -119.00  2027-10-01 Offer: raise [line 9]
        Total base pay                      12,031.00  12,300.00     -269.00

        """,
    }
  })
}

test "a new job that takes an old one's name has only the offer's columns" with scenarios {
  current = today_with("grade Clerk: 20.00 21.00\nsteps on anniversary")
  offer = offer_until(
    "2027-09-30",
    """
      grade Clerk: 18.00 19.00
      grade Officer: 20.00 21.00
      steps on anniversary
      move Clerk to Officer: same step
      """,
  )
  with_roster(current, offer, "", () => {
    result = run_command("follow now offer --grade Clerk --offered --hired 2027-08-16")
    expect result == CommandResult {
      stdout: """
        New Clerk, hired 2027-08-16, 40 hours a week
        The current terms have no such career.

                        Offer     Offer
        Month            rate  base pay  What happened
        2027-08         18.00  1,610.32  2027-08-16 Offer: hired on Clerk step 1 [line 6]
        2027-09         18.00  3,120.00
        Total base pay         4,730.32

        """,
    }
  })
}

test "one of today's workers gets a table for each promotion that's merged" with scenarios {
  current = today_with("""
    grade Clerk: 21.00
    grade Lead: 22.50
    grade Chief: 24.00
    steps on anniversary
    promote Clerk to Lead: step 1
    promote Clerk to Chief: step 1
    """)
  offer = offer_until(
    "2027-08-31",
    """
      grade Clerk: 21.00
      grade Lead: 22.50 24.00
      steps on anniversary
      move Chief to Lead: step 2
      promote Clerk to Lead: step 1
      """,
  )
  with_roster(current, offer, "", () => {
    worker = "--grade Clerk --step 1 --hired 2027-03-01 --promoted 2027-08-01 --to Lead"
    result = run_command("follow now offer {worker}")
    expect result == CommandResult {
      stdout: """
        Clerk step 1, hired 2027-03-01, 40 hours a week, promoted to Lead on 2027-08-01 (to Lead under the current terms)

                        Offer  Current     Offer   Current
        Month            rate     rate  base pay  base pay  Difference  What happened
        2027-07         21.00    21.00  3,640.00  3,640.00        0.00
        2027-08         22.50    22.50  3,900.00  3,900.00        0.00  2027-08-01 Offer: promoted to Lead step 1 [line 10]
                                                                        2027-08-01 Current: promoted to Lead step 1 [line 10]
        Total base pay                  7,540.00  7,540.00        0.00

        Clerk step 1, hired 2027-03-01, 40 hours a week, promoted to Lead on 2027-08-01 (to Chief under the current terms)

                        Offer  Current     Offer   Current
        Month            rate     rate  base pay  base pay  Difference  What happened
        2027-07         21.00    21.00  3,640.00  3,640.00        0.00
        2027-08         22.50    24.00  3,900.00  4,160.00     -260.00  2027-08-01 Offer: promoted to Lead step 1 [line 10]
                                                                        2027-08-01 Current: promoted to Chief step 1 [line 11]
        Total base pay                  7,540.00  7,800.00     -260.00

        """,
    }
  })
}

test "a grade that's kept by undoing a move only gets the raises that name no grade"
    with scenarios {
  current = today_with("""
    grade Clerk: 21.00 22.50
    grade Page: 21.00 22.00
    steps on anniversary
    """)
  offer = offer_until(
    "2027-09-30",
    """
      grade Clerk: 20.50 22.50
      steps on anniversary
      move Page to Clerk: nearest rate
      raise 0.50 on 2027-07-01
      """,
  )
  with_roster(current, offer, "name,grade,step,hired\nCy,Page,,2027-08-01\n", () => {
    scenarios.write_file("promises", "minimum rate 21.50\nminimum rate 24.00 from 2027-09-01\n")
    command = "roster now offer roster.csv promises --member Cy"
    stdout = """
      Cy
      New Page, hired 2027-08-01, 40 hours a week

                      Offer  Current     Offer   Current
      Month            rate     rate  base pay  base pay  Difference  What happened
      2027-08         21.00    21.00  3,640.00  3,640.00        0.00  2027-08-01 Offer: hired on Clerk step 1 [line 6]
                                                                      2027-08-01 Current: hired on Page step 1 [line 7]
      2027-09         21.00    21.00  3,640.00  3,640.00        0.00
      Total base pay                  7,280.00  7,280.00        0.00

      Trap 1: Less than guaranteed (Clerk)
        Breaks guarantee [line 1] minimum rate 21.50
        Worker: New Page, hired 2027-08-01, 40 hours a week
        On 2027-08-01 they get 21.00 an hour, but were guaranteed a base rate of 21.50.
        They stay behind through the end of the offer.

        Clauses responsible:
          offer [line 4] round half up to 0.01
          offer [line 6] grade Clerk: 20.50 22.50
          offer [line 8] move Page to Clerk: nearest rate
          offer [line 9] raise 0.50 on 2027-07-01

                                  Offer  Current     Offer   Current
        Month                      rate     rate  base pay  base pay  Difference  What happened
        2027-08 to 2027-09, each  21.00    21.00  3,640.00  3,640.00        0.00  2027-08-01 Offer: hired on Clerk step 1 [line 6]
                                                                                  2027-08-01 Current: hired on Page step 1 [line 7]
        Total base pay                            7,280.00  7,280.00        0.00

      Another like trap 1: Less than guaranteed (Clerk)
        Breaks guarantee [line 2] minimum rate 24.00 from 2027-09-01
        Worker: New Page, hired 2027-08-01, 40 hours a week
        On 2027-09-01 they get 21.00 an hour, but were guaranteed a base rate of 24.00.
        They stay behind through the end of the offer.

        Clauses responsible:
          offer [line 4] round half up to 0.01
          offer [line 6] grade Clerk: 20.50 22.50
          offer [line 9] raise 0.50 on 2027-07-01

                                  Offer  Current     Offer   Current
        Month                      rate     rate  base pay  base pay  Difference  What happened
        2027-08 to 2027-09, each  21.00    21.00  3,640.00  3,640.00        0.00  2027-08-01 Offer: hired on Clerk step 1 [line 6]
                                                                                  2027-08-01 Current: hired on Page step 1 [line 7]
        Total base pay                            7,280.00  7,280.00        0.00

      """
    expect run_command(command) == CommandResult { exit_code: 1, stdout }

    raise = "raise 0.50 on 2027-07-01"
    scenarios.write_file("offer", "{offer} for Clerk")
    expect run_command(command) == CommandResult {
      exit_code: 1,
      stdout: stdout.replace("    {page_move}\n", "").replace(raise, "{raise} for Clerk"),
    }
  })
}
