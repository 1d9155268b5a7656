// Runs `follow` on a simulated machine.
import server/scenarios { CommandResult, run_command }
import ./commands {
  biennial, clerk_terms, refused, short_offer, with_clerks, with_new_scale, with_offer,
  with_slow_part_time_steps, with_terms,
}
import ./fixtures { current_terms, fair_offer, offer_until, today_with }

// The table

test "follow prints every month, with bonuses apart" with scenarios {
  offer = short_offer + "[5] raise 3% on 2027-09-01\n[6] bonus 500 on 2027-09-15"
  with_offer(offer, () => {
    result = run_command("follow now offer --grade clerk --step 2 --hired 2026-03-15")
    expect result.exit_code == 0
    expect result.stdout == """
      Clerk step 2, hired 2026-03-15, 40 hours a week

                        Offer  Current      Offer    Current
      Month              rate     rate   base pay   base pay  Difference  What happened
      2027-07           21.00    21.00   3,640.00   3,640.00        0.00
      2027-08           21.00    21.00   3,640.00   3,640.00        0.00
      2027-09           21.63    21.00   3,749.20   3,640.00     +109.20  2027-09-01 Offer: raise [5]
                                                                          2027-09-15 Offer: bonus of 500.00 [6]
      2027-10           21.63    21.00   3,749.20   3,640.00     +109.20
      Total base pay                    14,778.40  14,560.00     +218.40
      One-time bonuses                     500.00       0.00     +500.00

      """
  })
}

test "follow gives a new top step on the first anniversary after the wait" with scenarios {
  rates = "20.00 21.00 22.00"
  with_clerks(rates, biennial, "{rates} 23.00", biennial, () => {
    scenarios.write_file(
      "offer",
      clerk_terms("2027-07-01 to 2028-06-30", "{rates} 23.00", biennial),
    )
    expect run_command("follow now offer --grade Clerk --step 3 --hired 2012-06-01")
      == CommandResult {
        stdout: """
          Clerk step 3, hired 2012-06-01, 40 hours a week

                          Offer  Current      Offer    Current
          Month            rate     rate   base pay   base pay  Difference  What happened
          2027-07         22.00    22.00   3,813.33   3,813.33        0.00
          2027-08         22.00    22.00   3,813.33   3,813.33        0.00
          2027-09         22.00    22.00   3,813.33   3,813.33        0.00
          2027-10         22.00    22.00   3,813.33   3,813.33        0.00
          2027-11         22.00    22.00   3,813.33   3,813.33        0.00
          2027-12         22.00    22.00   3,813.33   3,813.33        0.00
          2028-01         22.00    22.00   3,813.33   3,813.33        0.00
          2028-02         22.00    22.00   3,813.33   3,813.33        0.00
          2028-03         22.00    22.00   3,813.33   3,813.33        0.00
          2028-04         22.00    22.00   3,813.33   3,813.33        0.00
          2028-05         22.00    22.00   3,813.33   3,813.33        0.00
          2028-06         23.00    22.00   3,986.67   3,813.33     +173.34  2028-06-01 Offer: step 4 [line 7]
          Total base pay                  45,933.30  45,759.96     +173.34

          """,
      }

    expect run_command("follow now offer --grade Clerk --step 3 --hired 2019-08-01")
      == CommandResult {
        stdout: """
          Clerk step 3, hired 2019-08-01, 40 hours a week

                          Offer  Current      Offer    Current
          Month            rate     rate   base pay   base pay  Difference  What happened
          2027-07         22.00    22.00   3,813.33   3,813.33        0.00
          2027-08         23.00    22.00   3,986.67   3,813.33     +173.34  2027-08-01 Offer: step 4 [line 7]
          2027-09         23.00    22.00   3,986.67   3,813.33     +173.34
          2027-10         23.00    22.00   3,986.67   3,813.33     +173.34
          2027-11         23.00    22.00   3,986.67   3,813.33     +173.34
          2027-12         23.00    22.00   3,986.67   3,813.33     +173.34
          2028-01         23.00    22.00   3,986.67   3,813.33     +173.34
          2028-02         23.00    22.00   3,986.67   3,813.33     +173.34
          2028-03         23.00    22.00   3,986.67   3,813.33     +173.34
          2028-04         23.00    22.00   3,986.67   3,813.33     +173.34
          2028-05         23.00    22.00   3,986.67   3,813.33     +173.34
          2028-06         23.00    22.00   3,986.67   3,813.33     +173.34
          Total base pay                  47,666.70  45,759.96   +1,906.74

          """,
      }
  })
}

test "a salary is rounded up to its unit, and a frozen step is listed" with scenarios {
  lines = "grade Clerk: 3000 3150\nsteps on first of month"
  changes = "freeze steps 2027-09-01 to 2027-09-30\nraise 1.01% on 2027-10-01"
  current = today_with(lines, pay: "monthly").replace("half up to 0.01", "up to 1.00")
  offer = offer_until("2027-10-31", "{lines}\n{changes}", pay: "monthly")
    .replace("half up to 0.01", "up to 1.00")
  with_terms(current, offer, () => {
    result = run_command("follow now offer --grade Clerk --step 1 --hired 2026-08-15")
    expect result == CommandResult {
      stdout: """
        Clerk step 1, hired 2026-08-15, 40 hours a week

                           Offer   Current      Offer    Current
        Month               rate      rate   base pay   base pay  Difference  What happened
        2027-07         3,000.00  3,000.00   3,000.00   3,000.00        0.00
        2027-08         3,000.00  3,000.00   3,000.00   3,000.00        0.00
        2027-09         3,000.00  3,150.00   3,000.00   3,150.00     -150.00  2027-09-01 Offer: no step [line 8]
                                                                              2027-09-01 Current: step 2 [line 7]
        2027-10         3,031.00  3,150.00   3,031.00   3,150.00     -119.00  2027-10-01 Offer: raise [line 9]
        Total base pay                      12,031.00  12,300.00     -269.00

        """,
    }
  })
}

test "a raise is listed even while protected pay hides it" with scenarios {
  current =
    today_with("grade Page: 20.00 21.00\nsteps on anniversary").replace("half up", "half even")
  offer = offer_until(
    "2027-10-31",
    """
      grade Aide: 19.00 20.50
      steps on anniversary
      move Page to Aide: steps 1 2, protect pay
      raise 1% on 2027-08-01
      raise 2% on 2027-10-01
      """,
  ).replace("half up", "half even")
  with_terms(current, offer, () => {
    result = run_command("follow now offer --grade Page --step 2 --hired 2020-03-01")
    expect result == CommandResult {
      stdout: """
        Page step 2, hired 2020-03-01, 40 hours a week

                        Offer  Current      Offer    Current
        Month            rate     rate   base pay   base pay  Difference  What happened
        2027-07         21.00    21.00   3,640.00   3,640.00        0.00  2027-07-01 Offer: moved to Aide step 2 [line 8]
        2027-08         21.00    21.00   3,640.00   3,640.00        0.00  2027-08-01 Offer: raise [line 9]
        2027-09         21.00    21.00   3,640.00   3,640.00        0.00
        2027-10         21.11    21.00   3,659.07   3,640.00      +19.07  2027-10-01 Offer: raise [line 10]
        Total base pay                  14,579.07  14,560.00      +19.07

        """,
    }
  })
}

test "follow lists a first-day raise that comes before the move" with scenarios {
  rates = "20.00 21.00 22.00"
  with_clerks(rates, "July 1", rates, "July 1", () => {
    offer =
      clerk_terms("2027-07-01 to 2027-09-30", rates, "July 1").replace("raise,", "raise, move,")
    scenarios.write_file("offer", "{offer}\nraise 3% on 2027-07-01")
    expect run_command("follow now offer --grade Clerk --step 3 --hired 2015-03-01")
      == CommandResult {
        stdout: """
          Clerk step 3, hired 2015-03-01, 40 hours a week

                          Offer  Current      Offer    Current
          Month            rate     rate   base pay   base pay  Difference  What happened
          2027-07         22.66    22.00   3,927.73   3,813.33     +114.40  2027-07-01 Offer: raise [line 8]
          2027-08         22.66    22.00   3,927.73   3,813.33     +114.40
          2027-09         22.66    22.00   3,927.73   3,813.33     +114.40
          Total base pay                  11,783.19  11,439.99     +343.20

          """,
      }
  })
}

test "a new scale has no line if the worker's rate is the same" with scenarios {
  with_new_scale("20.00 21.00 21.50", "[13.1] raise 2% on 2027-08-01", () => {
    expect run_command("follow now offer --grade Clerk --step 2 --hired 2026-03-01")
      == CommandResult {
        stdout: """
          Clerk step 2, hired 2026-03-01, 40 hours a week

                          Offer  Current      Offer    Current
          Month            rate     rate   base pay   base pay  Difference  What happened
          2027-07         21.00    21.00   3,640.00   3,640.00        0.00
          2027-08         21.42    21.00   3,712.80   3,640.00      +72.80  2027-08-01 Offer: raise [13.1]
          2027-09         21.42    21.00   3,712.80   3,640.00      +72.80
          Total base pay                  11,065.60  10,920.00     +145.60

          """,
      }
  })
}

test "a new scale goes by the rate before its raises, and comes where a move would" with scenarios {
  (new_scale, raise) = ("new scale [App. A]", "raise [13.1]")
  (top_rate, order, events) = each<(Text, Text, List<Str>)>(
    ("22.50", "raise, step", [new_scale, raise]),
    ("21.50", "raise, step", [new_scale, raise]),
    ("21.50", "raise, move, step", [raise, new_scale]),
    ("22.00", "raise, move, step", [raise]),
  )

  with_new_scale("20.00 21.00 {top_rate}", "[13.1] raise 0.50 on 2027-07-01", () => {
    scenarios.write_file(
      "offer",
      (scenarios.read_file("offer") else panic("it's there")).replace("raise, step", order),
    )
    printed = run_command("follow now offer --grade Clerk --step 3 --hired 2015-03-01").stdout
    expect printed.lines().filter_map(line => line.cut_text(" 2027-07-01 Offer: ").1) == events
  })
}

// Jobs and promotions that the offer changes

test "follow says when there's nothing to compare with" with scenarios {
  with_offer(short_offer + "grade Chief: 30", () => {
    printed = run_command("follow now offer --grade Chief --hired 2027-10-01 --hours 20").stdout
    expect printed.contains("no such career") and printed.contains("30.00  2,600.00")
  })
}

test "a new job that takes an old one's name has only the offer's columns" with scenarios {
  current = today_with("grade Clerk: 20.00 21.00\nsteps on anniversary")
  offer = offer_until(
    "2027-09-30",
    """
      grade Clerk: 18.00 19.00
      grade Officer: 20.00 21.00
      steps on anniversary
      move Clerk to Officer: same step
      """,
  )
  with_terms(current, offer, () => {
    result = run_command("follow now offer --grade Clerk --offered --hired 2027-08-16")
    expect result == CommandResult {
      stdout: """
        New Clerk, hired 2027-08-16, 40 hours a week
        The current terms have no such career.

                        Offer     Offer
        Month            rate  base pay  What happened
        2027-08         18.00  1,610.32  2027-08-16 Offer: hired on Clerk step 1 [line 6]
        2027-09         18.00  3,120.00
        Total base pay         4,730.32

        """,
    }
  })
}

test "follow compares a promotion with each of today's that it replaces" with scenarios {
  with_offer(short_offer + "move Chief to Lead: step 3\npromote Clerk to Lead: step 1", () => {
    scenarios.write_file(
      "now",
      current_terms + """
        grade Chief: 23.50
        promote Clerk to Lead: step 1
        promote Clerk to Chief: step 1
        """,
    )
    worker = "--grade Clerk --hired 2027-09-01 --promoted 2027-10-01 --to Lead"
    printed = run_command("follow now offer {worker}").stdout
    [_, as_lead, as_chief] = printed.split_text("New Clerk").list() else panic("it has two tables")
    expect as_lead.contains("to Lead on 2027-10-01 (to Lead under the current terms)")
    expect as_lead.contains("2027-10         21.50    21.50")
    expect as_chief.contains("to Lead on 2027-10-01 (to Chief under the current terms)")
    expect as_chief.contains("2027-10         21.50    23.50")
  })
}

test "one of today's workers gets a table for each promotion that's merged" with scenarios {
  current = today_with("""
    grade Clerk: 21.00
    grade Lead: 22.50
    grade Chief: 24.00
    steps on anniversary
    promote Clerk to Lead: step 1
    promote Clerk to Chief: step 1
    """)
  offer = offer_until(
    "2027-08-31",
    """
      grade Clerk: 21.00
      grade Lead: 22.50 24.00
      steps on anniversary
      move Chief to Lead: step 2
      promote Clerk to Lead: step 1
      """,
  )
  with_terms(current, offer, () => {
    worker = "--grade Clerk --step 1 --hired 2027-03-01 --promoted 2027-08-01 --to Lead"
    result = run_command("follow now offer {worker}")
    expect result == CommandResult {
      stdout: """
        Clerk step 1, hired 2027-03-01, 40 hours a week, promoted to Lead on 2027-08-01 (to Lead under the current terms)

                        Offer  Current     Offer   Current
        Month            rate     rate  base pay  base pay  Difference  What happened
        2027-07         21.00    21.00  3,640.00  3,640.00        0.00
        2027-08         22.50    22.50  3,900.00  3,900.00        0.00  2027-08-01 Offer: promoted to Lead step 1 [line 10]
                                                                        2027-08-01 Current: promoted to Lead step 1 [line 10]
        Total base pay                  7,540.00  7,540.00        0.00

        Clerk step 1, hired 2027-03-01, 40 hours a week, promoted to Lead on 2027-08-01 (to Chief under the current terms)

                        Offer  Current     Offer   Current
        Month            rate     rate  base pay  base pay  Difference  What happened
        2027-07         21.00    21.00  3,640.00  3,640.00        0.00
        2027-08         22.50    24.00  3,900.00  4,160.00     -260.00  2027-08-01 Offer: promoted to Lead step 1 [line 10]
                                                                        2027-08-01 Current: promoted to Chief step 1 [line 11]
        Total base pay                  7,540.00  7,800.00     -260.00

        """,
    }
  })
}

// Hours

test "follow takes any hours from a hundredth to full time, and shows them" with scenarios {
  (hours, first_month) = each(("0.01", "0.87"), ("39.99", "3,465.80"), ("40", "3,466.67"))
  with_offer(short_offer, () => {
    printed =
      run_command("follow now offer --grade Clerk --hired 2027-07-01 --hours {hours}").stdout
    expect printed.lines()[0] == "New Clerk, hired 2027-07-01, {hours} hours a week"
    expect printed.lines()[4].words().get(3) == first_month
  })
}

test "a part-timer takes their group's steps, and is paid for their own hours" with scenarios {
  with_slow_part_time_steps("", () => {
    result = run_command("follow now offer --grade Clerk --step 1 --hired 2026-10-01 --hours 22.5")
    expect result == CommandResult {
      exit_code: 0,
      stdout: """
        Clerk step 1, hired 2026-10-01, 22.5 hours a week

                          Offer  Current      Offer    Current
        Month              rate     rate   base pay   base pay  Difference  What happened
        2027-07           21.00    21.00   2,047.50   2,047.50        0.00  2027-07-15 Offer: bonus of 562.50 [13.2]
        2027-08           21.00    21.00   2,047.50   2,047.50        0.00
        2027-09           21.00    21.00   2,047.50   2,047.50        0.00
        2027-10           21.00    22.50   2,047.50   2,193.75     -146.25  2027-10-01 Offer: no step [14.2]
                                                                            2027-10-01 Current: step 2 [14.1]
        2027-11           21.00    22.50   2,047.50   2,193.75     -146.25
        2027-12           21.00    22.50   2,047.50   2,193.75     -146.25
        2028-01           21.42    22.50   2,088.45   2,193.75     -105.30  2028-01-01 Offer: raise [13.1]
        2028-02           21.42    22.50   2,088.45   2,193.75     -105.30
        2028-03           21.42    22.50   2,088.45   2,193.75     -105.30
        2028-04           21.42    22.50   2,088.45   2,193.75     -105.30
        2028-05           21.42    22.50   2,088.45   2,193.75     -105.30
        2028-06           21.42    22.50   2,088.45   2,193.75     -105.30
        Total base pay                    24,815.70  25,886.25   -1,070.55
        One-time bonuses                     562.50       0.00     +562.50

        """,
    }
  })
}

test "someone who's halfway between two groups steps with the higher" with scenarios {
  with_slow_part_time_steps("", () => {
    result = run_command("follow now offer --grade Clerk --step 1 --hired 2026-10-01 --hours 30")
    expect result == CommandResult {
      exit_code: 0,
      stdout: """
        Clerk step 1, hired 2026-10-01, 30 hours a week

                          Offer  Current      Offer    Current
        Month              rate     rate   base pay   base pay  Difference  What happened
        2027-07           21.00    21.00   2,730.00   2,730.00        0.00  2027-07-15 Offer: bonus of 750.00 [13.2]
        2027-08           21.00    21.00   2,730.00   2,730.00        0.00
        2027-09           21.00    21.00   2,730.00   2,730.00        0.00
        2027-10           22.50    22.50   2,925.00   2,925.00        0.00  2027-10-01 Offer: step 2 [14.1]
                                                                            2027-10-01 Current: step 2 [14.1]
        2027-11           22.50    22.50   2,925.00   2,925.00        0.00
        2027-12           22.50    22.50   2,925.00   2,925.00        0.00
        2028-01           22.95    22.50   2,983.50   2,925.00      +58.50  2028-01-01 Offer: raise [13.1]
        2028-02           22.95    22.50   2,983.50   2,925.00      +58.50
        2028-03           22.95    22.50   2,983.50   2,925.00      +58.50
        2028-04           22.95    22.50   2,983.50   2,925.00      +58.50
        2028-05           22.95    22.50   2,983.50   2,925.00      +58.50
        2028-06           22.95    22.50   2,983.50   2,925.00      +58.50
        Total base pay                    34,866.00  34,515.00     +351.00
        One-time bonuses                     750.00       0.00     +750.00

        """,
    }
  })
}

// Refusals

test "follow refuses any other hours" with scenarios {
  out_of_range = "--hours has to be above 0, and no more than the full-time 40"
  unreadable = "--hours has to be a number with at most 2 decimal places (see --help)"
  (hours, message) = each(
    ("0", out_of_range),
    ("-20", out_of_range),
    ("40.01", out_of_range),
    ("169", out_of_range),
    ("22.499", unreadable),
    ("half", unreadable),
  )

  with_offer(short_offer, () => {
    expect run_command("follow now offer --grade Clerk --step 1 --hired 2027-03-01 --hours {hours}")
      == refused(message)
  })
}

test "follow refuses a worker who can't exist" with scenarios {
  (options, message) = each(
    ("Cook --hired 2027-08-01", "neither agreement has the grade Cook"),
    ("Cook --offered --hired 2027-08-01", "the offer has no grade Cook"),
    ("Clerk --hired 2030-01-01", "--hired is after the offer ends"),
    (
      "Clerk --hired 2020-01-01 --step 4",
      "someone who's already employed needs a --step from 1 to 3",
    ),
    (
      "Clerk --hired 2027-08-01 --step 1",
      "the agreements set a new hire's step, so leave out --step",
    ),
    (
      "Clerk --hired 2027-08-01 --promoted 2028-01-01 --to Lead",
      "the offer has no promotion from Clerk to Lead",
    ),
    (
      "Clerk --hired 2027-08-01 --promoted 2027-08-01 --to Lead",
      "--promoted has to be after --hired, and within 2027-07-01 to 2029-06-30",
    ),
  )

  with_offer(fair_offer, () => {
    expect run_command("follow now offer --grade {options}") == refused(message)
  })
}
