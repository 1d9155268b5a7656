// What the commands have in common. Each has a file of its own too, such as check_command.tests.
import server/scenarios { CommandResult, run_command }
import ./commands {
  check_change, clerk_terms, page_move, refused, responsible_for, with_clerks, with_new_scale,
  with_offer, with_pages_moved,
}
import ./fixtures { fair_offer }

test "a mistake names its file and line" with scenarios {
  with_offer(fair_offer + "raise 3% in July", () => {
    worker = "--grade Clerk --hired 2027-08-01"
    expect run_command("follow now offer {worker}")
      == refused(`offer:9: expected "on", but found "in"`)
    expect run_command("follow now lost {worker}") == refused("lost: no such file or folder")
  })
}

const common_step = "grade Clerk: 20.00 21.00 22.00\nsteps on July 1\n"

test "both commands refuse an offer's freeze with a mistyped year" with scenarios {
  scenarios.run(main, autostart: false, () => {
    offered = common_step + "freeze steps 2017-07-01 to 2018-06-30"
    refusal = refused("offer:8: the freeze is outside the term, 2027-07-01 to 2030-06-30")
    expect check_change(common_step, offered, "no less than current terms") == refusal
    expect run_command("follow now offer --grade Clerk --hired 2027-08-01") == refusal
  })
}

test "both commands refuse an offer that lasts more than 20 years" with scenarios {
  rates = "20.00 21.00 22.00"
  with_clerks(rates, "July 1", rates, "July 1", () => {
    term = "2027-07-01 to {each("2047-07-01", "9999-12-31")}"
    scenarios.write_file("offer", clerk_terms(term, rates, "July 1"))
    refusal = refused("offer:1: an offer can last 20 years at most, so end it by 2047-06-30")
    expect run_command("check now offer promises") == refusal
    expect run_command("follow now offer --grade Clerk --hired 2027-08-01") == refusal
  })
}

test "a new scale has a line if it changes the worker's rate" with scenarios {
  with_new_scale("20.00 21.00 21.50", "", () => {
    expect run_command("follow now offer --grade Clerk --step 3 --hired 2015-03-01")
      == CommandResult {
        stdout: """
          Clerk step 3, hired 2015-03-01, 40 hours a week

                          Offer  Current      Offer    Current
          Month            rate     rate   base pay   base pay  Difference  What happened
          2027-07         21.50    22.00   3,726.67   3,813.33      -86.66  2027-07-01 Offer: new scale [App. A]
          2027-08         21.50    22.00   3,726.67   3,813.33      -86.66
          2027-09         21.50    22.00   3,726.67   3,813.33      -86.66
          Total base pay                  11,180.01  11,439.99     -259.98

          """,
      }

    for command in ["check now offer", "roster now offer roster.csv --member Ada"] {
      printed = run_command(command).stdout
      expect printed.count("2027-07-01 Offer: new scale [App. A]")
        == printed.count("Total base pay")
    }
  })
}

test "a move is cited when it lowers a new hire's pay" with scenarios {
  with_pages_moved("", "Cy,Page,,2027-09-01,40,,,", () => {
    printed = run_command(each("check now offer", "roster now offer roster.csv --member Cy")).stdout
    expect responsible_for("Less than current terms (Clerk)", printed).has(page_move)
  })
}
