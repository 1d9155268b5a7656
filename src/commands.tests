// Sets up the files on a simulated machine, for the tests that run the real main.
import server/scenarios { CommandResult, run_command }
import ./fixtures { agreement, current_terms, fair_offer, offer_until, roster_header, today_with }
import ./main

pub fn with_terms(current: Text, offer: Text, scene: fn()) {
  scenarios.run(main.main, autostart: false, files: [("now", current), ("offer", offer)], scene)
}

pub fn with_offer(offer: Text, scene: fn()) { with_terms(current_terms, offer, scene) }

pub fn refused(message: Text) -> CommandResult {
  CommandResult { exit_code: 2, stderr: "paytraps: {message}\n" }
}

pub const short_offer: Text = fair_offer.replace("2029-06-30", "2027-10-31")

pub fn clerk_terms(term: Str, rates: Str, step_rule: Str) -> Text {
  agreement(term, "grade Clerk: {rates}\nsteps on {step_rule}", hours: "40")
}

pub fn with_clerks(rates: Str, rule: Str, new_rates: Str, new_rule: Str, scene: fn()) {
  now = clerk_terms("2024-07-01 to 2027-06-30", rates, rule)
  offer = clerk_terms("2027-07-01 to 2030-06-30", new_rates, new_rule)
  with_terms(now, offer, () => {
    scenarios.write_file("promises", "no overtaking")
    scene()
  })
}

pub const biennial = "anniversary after 24 months"

pub fn check_change(current_clauses: Str, offered_clauses: Str, promises: Str) -> CommandResult {
  scenarios.write_file("now", today_with(current_clauses, hours: "40"))
  scenarios.write_file("offer", offer_until("2030-06-30", offered_clauses, hours: "40"))
  scenarios.write_file("promises", promises)
  run_command("check now offer promises")
}

const library_lines = """
  grade Aide: 15.00 16.50 18.00
  grade Clerk: 21.00 22.50 24.00
  grade Lead: 22.50 25.50 27.00
  steps on anniversary

  """

// The terms that most of the roster tests start from.
pub const library_terms: Text = today_with(library_lines)

pub const library_offer: Text = offer_until("2028-06-30", library_lines)

pub fn with_roster(current: Text, offer: Text, members: Text, scene: fn()) {
  with_terms(current, offer, () => {
    scenarios.write_file("roster.csv", members)
    scene()
  })
}

// The offer cuts the top step for Aides, and adds a bonus.
pub fn with_cut_for_aides(scene: fn()) {
  offer = library_offer.replace("2028-06-30", "2029-06-30").replace("18.00", "17.25")
    + "raise 4% on 2028-07-01\nbonus 2000.00 prorated on 2027-07-15\n"
  members = "\u{feff}Hired,Name,Grade,Step,Hours\r\n2027-01-01,\"Okafor, Ada\",Clerk,1,\r\n"
    + "2015-03-01,Ben,Aide,3,40\r\n,,,,\r\n2019-09-01,Cy,Aide,3,20\r\n"
  with_roster(library_terms, offer, members, () => {
    scenarios.write_file(
      "promises",
      """
        no pay cuts
        no pay cuts for Clerk
        minimum rate 17.50 from 2028-01-01
        raise of at least 2% by 2028-01-01
        """,
    )
    scene()
  })
}

pub fn with_high_hiring_step(scene: fn()) {
  promotion = "promote Clerk to Lead: step 2"
  offer = "{library_offer}hire Clerk at step 3 from 2027-10-01\n{promotion}"
  members = """
    name,grade,step,hired,hours,promoted,to
    Ada,Clerk,1,2027-01-01,,2028-04-01,Lead
    Ben,Clerk,1,2027-01-01,20,,
    Eve,Clerk,,2027-10-01,,,
    Dee,Clerk,,2027-10-01,,,
    """
  with_roster(library_terms + promotion, offer, members, () => {
    scenarios.write_file("promises", "no overtaking for Clerk\nno overtaking for Lead\n")
    scene()
  })
}

// The offer slows the steps of the 20-hour staff.
pub fn with_slow_part_time_steps(members: Text, scene: fn()) {
  offer = library_offer.replace("steps on", "[14.1] steps on") + """
    [14.2] steps on anniversary after 24 months for 20 hours
    [13.1] raise 2% on 2028-01-01
    [13.2] bonus 1000.00 prorated on 2027-07-15
    """
  with_roster(library_terms.replace("steps on", "[14.1] steps on"), offer, members, scene)
}

pub fn with_pages_made_clerks(placement: Str, rows: Str, scene: fn()) {
  clerks = "grade Clerk: 20.00 21.00 22.00\nsteps on anniversary"
  current = today_with("{clerks}\ngrade Page: 19.00 20.00")
  offer = offer_until("2029-06-30", "{clerks}\nmove Page to Clerk: {placement}")
  with_roster(current, offer, roster_header + rows, () => {
    scenarios.write_file("promises", "no overtaking\n")
    scene()
  })
}

pub const today_sentence = "The current terms have this trap for them too."

pub fn with_lower_pay_for_leads(clerk_rates: Str, rows: Str, scene: fn()) {
  lines = """
    grade Clerk: {clerk_rates}
    grade Lead: 22.00
    steps on anniversary
    promote Clerk to Lead: step 1
    """
  offer = offer_until("2028-06-30", lines.replace("Lead: 22.00", "Lead: 21.00"))
  with_roster(today_with(lines), offer, roster_header + rows, scene)
}

pub fn with_new_scale(rates: Str, more_lines: Str, scene: fn()) {
  current = today_with("grade Clerk: 20.00 21.00 22.00\nsteps on anniversary")
  lines = "[App. A] grade Clerk: {rates}\nsteps on anniversary\n{more_lines}"
  members = "name,grade,step,hired\nAda,Clerk,3,2015-03-01"
  with_roster(current, offer_until("2027-09-30", lines), members, scene)
}

// The lines under "Clauses responsible" in the first trap with this title.
pub fn responsible_for(title: Str, printed: Str) -> List<Text> {
  trap = printed.cut_text(": {title}\n").1 else panic("there's such a trap")
  clauses = trap.cut_text("Clauses responsible:\n").1 else panic("every trap has its clauses")
  lines = clauses.lines()
  lines[..lines.find_where(line => not line.starts_with("    ")) else lines.size].map(
    line => Text(line.trim())
  )
}

pub const page_move = "offer [line 8] move Page to Clerk: nearest rate"

pub fn with_pages_moved(more_lines: Str, rows: Str, scene: fn()) {
  clerks = "grade Clerk: 20.00 21.00 22.00 23.00"
  current = today_with("{clerks}\ngrade Page: 21.00 22.00\nsteps on anniversary")
  lines = "{clerks}\nsteps on anniversary\nmove Page to Clerk: nearest rate\n{more_lines}"
  with_roster(current, offer_until("2029-06-30", lines), roster_header + rows, scene)
}
