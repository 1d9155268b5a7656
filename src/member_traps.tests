import ./blame
import ./calendar { Period }
import ./fixtures { between, current_terms, fair_offer, on, roster_header }
import ./guarantees { read_guarantees }
import ./roster { read_roster }

const promotion = "[up] promote Clerk to Lead: step 1\n"

fn traps_of(current: Str, offer: Str, rows: Str) -> List<List<Encounter>> {
  deal = Bargain(current, offer)
  find_traps(deal, read_roster(roster_header + rows, deal)).map(met => listed(met))
}

// What the first member's line shows for this kind of trap.
fn first_of(kind: Kind, current: Str, offer: Str, rows: Str) -> Finding? {
  traps_of(current, offer, rows)[0].first_where(one => one.finding.trap.kind == kind)?.finding
}

fn promoted_on(date: Str) -> Text { "Ada,Clerk,1,2027-06-01,,{date},Lead," }

test "a trap counts if it starts before the promotion, and not if the promotion escapes it" {
  offer = "{fair_offer}{promotion}raise -1% on 2027-10-01 for Clerk"
  current = current_terms + promotion
  expect traps_of(current, offer, promoted_on(each("2027-07-01", "2027-10-01"))) == [[]]
  [met] = traps_of(current, offer, promoted_on("2027-10-02")) else panic("there's one member")
  expect met.map(one => one.finding.trap.kind) == [:pay_cut, :behind_current]
  deal = Bargain(current, offer)
  for one in met {
    found = one.finding
    expect (found.paid, found.due, found.trap.grade) == (1980, 2000, 0)
    expect found.spell.period == between("2027-10-01", "2027-10-01")
    expect not blame.responsible(deal, found).has(deal.offer.rules.promotions[0].clause)
  }
}

test "a trap lasts past a promotion that doesn't make up for it" {
  offer = "{fair_offer}{promotion}raise -10% on 2027-10-01"
  (current, ada) = (current_terms + promotion, promoted_on("2028-01-01"))
  expect first_of(:pay_cut, current, offer, ada)?.spell.period
    == between("2027-10-01", "2028-05-31")
  expect first_of(:behind_current, current, offer, ada)?.spell.period
    == between("2027-10-01", "2029-06-30")
}

test "a cut is marked if today's terms cut the member's own pay that day, by at least half as much" {
  current = current_terms.replace("2027-06-30", "2029-06-30") + promotion
  (today, cut_on, is_marked) = each(
    ("-1% on 2027-10-01 for Clerk", "2027-10-01", true),
    ("-0.10 on 2027-10-01", "2027-10-01", true),
    ("-0.09 on 2027-10-01", "2027-10-01", false),
    ("-1% on 2028-02-01 for Lead", "2027-10-01", false),
    ("-1% on 2028-02-01 for Clerk", "2027-10-01", false),
    ("-1% on 2027-10-01 for Clerk", "2028-02-01", false),
  )

  offer = "{fair_offer}{promotion}raise -1% on {cut_on}"
  cut = try first_of(:pay_cut, "{current}raise {today}", offer, promoted_on("2028-01-01"))
  expect (cut.spell.period.first, cut.happens_today) == (on(cut_on), is_marked)
}

test "a guarantee is only broken on the days that it covers the member's grade" {
  deal = Bargain(current_terms + promotion, fair_offer + promotion)
  (wording, days) = each<(Text, Period?)>(
    ("minimum rate 22.00", between("2027-07-01", "2028-05-31")),
    ("minimum rate 22.00 for Clerk", between("2027-07-01", "2027-12-31")),
    ("minimum rate 22.00 for Lead", between("2028-01-01", "2028-05-31")),
    ("minimum rate 22.00 from 2028-01-01 for Clerk", none),
    ("promotion gains at least 10% for Clerk", between("2028-01-01", "2028-01-01")),
  )

  promised = read_guarantees(wording, deal)
  met = find_traps(deal, read_roster(roster_header + promoted_on("2028-01-01"), deal), promised)[0]
  expect first_breach(met, promised[0])?.finding.spell.period == days
  expect met.all(
    one => one.finding.trap.kind is not :small_promotion or one.finding.trap.grade == 1
  )
}

// When the first member is overtaken, at what rate and by whom.
fn overtaking_of(offer: Str, rows: Str) -> (Period, Int, Text?)? {
  met = traps_of(current_terms + promotion, offer, rows)[0]
  one = try met.first_where(one => one.finding.trap.kind is :overtaking)
  (one.finding.spell.period, one.finding.due, one.newer_hire)
}

test "of those who overtake on one day, the best paid is named, and then the first listed" {
  offer = fair_offer + promotion + "hire Clerk at step 3 from 2027-10-01"
  rows = """
    Ada,Clerk,1,2026-06-01,,,,
    Bo,Clerk,1,2026-10-01,,,,
    Di,Clerk,,2027-10-01,,,,
    Ed,Clerk,2,2026-10-01,,,,
    Flo,Clerk,,2027-10-01,,,,
    """
  expect overtaking_of(offer, rows) == (between("2027-10-01", "2029-05-31"), 2200, "Di")
}

test "a member only overtakes while they share the grade" {
  offer = fair_offer + promotion + "hire Clerk at step 3 from 2027-10-01"
  rows = "Ada,Clerk,1,2027-06-01,,,,\nBo,Clerk,,2027-10-01,,2027-12-01,Lead,"
  expect overtaking_of(offer, rows) == (between("2027-10-01", "2027-11-30"), 2200, "Bo")
  expect overtaking_of(offer, "{promoted_on("2027-10-01")}\nBo,Clerk,,2027-10-01,,,,") is none
}

test "a member whose own pay falls is overtaken by someone whose pay stands still" {
  offer = fair_offer + promotion
  rows = "Ada,Clerk,3,2010-01-01,,2028-03-01,Lead,\nBo,Lead,2,2026-09-01,,,,"
  frozen = "{offer.replace("22.00", "23.00")}freeze steps 2027-07-01 to 2029-06-30"
  expect overtaking_of(frozen, rows) == (between("2028-03-01", "2029-06-30"), 2250, "Bo")
}

test "two members who are promoted together are compared in their new grade that day" {
  offer = fair_offer + "promote Clerk to Lead: same step"
  rows = "Ada,Clerk,1,2026-06-01,,2027-10-01,Lead,\nBo,Clerk,1,2026-10-01,,2027-10-01,Lead,"
  found = try first_of(:overtaking, current_terms + promotion, offer, rows)
  expect (found.trap.grade, found.spell.period) == (1, between("2027-10-01", "2028-05-31"))
}
