import ./fixtures { current_terms, fair_offer }
import ./roster { read_roster }

fn summary_of(current: Str, offer: Str, rows: Str) -> Text {
  deal = Bargain(current, offer)
  members = read_roster("name,grade,step,hired\n{rows}", deal)
  summary(deal, members, member_traps.find_traps(deal, members))
}

test "members are ranked by base pay alone, and today's bonuses count against the offer's" {
  current = current_terms.replace("2027-06-30", "2028-12-31")
    + "bonus 900 on 2027-06-30\nbonus 300 on 2028-07-01"
  offer = fair_offer + "raise 1.00 on 2028-07-01 for Clerk\nbonus 5000 on 2028-06-30 for Lead"
  rows = "Zed,Clerk,3,2010-01-01\nYan,Lead,3,2010-01-01\nAda,Clerk,,2029-06-01\nBo,Lead,,2029-06-01"
  expect summary_of(current, offer, rows).starts_with("""
    Followed 4 members from 2027-07-01 to 2029-06-30.

    Year                Offer base pay  Current base pay  Difference    Bonuses
    2027-07 to 2028-06       94,639.92         94,639.92        0.00  +5,000.00
    2028-07 to 2029-06      104,086.67        101,833.26   +2,253.41    -600.00
    Total                   198,726.59        196,473.18   +2,253.41  +4,400.00

    Member  Offer base pay  Current base pay  Difference    Bonuses
    Yan          97,759.92         97,759.92        0.00  +4,700.00
    Bo            3,726.67          3,726.67        0.00       0.00
    Ada           3,640.00          3,466.67     +173.33       0.00
    Zed          93,600.00         91,519.92   +2,080.08    -300.00

    """)
}
