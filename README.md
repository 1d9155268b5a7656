# paytraps

paytraps is a command for a union's bargaining committee. It finds the traps in an employer's pay offer:
the ways in which some workers lose out, even when the headline raise looks good.

You write down the current terms, the offer and the guarantees that you were promised. It follows invented
workers from every grade and step through the offer, varying their anniversaries and promotion dates, and
reports these traps:

| Trap | Meaning |
|-|-|
| Pay cut | A worker's base rate falls. |
| Less than current terms | On some day, their base rate is below what the current terms would have paid. |
| Promotion loses money | On some day, a promotion pays less than staying put would have, even if it pays more in the end. |
| Newer hire overtakes | A later hire starts to be paid more than a colleague who has the same grade and hours. |
| Less than guaranteed | A promised raise or minimum rate is missed. |
| Promotion gains too little | A promotion gains less than was promised. |

## Checking an offer

Build the program with Stet, and try it on the files in [examples/](examples). Run these from this folder:

    stet build -o tmp/paytraps
    tmp/paytraps check examples/current.txt examples/offer.txt examples/guarantees.txt --summary

It prints:

    Followed 22,576 sample careers from 2027-07-01 to 2030-06-30.
    Nobody in the sample is promoted twice, or before the offer starts.

    Found 9 traps:
          Trap                        Grade       Clause    Careers
      1.  Pay cut                     Assistant   [App. B]       72
      2.  Promotion loses money       Technician  [15.2]      1,558
      3.  Newer hire overtakes        Clerk       [14.1]      7,014
      4.  Newer hire overtakes        Technician  [14.1]      6,226
      5.  Newer hire overtakes        Technician  [14.2]     12,764
      6.  Less than current terms     Assistant   [App. B]       82
      7.  Less than current terms     Technician  [15.2]      6,832
      8.  Less than guaranteed        Assistant   [App. B]       72
      9.  Promotion gains too little  Technician  [15.2]      7,534

    Guarantees, in the sample careers:
      BROKEN  [Letter 1] no pay cuts                         see trap 1
      BROKEN  [Letter 2] raise of at least 3% by 2027-10-01  see trap 8
      kept    [Letter 3] minimum rate 18.00 from 2028-01-01
      BROKEN  [May 12] promotion gains at least 4%           see trap 9

The guarantees are optional. Leave out `--summary`, and each trap also comes with an example worker, the
clauses responsible and a monthly comparison. The first begins like this:

    Trap 1: Pay cut (Assistant)
      Breaks guarantee [Letter 1] no pay cuts
      Worker: Page step 3, hired 2025-01-01, 37.5 hours a week
      On 2027-07-01 they get 18.75 an hour, down from 18.93 the day before.
      They stay behind through 2027-09-30.

      Clauses responsible:
        offer [App. A] grade Assistant: 17.69 18.31 18.75
        offer [App. B] move Page to Assistant: same step

"Kept" means that no sample career broke the guarantee, so read the [limits](#limits) before you rely on it.

A pay cut, a losing promotion or an overtaking may be marked **"also under current terms"**. It has this mark
only if the current terms give that worker the same kind of trap, starting on the same day, with at least half
as large a gap on that day. For an overtaking, it has to be by the same newer hire. In a trap's details, the mark
reads "The current terms have this trap for them too." The rule is the same for `check`, a roster and
`--member`, and a marked trap still breaks a guarantee.

The exit code is 0 if no trap was found, 1 if any was, 2 for a mistake in the input, and 3 if the
output was lost.

## Writing down the terms

The current terms and the offer each go in a text file, and the easiest start is to copy those in
[examples/](examples). Each line is one clause. It can begin with the agreement's own label, such as
`[Art. 12]`, which the report then cites. `#` starts a comment. Write amounts with no currency sign, commas or
spaces, as in `52500`. The first seven clauses in this table are required.

| Clause | Meaning |
|-|-|
| `term 2027-07-01 to 2030-06-30` | These are the agreement's first and last days. Careers are followed for the offer's term. |
| `pay hourly` | Write `monthly` or `yearly` for a full-time salary. Both files need the same. |
| `hours 37.5, 20` | These are the weekly hours that `check` tries, with full time first. Other hours belong with the nearest. Both files need the same. |
| `round half up to 0.01` | You can also round `half even`, `down` or `up`, and to any amount. Rates are rounded after each raise. |
| `order raise, step, promotion` | This says what comes first on one day. A `move` comes before all three, unless you write `raise, move, …`. |
| `grade Clerk: 19.00 19.75 20.50` | These are the rates for each step, before any of this file's raises. |
| `steps on anniversary` | Steps can also come `on first of month` (on or after the anniversary), or `on July 1`. Add `after 24 months` for the least time on a step. Another such line can end with `for 20 hours`, or any listed hours. |
| `raise 3% on 2027-10-01` | A raise can also be an amount, such as `0.50`, or be negative. Raises on one day apply in the order written. |
| `bonus 1000 on 2027-07-15` | A bonus can also be `1000 prorated` by hours, or `2%` of a year's base pay. It's never base pay itself. |
| `freeze steps 2027-07-01 to 2028-06-30` | Steps that fall due then are lost. An offer's freeze has to share a day with its term. |
| `hire Clerk at step 3 from 2028-01-01` | The date is optional. Without such a line, people start on step 1. |
| `promote Clerk to Technician: PLACEMENT` | Write one line for each promotion to try. |
| `move Page to Assistant: PLACEMENT` | This says where the offer puts a current grade's workers. Without one, they keep their grade and step. |

A PLACEMENT is `same step`, `step 2`, `steps 1 1 2 3` (a new step for each old one), `nearest rate`,
`next higher rate`, `equal or higher rate`, `at least 4% more` or `at least 1.00 more`. After it, add
`, reset anniversary` to restart the wait for a step, or `, protect pay` to keep the old rate until
the scale catches up.

The guarantees go in a file of their own:

| Guarantee | Meaning |
|-|-|
| `no pay cuts`, `no less than current terms`, `no losing promotions`, `no overtaking` | No trap of that kind is found. |
| `raise of at least 6% by 2028-07-01` | From that day on, today's workers have that much more than on the eve of the offer, steps included. It can also be an amount. |
| `minimum rate 20.00 from 2028-01-01` | Nobody's base rate is lower. The date is optional. |
| `promotion gains at least 4%` | Each promotion gains that much, without counting another raise or step on that day. It can also be an amount. |

A raise, a bonus or a guarantee can end with `for Clerk, Technician` to cover just those grades. A
guarantee uses the offer's names. `no losing promotions` and `promotion gains` cover promotions out of
a named grade as well as into it, though a trap is listed under the grade that the promotion leads to.
The other guarantees go by the grade that's held on the day.

## Following one worker

`follow` shows every month for a worker of your own choosing, with any hire date and step:

    tmp/paytraps follow examples/current.txt examples/offer.txt \
      --grade Clerk --step 4 --hired 2024-03-01 --promoted 2028-02-01 --to Technician

`--grade` is the name that the job has today, if it has one. If the offer gives that name to a new
job, add `--offered` to follow someone who's hired into the new one. `--hours` takes
[their real hours](#part-timers-real-hours), if they aren't full time.

## Your real members

`roster` shows what the offer does to the people whom you really represent:

    tmp/paytraps roster examples/current.txt examples/offer.txt examples/roster.csv examples/guarantees.txt

The roster is a spreadsheet that's saved as CSV, in UTF-8 and with commas:

    name,grade,step,hired,hours,promoted,to,reset
    "Okafor, Ada",Page,3,2019-09-01,20,,,
    Ben Ruiz,Clerk,4,2024-03-01,,2028-02-01,Technician,
    Cy Tran,Technician,1,2012-05-14,,,,2027-02-01
    Dee Moss,Technician,,2028-01-10,,,,

The header names the columns, in any order or case. Rows of empty cells are skipped, and spaces around
a value are ignored. An empty cell leaves out `follow`'s option of that name.

| Column | Meaning |
|-|-|
| `name` | Any name will do, if no other row has it. |
| `grade`, `hired` | These are as in `follow`. Write dates as 2027-07-01. |
| `step` | This is their step on the eve of the offer, which is taken as given. Leave it empty for a later hire. |
| `hours` (optional) | Give [their real weekly hours](#part-timers-real-hours), if they aren't full time. |
| `promoted`, `to` (optional) | Give the day of one promotion during the offer, and the offer's grade that it leads to. |
| `reset` (optional) | This is the day on which they joined their grade and restarted their anniversary. They're paid as if hired that day, but seniority still goes by `hired`. |

The report has four parts:
1. **Years** gives everyone's base pay under each agreement, and the Difference. A year is twelve of
   `follow`'s months, from the offer's first, so the last may be shorter. Bonuses is the offer's less the
   current terms', and is never part of Difference.
2. **Members** gives the same for each member over the term, with the lowest Difference first.
3. **Traps** has a line for each kind that a member meets, before their promotion or after. It has the
   earliest day, their rate and the one that it's compared with. If several start that day, it takes the
   highest rate, and then the newer hire who's first in the roster.
4. **Guarantees,** if you give them, says how many members each is ever broken for.

`--member 'Ben Ruiz'` prints instead what a steward would hand to that member: their `follow` table, and
each of their traps in full. The name has to be exactly as in the roster. The exit code is 1 if any member
meets a trap, or with `--member`, if that one does.

**A roster is refused,** with exit code 2, the file and line, and no report, if it has:
- an unknown, repeated or missing column, or a row with too many or too few cells
- an empty or repeated name
- a `reset` that isn't after the hire and before the offer
- a row that `follow` would refuse
- a row that `follow` wouldn't compare with the current terms exactly once: a job or a promotion that only
  the offer has, or a promotion that takes the place of several of today's
- no members

## Part-timers' real hours

`follow --hours` and the roster's `hours` column take any number above 0 and up to full time, with at most
two decimal places. Anything else is refused with exit code 2.

Someone whose hours the agreements don't list belongs with the listed hours that are nearest, or halfway
between two, with the higher. Under `hours 40, 20`, 25 hours is in the 20-hour group, and 30 is in the 40.
- **Steps go by the group.** They take its `steps` line in each agreement, for their past steps too, and
  that's the line that is cited.
- **Money goes by their own hours:** base pay, whether hourly, monthly or yearly, and prorated and
  percentage bonuses. A flat bonus is paid in full. Their own hours are the ones that are shown.
- **Overtaking still takes exactly the same hours.** A member on 25 hours is compared with others on 25,
  and not with those on 20 or 22.5.

## Limits

### The files
- An offer has to end before the twentieth anniversary of its first day. The current terms have no such limit.
- An amount is at most a billion, and a percentage is from -100% to 100,000%, with up to four decimal places.
- A space inside an amount makes it two steps, with no warning. `52 500` is read as a step of 52 and a step
  of 500.
- Any line that starts with `#` is a comment, even `#7 freeze steps …`. Write that label as `[#7]`.
- A `raise` line that's pasted twice counts twice.
- Where one grade's name begins another's, a clause takes the longest that fits. So with a grade called
  `Assistant to Director`, the line `promote Assistant to Director: step 1` is refused.
- Where a scale repeats a rate, `nearest rate` takes the first such step, which can put a worker back.
- A `steps` line can name only the listed hours. There's no clause for a threshold, so groups of hours always
  meet halfway between two listed figures.
- Back pay isn't worked out. For a backdated offer, start the term on the backdated day.

### Whom `check` tries
Today's workers are on the step that today's terms would have taken them to, with their freezes and hiring
rules. For each anniversary that's tried, there's one for every year of service below the top step. A step that
a hiring rule leaves empty is tried too, for every trap but overtaking: nobody on it overtakes or is overtaken.

On the top step, service matters until the wait for another step is over. So it's tried from those who
have just arrived to well past that point, and where several years of service give the same pay, the
newest and the longest-serving are followed. If one such top-step worker overtakes another, overtaking
is reported in that grade, however long either has served.

The sample leaves these out, so a guarantee that's "kept" may still be broken for them:
- anniversaries, hires and promotions on other days than the first of a month, or on and next to a date
  that the agreements name or that follows from one, such as a wait before a common step (promotions
  are also tried around the worker's own steps)
- people whose step today doesn't follow from the current terms, as when they were promoted before the
  offer starts. If an older agreement froze steps, add its `freeze` line to the current terms
- hours that the agreements don't list
- a second promotion, a change of hours, and anything after the offer ends

When the offer has a promotion, the report says that second and earlier ones aren't tried.

### What counts as a trap
- A newer hire who gets ahead while in another grade, and then joins the senior's, isn't reported as overtaking.
- Someone whose exact hours nobody in their grade shares is never reported as overtaken, and never counts
  against `no overtaking`.
- A promotion counts toward `raise of at least`.
- A promise about promotions is kept if the offer drops them all. The report does name the dropped promotions.
- "Also under current terms" looks at one worker on one day. A marked trap can be twice as large under the
  offer, and can then grow or last longer. One that's not marked may have a twin today that starts a day later.
  In `check`, the mark is about the trap's example, who is someone without it if any was found.

### The clauses that are cited
- `round` is cited for every broken promise of an amount, even if rounding played no part.
- Today's earlier raises aren't cited, though they're in the rate that the offer is compared with.

### A roster
- A member has one line of each kind, so an old trap can hide a later one.
- Only members overtake members. `broken for nobody` doesn't mean kept, since other careers may break the
  guarantee. Run `check` for those.
- A roster has no `--offered`. If the offer gives a grade's name to another job, that name still means today's job.
- Names that only look alike are two members. So are `Ada` and `ada`, or one name with an ordinary space and
  with a no-break space.

## What is proved, and what is only tested

**These are proved,** for every input on which the program gives an answer. Each proof covers one calculation.
Reading the files, handing each calculation the right worker and clauses, and printing are only tested.
- **Raises.** Raising a rate gives the exact result, rounded in the stated direction to the stated unit.
  A raise does that to every step, on top of the raises before it, and changes no earlier day's scale.
  Rounding to the cent never turns a raise into a cut.
- **Monthly pay** is the exact pay for the month's days, rounded once to the cent in the stated
  direction, whether pay is hourly, monthly or yearly. A steady full-time monthly salary is paid
  exactly. Splitting the term into months, a month's length and the totals are only tested.
- **A day's events** happen in the stated order. A step, a move or a promotion uses a scale that has
  that day's raises only if raises come first, or the worker is hired that day. A promotion that's planned
  for a career happens on its day. That no raise, step or move is left out is only tested. So is
  protected pay, apart from its never being below the scale.
- **Bonuses** change no base rate, no month's base pay and none of `check`'s findings. A flat bonus is
  paid in full, and any other is exact and rounded once. Who gets a bonus, and on what rate, are only tested.
- **Hours** are accepted just when they're above 0 and no more than full time, and are kept as given. The
  `steps` line that's looked up is the one for the nearest listed hours, or the higher of two. If those hours
  have no line, it's the line for everyone. That this line is then used and cited, and that a worker is
  paid for and shown with their own hours, are only tested.
- **Placement.** If any step of the new scale allows it, `next higher rate` pays strictly more, `equal
  or higher rate` pays no less, and `at least … more` gains that much, to within less than a cent. Each
  takes the first step that will do, though rounding up can raise the rate that `at least` asks for.
  `nearest rate` is the nearest. Placement by step number is only tested.
- **Low pay.** When a career is compared with another, or with a fixed rate, every day of lower pay is
  found, and no other. Grouping the findings into traps drops none and invents none. Spotting a pay cut,
  choosing what to compare, and making findings of those days are only tested.
- **Overtaking.** One worker is only said to overtake another if they were hired later, are paid more,
  weren't already paid more, and have the same grade and hours. Passing from behind always counts, and so
  does passing from equal pay, unless the newer hire was in the grade first. Among those who are
  compared on one day, a newer hire is found for everyone who is overtaken. Choosing the days, cutting the sample
  down to those who are compared, matching each career with them, and working out each worker's pay and who was
  in the grade first, are only tested.
- **Promises.** A promised increase calls for the exact rate, less any fraction of a cent. A promotion
  that gains less than that is found to break `promotion gains`, both for the grade that it leaves and for
  the one that it leads to. That nothing else breaks it, and what breaks the other guarantees, are only tested.
- **Freezes.** An offer is only accepted if each of its freezes has a day in its term. That one such day is
  enough is only tested.
- **A roster's totals.** Each member has one set of figures, which is the sum of their years, and one
  place in the ranking. The members and the years both add up to the total, to the cent. That the pay is
  what `follow` gives them, the split into years and the ranking's order are only tested.
- **A member's traps.** Of the traps that were found for a member, every kind is listed, from its earliest
  day and against that day's highest rate. Nothing is listed that wasn't found, and no trap that was found
  is overlooked for a guarantee. Of those who overtake them on one day, the best paid is named, and then the
  first in the roster. Finding the traps, before and after a promotion, and counting the members for
  each guarantee, are only tested.

**The program checks as it runs** that amounts, percentages and hours are in range, and that the order
names each event once.

**Everything else is only tested.** That includes the 20-year limit, step dates, that every grade and step is
sampled, the verdicts, the choice of clauses, "also under current terms", that each trap is printed with its
clauses and months, and that `follow` can show every sample worker. The main tests use generated agreements:
- A separate day-by-day model gives the same daily rates, kinds of trap, marks and monthly base pay, for sample
  workers and for others. It draws every kind of step rule, rounding, raise, placement and guarantee of
  an amount, with moves, waits, freezes and salaries. Its offers have two grades and last 15 months.
  It also gives the base pay and bonuses that `follow` prints, for listed hours and for any others.
- A workforce that's hired on every day, from six years before the offer to its end, and promoted on
  days drawn from the whole term, meets no trap that isn't reported. That's evidence that the sampled
  dates are enough, and not a proof. Its offers last up to 19 months, and some follow a freeze or a
  hiring rule in the current terms.
- The sample stands for every length of service in a workforce hired in every year since 1910.
- If a worker wouldn't be behind without one of the offer's raises, freezes or hiring rules, or its
  rounding, that clause is cited. This leaves out raises that helped them or are in both scales, and
  what only tips a placement onto another step.
- If the offer's `order` line or one of its `move` lines is undone, and the worker is then out of the trap on
  its first day, that line is cited, whichever worker it acts on. Lines are undone one at a time.
- `check`'s search finds the overtakings that trying every pair on every day does. A trap's count, clauses and
  example are those of all its findings, with every set of hours followed apart.
- Both workers in an overtaking that `check` reports are on the steps that today's terms would have given them.
- A guarantee about promotions is broken just when a sample promotion into or out of its grades breaks it.
- Every day on which a worker's rate changes has a line in their table, and so does each raise or new
  scale that changes it.
- Each of today's promotions is followed or named as dropped, however the offer merges grades.
- For rosters of up to 24 members, with resets, promotions and unlisted hours, the day-by-day model gives
  the same pay, order, trap lines and counts for guarantees, trying every pair for overtaking. Each member's
  handout has as many numbered traps as they have lines, and every guarantee that's broken for them.

## How long it takes

These times for `check` were measured on 4 cores, for 15 grades of 10 steps and two sets of hours. They vary by
a third from run to run, and on one core they're about four times as long. `test/speed.sh` has most of the
five-year offers.

| Term | Raises | Promotions | Careers | Time | Memory |
|-|-|-|-:|-:|-:|
| 5 years | Each October 1 | To the next grade | 0.5 million | 0.6 s | 65 MB |
| 5 years | Each October 1 | To any higher grade | 3.7 million | 4 s | 145 MB |
| 5 years | Yearly, on pay-period dates | To the next grade | 0.8 million | 0.8 s | 80 MB |
| 5 years | Twice a year, on pay-period dates | To the next grade | 1.4 million | 2 s | 90 MB |
| 5 years | Yearly, on pay-period dates | To any higher grade | 5.9 million | 7 s | 190 MB |
| 5 years, with two common step dates and four waits | Each October 1 | To the next grade | 2.6 million | 3 s | 55 MB |
| 5 years, with four common step dates and four waits | Each October 1 | To the next grade | 13 million | 15 s | 185 MB |
| 10 years | Five, on pay-period dates | To any higher grade | 11 million | 19 s | 360 MB |
| 20 years, which is the limit | Each October 1 | To the next grade | 2.9 million | 8 s | 270 MB |

The time goes with the number of careers, which is the `promote` lines, times the workers in a grade, times
the days on which they're promoted. These make it grow:
- **Promotions** add to it in proportion. Fifteen grades have 14 lines to the next grade, and 105 to any higher one.
- **Dates** add to it by about their square, since each adds both workers and days of promotion. That's any new date of a
  raise, a freeze, a hiring rule or a common step, and a wait before or after a common step.
- **A longer term** adds days and makes each career longer. Give an open-ended offer the end date that you
  want to look as far as.
- **Hours with a `steps` line of their own** are followed apart from the rest.
- **Traps that most careers meet** take time, since each is looked into. The 7 s becomes 10 s with a new `order` and a
  `move` for every grade to undo, and 12 s with today's promotions, whose overtakings all happen today too.

A roster of ten thousand members over five years takes a second or two. If they all share a grade and hours,
and there's a raise every month, it's nearer 15 seconds.

## Changing the program

[NOTES.md](NOTES.md) has the rules that must always hold, and the finer ones that this page leaves out. Before
you land a change, run `stet prove --thorough` and `stet test --thorough --scripts`.

| To change | Start in src/ at |
|-|-|
| How the files are read | `terms_reader`, `guarantees` and `roster` |
| A worker's career and pay | `workers`, `progression` and `payroll` |
| Whom `check` tries | `sample` |
| What counts as a trap | `losses`, and `seniority` for overtaking |
| How overtaking is searched for | `sample_search` for `check`, and `roster_search` for a roster |
| The clauses responsible | `traps`, which asks `blame` and `undoing` |
| What's printed | `report`, `roster_report`, `handout` and `comparison` |

Each command's whole output is tested in a file such as `check_command.tests`. The slow models are in
`model.tests` and `roster_model.tests`, and are kept apart from the code that they check.
