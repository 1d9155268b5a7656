# Reviews

## 2027-01-09, at 930dcf0

**Tried,** on the built program:
- 600 random pairs of agreements, each with 20 members, against a day-by-day model written for this
  review. It drew moves, merged grades, waits, freezes, resets and unlisted hours. Pay, bonuses and trap
  lines all agreed. But it took "in the grade first" from the code, so bug 1 was found by hand.
- 4,600 more pairs, each with 5,000 members who are hired and promoted on any day and are on the steps
  that they earned. None broke a guarantee that `check` called kept.
- Odd CSV (BOM, CR, open quotes, line breaks and direction marks in names, Latin-1), odd hours and dates,
  pipes, a full disk, the years 0 and 9999, a one-day offer, the largest amounts, and 50,000 members.
  Nothing panicked.

### Bug 1. When an offer merges grades, overtaking from equal pay is missed, or falsely reported
Both agreements have these lines:

    pay hourly
    hours 40, 20
    round half up to 0.01
    order raise, step, promotion
    steps on anniversary
    grade Clerk: 20.00 21.00 22.00

The current terms add `term 2024-07-01 to 2027-06-30` and `grade Page: 19.00 20.00`. The offer adds
`term 2027-07-01 to 2029-06-30` and `move Page to Clerk: nearest rate`. The guarantee is `no overtaking`.
Run `roster` on each of these. In both, the two are Clerks on 20.00 from 2027-07-01, and the newer hire
steps to 21.00 on 2027-09-01.

    name,grade,step,hired,reset
    Ada,Clerk,1,2015-03-01,2027-02-01
    Ben,Page,2,2025-09-01,

- **Right:** Ben overtakes Ada on 2027-09-01, and the guarantee is broken for 1. She has been a Clerk since
  February, and he only since July. NOTES.md excuses a newer hire who pulls ahead from equal pay only if
  they were in the grade first, and rule 15 says that no kind of trap goes unlisted.
- **It printed** `Found no traps.` and `broken for nobody`, and exited with 0.

The other way round:

    name,grade,step,hired
    Cy,Page,2,2015-03-01
    Dee,Clerk,1,2026-09-01

- **Right:** no trap, by the same rule, since Dee was a Clerk ten months before Cy.
- **It printed** `Cy  Newer hire overtakes  2027-09-01  20.00  21.00  by Dee` and `broken for 1`, and
  exited with 1.

If the Page is instead promoted to Clerk on 2027-07-01, with the same pay on every day, both answers are right.

### Bug 2. `check` can take minutes on an offer that README.md says takes 3 seconds
README.md: "A five-year offer with 15 grades of 10 steps takes about 3 seconds", and it warns only of longer
terms. Start from the two agreements at the top of test/large.sh, begin the current term on 2023-07-01, and
add `raise 12% on 2027-07-01` to the offer. On 4 cores, `check --summary` took:

| Raises of 2% | Promotions | Time | Memory |
|-|-|-|-|
| Each October 1, as in the script | To the next grade | 3 s | 145 MB |
| Each October 1 | To any higher grade (105 lines) | 61 s | 2.0 GB |
| At the start of a pay period, yearly | To the next grade | 7 s | 255 MB |
| At the start of a pay period, twice a year | To the next grade | 22 s | 517 MB |
| At the start of a pay period, yearly | To any higher grade | **138 s** | **3.4 GB** |

The yearly dates are 2024-07-14, 2025-07-13 and 2026-07-12 in the current terms, and 2027-07-11, 2028-07-09,
2029-07-08, 2030-07-07 and 2031-07-06 in the offer. Twice a year adds 2028-01-09, 2029-01-07, 2030-01-06,
2031-01-05 and 2032-01-04. Both things are ordinary in an agreement, so it should take seconds, or README.md
should say what it costs.

### For the owner to decide
Each of these is documented or looks deliberate, and could still hurt someone.
- **Part-timers are seldom reported as overtaken.** With `hire Clerk at step 3`, a new Clerk on 22.5 hours
  starts on 22.00, above a colleague on 25 hours and 20.00. `no overtaking` is `broken for nobody`. This is
  the open question in NOTES.md.
- **A promise can be "kept" by dropping what it's about.** If the offer has none of today's promotions,
  `promotion gains at least 4%` and `no less than current terms` are kept, and the exit code is 0. The
  dropped promotions are named above that.
- **"Kept" leaves out anyone whose step doesn't follow from their service,** and `check` doesn't say so.
  With one unchanged Clerk scale, it calls `no overtaking` kept. `roster` finds it broken for two Clerks on
  step 1, hired on 2015-03-01 and 2026-09-01.
- **A line that's pasted twice counts twice.** Two copies of `[7] raise 2% on 2027-07-01` keep `raise of at
  least 4% by 2027-07-01`, with no warning.
- **`52 500` is two steps.** `grade Clerk: 52 500 54 250` is accepted, and traps are reported on its four steps.
- **A roster has no `--offered`.** With `move Page to Clerk` and `move Clerk to Officer`, a `Clerk` who's hired
  during the offer is paid as an Officer, and only `--member` shows it. The row has to say `Page`.
- **Someone on step 1 is taken to have stepped last year.** A Clerk hired on 2022-10-01 and still on step 1 is
  denied the step of 2027-10-01 by the offer's `after 24 months`, after five years there.
- **Today's earlier raises aren't cited.** The examples' trap 6 compares with 18.93, and the only current
  clause that it cites as responsible ends at 18.20.
- **A grade's name can hide a promotion.** With grades `Assistant`, `Director` and `Assistant to Director`,
  `promote Assistant to Director: step 1` is refused. The longest name wins, which neither page says.

## 2027-01-09, second review, at 184a037

The code is as it was for the review above, so its two bugs stand. This one looked at what that one didn't:
the details of each trap, the handouts and the clauses that are cited.

**Tried,** on the built program:
- `check` on 800 random pairs of agreements, and `--member` for 6,400 members under 800 more, against a
  day-by-day model written for this review. The rates, last days and table totals of the traps agreed, and so
  did the counts and `Breaks` lines for guarantees that name one grade (all but `no overtaking` and
  `promotion gains`).
- For each trap that doesn't name an amount, undoing the offer's uncited changes one at a time, to see
  whether the trap went away. That found bug 3.
- Long scales, 150 grades, many broken guarantees, freezes and waits, for time. Most took 2 to 11 s. With 15
  grades of 10 steps over five years, common step dates and four different waits took 24 s and 1.3 GB, which
  is worth timing along with bug 2.
- Files that are swapped, joined, cut short, linked, piped or in UTF-16, a report given back as input, and
  odd options. Each was read rightly or refused. Nothing panicked.

### Bug 3. A trap can leave out the one clause that causes it
SPEC.md and rule 6 promise the clauses responsible. In both cases below, the trap comes from the offer's only
change, and every clause that's cited is the same in both agreements. A committee would be sent to bargain
over the wrong lines. All four files have these:

    pay hourly
    hours 40, 20
    round half up to 0.01
    steps on anniversary

The current terms add `term 2024-07-01 to 2027-06-30`, and the offers `term 2027-07-01 to 2029-06-30`.

**The order.** Both agreements add the lines below. The current terms have `order raise, promotion, step`, and
the offer has `order raise, step, promotion`.

    grade Clerk: 22.00 23.00
    grade Technician: 21.50 22.50 23.50
    promote Clerk to Technician: next higher rate, reset anniversary

Run `roster --member Ada` on:

    name,grade,step,hired,promoted,to
    Ada,Technician,2,2026-03-01,,
    Ben,Clerk,1,2026-10-01,2027-10-01,Technician

- **Right:** the offer's `order` line is cited. Ben steps and is then promoted, to 23.50 against Ada's 22.50.
  With today's order in the offer, he lands on 22.50 and nobody is overtaken.
- **It cited** only `steps`, `grade Technician` and `promote`. `check` reports the same overtaking as its
  trap 2, and the `order` line is nowhere in its report, even under "In other careers, also".

**A move.** Both agreements add `order raise, step, promotion` and `grade Clerk: 20.00 21.00 22.00 23.00`. The
current terms add `grade Page: 21.00 22.00`, and the offer `move Page to Clerk: nearest rate`. Run
`roster --member Ada` on:

    name,grade,step,hired
    Ada,Clerk,3,2025-03-01
    Ben,Page,2,2025-09-01

- **Right:** the `move` is cited. Without it, Ben stays on a Page's top step of 22.00, and never shares Ada's
  grade. With it, he steps to 23.00 on 2027-09-01, while she's on 22.00.
- **It cited** only `steps` and `grade Clerk`. Nor does `check` cite the move in its trap 2, where a new Page
  is hired as a Clerk on 20.00 in place of 21.00.

### For the owner to decide
Each of these is documented or looks deliberate, and could still hurt someone.
- **A newer hire who's promoted later, onto a higher step, may never be reported.** With the examples, take two
  Clerks on step 2. Ada was hired on 2025-09-01 and is promoted on 2029-08-01, and Ben on 2025-09-15 and
  2029-10-01. From then to the end they're both Technicians, Ben on 24.98 and Ada on 23.97, and `no overtaking`
  is `broken for nobody`. He was "already paid more", by a Clerk's step that she missed by being promoted.
- **"Also under current terms" can excuse something far worse.** A promotion that loses 0.01 an hour today and
  5.00 under the offer gets that note.
- **A member's old trap hides a new one of its kind.** Ada and Ben are Clerks on step 1, hired on 2015-03-01 and
  2026-09-01, and the offer adds `hire Clerk at step 4`. Her line and her handout only say that Ben passes her,
  as he would today. They don't mention Cy, who's hired on step 4 on 2027-10-01. If Cy is hired on 2027-08-01,
  she's shown as passed by Cy without the note, though NOTES.md gives it for "that kind of trap on any day".
- **Clauses that did nothing are called responsible.** An offer with no raises that breaks `minimum rate 25.00`
  has its `round` line cited. The examples' trap 9 cites it too, with all three raises.
- **A promotion keeps a promised raise.** With the examples, a Page on step 3 is denied the promised 3%. If
  they're promoted on 2027-09-01, it's `broken for nobody`. README.md only says that steps count.
- **`#7 freeze steps …` is skipped as a comment,** and `check` finds no traps. README.md says that it takes `# `,
  with a space.
- **A scale that repeats a rate sends people back.** On `20.00 21.00 21.00 21.00 22.00`, a move by `nearest rate`
  puts step 4 on step 2, which delays 22.00 by two years. NOTES.md says that a tie goes to the higher.
- **Names that look the same count as two members:** `Al B` with a space and with a no-break space, or `José`
  with its accent encoded in two ways.
