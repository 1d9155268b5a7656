# Reviews

## 2027-01-09, at 930dcf0

**Tried,** on the built program:
- 600 random pairs of agreements, each with 20 members, against a day-by-day model written for this
  review. It drew moves, merged grades, waits, freezes, resets and unlisted hours. Pay, bonuses and trap
  lines all agreed. But it took "in the grade first" from the code, so bug 1 was found by hand.
- 4,600 more pairs, each with 5,000 members who are hired and promoted on any day and are on the steps
  that they earned. None broke a guarantee that `check` called kept.
- Odd CSV (BOM, CR, open quotes, line breaks and direction marks in names, Latin-1), odd hours and dates,
  pipes, a full disk, the years 0 and 9999, a one-day offer, the largest amounts, and 50,000 members.
  Nothing panicked.

### Bug 1. When an offer merges grades, overtaking from equal pay is missed, or falsely reported
Both agreements have these lines:

    pay hourly
    hours 40, 20
    round half up to 0.01
    order raise, step, promotion
    steps on anniversary
    grade Clerk: 20.00 21.00 22.00

The current terms add `term 2024-07-01 to 2027-06-30` and `grade Page: 19.00 20.00`. The offer adds
`term 2027-07-01 to 2029-06-30` and `move Page to Clerk: nearest rate`. The guarantee is `no overtaking`.
Run `roster` on each of these. In both, the two are Clerks on 20.00 from 2027-07-01, and the newer hire
steps to 21.00 on 2027-09-01.

    name,grade,step,hired,reset
    Ada,Clerk,1,2015-03-01,2027-02-01
    Ben,Page,2,2025-09-01,

- **Right:** Ben overtakes Ada on 2027-09-01, and the guarantee is broken for 1. She has been a Clerk since
  February, and he only since July. NOTES.md excuses a newer hire who pulls ahead from equal pay only if
  they were in the grade first, and rule 15 says that no kind of trap goes unlisted.
- **It printed** `Found no traps.` and `broken for nobody`, and exited with 0.

The other way round:

    name,grade,step,hired
    Cy,Page,2,2015-03-01
    Dee,Clerk,1,2026-09-01

- **Right:** no trap, by the same rule, since Dee was a Clerk ten months before Cy.
- **It printed** `Cy  Newer hire overtakes  2027-09-01  20.00  21.00  by Dee` and `broken for 1`, and
  exited with 1.

If the Page is instead promoted to Clerk on 2027-07-01, with the same pay on every day, both answers are right.

### Bug 2. `check` can take minutes on an offer that README.md says takes 3 seconds
README.md: "A five-year offer with 15 grades of 10 steps takes about 3 seconds", and it warns only of longer
terms. Start from the two agreements at the top of test/large.sh, begin the current term on 2023-07-01, and
add `raise 12% on 2027-07-01` to the offer. On 4 cores, `check --summary` took:

| Raises of 2% | Promotions | Time | Memory |
|-|-|-|-|
| Each October 1, as in the script | To the next grade | 3 s | 145 MB |
| Each October 1 | To any higher grade (105 lines) | 61 s | 2.0 GB |
| At the start of a pay period, yearly | To the next grade | 7 s | 255 MB |
| At the start of a pay period, twice a year | To the next grade | 22 s | 517 MB |
| At the start of a pay period, yearly | To any higher grade | **138 s** | **3.4 GB** |

The yearly dates are 2024-07-14, 2025-07-13 and 2026-07-12 in the current terms, and 2027-07-11, 2028-07-09,
2029-07-08, 2030-07-07 and 2031-07-06 in the offer. Twice a year adds 2028-01-09, 2029-01-07, 2030-01-06,
2031-01-05 and 2032-01-04. Both things are ordinary in an agreement, so it should take seconds, or README.md
should say what it costs.

### For the owner to decide
Each of these is documented or looks deliberate, and could still hurt someone.
- **Part-timers are seldom reported as overtaken.** With `hire Clerk at step 3`, a new Clerk on 22.5 hours
  starts on 22.00, above a colleague on 25 hours and 20.00. `no overtaking` is `broken for nobody`. This is
  the open question in NOTES.md.
- **A promise can be "kept" by dropping what it's about.** If the offer has none of today's promotions,
  `promotion gains at least 4%` and `no less than current terms` are kept, and the exit code is 0. The
  dropped promotions are named above that.
- **"Kept" leaves out anyone whose step doesn't follow from their service,** and `check` doesn't say so.
  With one unchanged Clerk scale, it calls `no overtaking` kept. `roster` finds it broken for two Clerks on
  step 1, hired on 2015-03-01 and 2026-09-01.
- **A line that's pasted twice counts twice.** Two copies of `[7] raise 2% on 2027-07-01` keep `raise of at
  least 4% by 2027-07-01`, with no warning.
- **`52 500` is two steps.** `grade Clerk: 52 500 54 250` is accepted, and traps are reported on its four steps.
- **A roster has no `--offered`.** With `move Page to Clerk` and `move Clerk to Officer`, a `Clerk` who's hired
  during the offer is paid as an Officer, and only `--member` shows it. The row has to say `Page`.
- **Someone on step 1 is taken to have stepped last year.** A Clerk hired on 2022-10-01 and still on step 1 is
  denied the step of 2027-10-01 by the offer's `after 24 months`, after five years there.
- **Today's earlier raises aren't cited.** The examples' trap 6 compares with 18.93, and the only current
  clause that it cites as responsible ends at 18.20.
- **A grade's name can hide a promotion.** With grades `Assistant`, `Director` and `Assistant to Director`,
  `promote Assistant to Director: step 1` is refused. The longest name wins, which neither page says.
