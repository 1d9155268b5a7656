# Notes

## Open questions about the spec
None.

## Rules that must always hold
1. My pay is worked out in whole cents, for the hours that I really work, and rounded the way the
   agreement says.
2. Raises, steps and promotions on one day happen in the order that the agreement says.
3. A one-time bonus never counts as my base pay, so it can't hide a cut or keep a promise.
4. I'm only said to be overtaken by a newer hire who has my grade and my own hours, and only if `follow`
   shows it for the two of us, with any `reset` as `--hired`. In `check`, those of us who are employed
   today are on steps that today's terms could have put us on. A member's step is taken as given.
5. Every grade and step is tried, and no trap that a sample career meets goes unreported. That includes
   one top-step worker overtaking another, however long either has served, for the anniversaries that are
   tried. A step that a hiring rule leaves empty is tried for every trap but overtaking. If I'm on the
   roster, no kind of trap that I meet goes unlisted.
6. Every trap comes with its monthly comparison and the clauses responsible, which include the offer's
   `order` or `move` line if undoing it would remove the trap. For a roster, `--member` gives them.
7. A line that the checker doesn't understand is refused, never skipped or guessed at.
8. If the new scale allows it, `next higher rate` pays me more, and `at least 4% more` gains me 4%.
9. A promise about my grade's promotions is never called kept if a sample promotion into or out of my
   grade breaks it. One between two other grades never breaks it.
10. Every change in my rate has a line in my table, and so does every raise that changes it.
11. Every member is counted once, with the pay that `follow` gives them, so the members and the years
    both add up to the total, to the cent.

## Other rules
These are the ones that neither SPEC.md nor README.md gives.

### The files
- Raises, bonuses, hiring rules and guarantees have to be dated within their term. Freezes in the current
  terms may have any dates.
- A current `hire` line with no date began with its term. So earlier hires began on step 1, and those
  hired just after can overtake them.
- A no-break space separates two amounts, like any other.
- Zeros after the second decimal place of someone's hours don't count, so `22.500` is 22.5.
- A roster's line number is the one on which the row starts. A quote inside an unquoted cell is refused,
  and so is a column with no heading.

### Careers and pay
- After they expire, the current terms pay their last scale, with yearly steps.
- A February 29 anniversary falls on the 28th in other years. Nobody steps up on the day they're hired.
- Time on today's top step counts toward the wait for a step that the offer adds.
- In `follow`, someone below the top step is taken to have last stepped on the latest day that today's
  terms gave a step, even if their service would have taken them higher. It also accepts someone who got
  to the top step sooner than those terms allow, and they can overtake even when everyone steps on July 1.
- If no step pays what a placement looks for, the worker gets the best-paid one. `same step` stops at
  the top, and a tie between two rates for `nearest rate` goes to the higher.
- A job or a promotion that only the offer has isn't compared with the current terms. A promotion that
  only the current terms have is named in the report, and isn't followed.
- A promotion into grades that the offer merges is compared with each of today's promotions to them, as
  a career of its own. `follow` prints a table for each.
- A day is paid at the rate that it ends with. A month is a twelfth of a 52-week year, shared equally
  among its days.

### The sample
- Anniversaries, hires and promotions are tried on the first of each month, and on and either side of:
  - each date on which a term, raise, freeze, hiring rule or common step starts, or a freeze lifts
  - the dates that are either agreement's wait before or after a common step
  - the offer's first two firsts of a month, if steps come on the first of the month
- They're tried on the offer's last day too, and hires and promotions on all those dates in its earlier years.
- Anniversaries are also tried around today's freezes and hiring rules from before the offer. Wherever
  February 29 is tried as an anniversary, so is the 28th.
- The longest service that's tried is 15 years more than it takes to climb today's longest scale,
  with its freezes, and sit out the longer of the two waits. No service is too long to count, so a wait
  of decades can give an example who was hired a lifetime ago.
- Listed hours that have the same `steps` lines get the same rates, so `check` follows the highest of them,
  and counts those careers for each.

### Traps
- Those who keep their grade were in it before anyone who's moved in from another. A `move` to the grade
  of the same name keeps it. Otherwise, who was first goes by the day of their promotion, `reset` or hire.
- Findings with the same kind, grade and leading clause are one trap. Its example is the costliest
  that was examined, preferring one that the current terms wouldn't also give.
- A member's trap that starts before their promotion is in the grade that they leave. It lasts for as
  long as their real career stays behind, but no longer than its guarantee covers them. An overtaking
  lasts until either member is promoted, at most.
- `--member` gives a second trap of a kind only if it breaks a guarantee that the first doesn't. It's then
  headed "Another like trap 3", so that the numbered traps are the member's lines in the report.

### The clauses responsible
- A raise is cited if it sets the worker's scale below the one that they're compared with, even before
  they reach the grade. Rounding is cited if the gap is at most one unit for each raise. What only tips
  a placement onto another step is left to the move or the promotion.
- An `order` or `move` line is undone by itself, and removes a trap if the worker would then not be in it on
  its first day. Undoing the `order` puts today's in its place. Undoing a `move` keeps its workers and new
  hires in the grade of their own name. If the offer drops that grade, it has today's rates, with the offer's
  raises and guarantees that name no grade, and no promotion into or out of it.
- A promotion that ends a member's trap isn't cited as responsible for it.

### The monthly tables
- Tables show the rate at the month's end, and `check` folds months that pay the same into one row.
- With `order raise, move, …`, a table begins with the first day's raises for the scale that one of
  today's workers is put on. It doesn't list a raise that a scale had just before someone is promoted or
  hired onto it, even on the same day, since it's the promotion or the hire that sets their rate.
- If one of today's workers has no `move` line, and the offer's scale, before its raises, has another rate
  for their step, their tables say `new scale` where a move would come, with the `grade` line's label.
