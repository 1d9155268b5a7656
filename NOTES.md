# Notes

## Open questions about the spec
None.

## Rules that must always hold
1. My pay is worked out in whole cents, rounded the way the agreement says.
2. Raises, steps and promotions on one day happen in the order that the agreement says.
3. A one-time bonus never counts as my base pay, so it can't hide a cut or keep a promise.
4. I'm only said to be overtaken by a newer hire who has my grade and my hours: my own, and not just
   my group's.
5. Every grade and step is tried, and no trap that a sample career meets goes unreported.
6. Every trap comes with its monthly comparison and the clauses responsible. For a roster, `--member`
   gives them.
7. A line that the checker doesn't understand is refused, never skipped or guessed at.
8. If I'm on the top step today and another top-step worker overtakes me, overtaking is reported in
   our grade, however long either of us has served, for the anniversaries that are tried.
9. Every overtaking that's reported is one that `follow` shows for those two workers, with any `reset`
   as their `--hired`.
10. If the new scale allows it, `next higher rate` pays me more, and `at least 4% more` gains me 4%.
11. A promise about my grade's promotions is never called kept if a sample promotion into or out of my
    grade breaks it. One between two other grades never breaks it.
12. If one of today's workers is in an overtaking that `check` reports, today's terms could have put
    them on their step. Someone who's only tried because a hiring rule leaves their step empty is still
    tried for every other trap. A member's step is taken as given.
13. Every change in my rate has a line in my table, and so does every raise that changes it.
14. Every member is counted once, with the pay that `follow` gives them, so the members and the years
    both add up to the total, to the cent.
15. If I'm on the roster, no kind of trap that I meet goes unlisted.
16. I'm paid for the hours that I really work, to the cent.
17. If everyone's hours are listed, the rule for unlisted hours changes no answer.
18. If undoing the offer's `order` or `move` line would remove my trap, that line is cited.

## Other rules
- Overtaking is when a later hire starts to be paid more than an earlier one, on a day when they share
  a grade and hours. Someone who was already paid more hasn't overtaken anyone, and nor has someone who
  was in the grade first and pulls ahead from equal pay.
- Those who keep their grade were in it before anyone who's moved in from another. A `move` to the grade
  of the same name keeps it. Otherwise, who was first goes by the day of their promotion, `reset` or hire.
- Two kinds of pay cut are reported, apart: a base rate that falls, and a base rate below what the
  current terms would have paid on that day.
- A promotion loses money if on any day it pays less than staying put would have, even if it pays more
  in the end.
- The workers on the top step today are those whom today's terms took there from their hire. `follow`
  also accepts someone who got there sooner, and they can overtake even when everyone steps on July 1.
  `check` doesn't try them.
- A current `hire` line with no date began with its term. So earlier hires began on step 1, and those
  hired just after can overtake them.
- For `at least 4% more`, the agreement's rounding can push up the rate that's looked for, but can't
  take a cent or more off it.
- After they expire, the current terms pay their last scale, with yearly steps.
- Anniversaries, hires and promotions are tried on the first of each month, and on and either side of
  each date on which a term, raise, freeze, hiring rule or common step starts, or a freeze lifts, and
  on the offer's last day. Hires and promotions are tried on those dates in its earlier years too.
- The dates that are either agreement's wait before or after a common step are tried in the same way.
  With steps on the first of the month, so are the offer's first two such days.
- Promotions are also tried on and around the worker's own steps. Wherever February 29 is tried as an
  anniversary, so is the 28th.
- Nobody in the sample is promoted twice, or before the offer starts. When the offer has any promotion,
  `check` says so just under its count of careers.
- Time on today's top step counts toward the wait for a step that the offer adds.
- Today's freezes and hiring rules apply to the time before the offer, and anniversaries are tried
  around their dates.
- In `follow`, someone below the top step is taken to have last stepped on the latest day that today's
  terms gave a step, even if their service would have taken them higher.
- The longest service that's tried is 15 years more than it takes to climb today's longest scale,
  with its freezes, and sit out the longer of the two waits. No service is too long to count, so a wait
  of decades can give an example who was hired a lifetime ago.
- Findings with the same kind, grade and leading clause are one trap. Its example is the costliest
  that was examined, preferring one that the current terms wouldn't also give.
- Listed hours that have the same `steps` lines get the same rates, so `check` follows the highest of them,
  and counts those careers for each.
- A raise is cited if it sets the worker's scale below the one that they're compared with, even before
  they reach the grade. Rounding is cited if the gap is at most one unit for each raise. What only tips
  a placement onto another step is left to the move or the promotion.
- An `order` or `move` line is undone by itself, and removes a trap if the worker would then not be in it on
  its first day. Undoing the `order` puts today's in its place. Undoing a `move` keeps its workers and new
  hires in the grade of their own name. If the offer drops that grade, it has today's rates, with the offer's
  raises and guarantees that name no grade, and no promotion into or out of it.
- A guarantee that no sample career touches, such as one on promotions in an offer with none, is kept.
- A promise that's missed by less than a cent is kept. The offer's own rounding excuses no more.
- A day is paid at the rate that it ends with. A month is a twelfth of a 52-week year, shared equally
  among its days, and rounded once to the cent in the agreement's direction. Tables show the rate at
  the month's end, and `check` folds months that pay the same into one row.
- With `order raise, move, …`, a table begins with the first day's raises for the scale that one of
  today's workers is put on.
- If one of today's workers has no `move` line, and the offer's scale, before its raises, has another rate
  for their step, their tables say `new scale` where a move would come, with the `grade` line's label.
- A table doesn't list a raise that a scale had just before someone is promoted or hired onto it, even
  on the same day, since it's the promotion or the hire that sets their rate.
- A February 29 anniversary falls on the 28th in other years. Nobody steps up on the day they're hired.
- If no step pays what a placement looks for, the worker gets the best-paid one. `same step` stops at
  the top, and a tie for `nearest rate` goes to the higher.
- A job or a promotion that only the offer has isn't compared with the current terms. A promotion that
  only the current terms have is named in the report, and isn't followed.
- A promotion into grades that the offer merges is compared with each of today's promotions to them, as
  a career of its own. `follow` prints a table for each.
- Raises, bonuses, hiring rules and guarantees have to be dated within their term. For a backdated
  offer, start the term on the backdated day. Back pay isn't worked out.
- An offer's freeze has to share a day with its term, so that a mistyped year can't hide it. Freezes in
  the current terms may have any dates.
- An offer has to end before the twentieth anniversary of its first day. The current terms have no such
  limit.
- A no-break space separates two amounts, like any other.
- So that the arithmetic stays exact, an amount is at most a billion, and a percentage is from -100%
  to 100,000% with up to four decimal places.
- A member's trap that starts before their promotion is in the grade that they leave. It lasts for as
  long as their real career stays behind, but no longer than its guarantee covers them. An overtaking
  lasts until either member is promoted, at most.
- A promotion that ends a member's trap isn't cited as responsible for it.
- A roster's line number is the one on which the row starts. A quote inside an unquoted cell is refused,
  and so is a column with no heading.
- Hours that aren't listed belong with the nearest that are, or halfway between two, with the higher. That
  group decides which `steps` line applies and is cited, in each agreement, and nothing else.
- Zeros after the second decimal place of someone's hours don't count, so `22.500` is 22.5.
- `--member` gives a second trap of a kind only if it breaks a guarantee that the first doesn't. It's then
  headed "Another like trap 3", so that the numbered traps are the member's lines in the report.
- `Ada` and `ada` are different names.
