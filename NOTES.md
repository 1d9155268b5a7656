# Notes

## Open questions about the spec
- **What is overtaking?** Taken as: a later hire starts to be paid more than an earlier one, on a day
  when they share a grade and hours. Someone who was already paid more hasn't overtaken anyone, and
  nor has someone who was in the grade first and pulls ahead from equal pay.
- **What is a pay cut?** Both readings are reported, apart: a base rate that falls, and a base rate
  below what the current terms would have paid on that day.
- **When does a promotion lose money?** Taken as: on any day it pays less than staying put would have,
  even if it pays more in the end.
- **What do the current terms pay after they expire?** Taken as: their last scale, with yearly steps.

## Rules that must always hold
1. My pay is worked out in whole cents, rounded the way the agreement says.
2. Raises, steps and promotions on one day happen in the order that the agreement says.
3. A one-time bonus never counts as my base pay, so it can't hide a cut or keep a promise.
4. I'm only said to be overtaken by a newer hire who has my grade and my hours.
5. Every grade and step is tried, and no trap that a sample career meets goes unreported.
6. Every trap comes with its monthly comparison and the clauses responsible.
7. A line that the checker doesn't understand is refused, never skipped or guessed at.
