# Notes

## Open questions
- **Are the errors of the reference time and the period independent?** SPEC.md gives no covariance,
  so they're taken to be. That's right for a reference near the middle of the data that it came from.
- **Is the secondary's phase exact?** SPEC.md gives it no uncertainty, so it's taken to be exact, and
  the same in every cycle.

## What must always hold
1. A minimum gets a number only if that eclipse fits it and no other cycle or type does.
2. If several eclipses fit, the minimum is marked ambiguous, and its candidates are all of those and
   no others, however far they are from the nearest one.
3. A minimum is said to fit nothing only if no eclipse fits it.
4. A residual is the observed time minus the predicted time, so a late eclipse has a positive one.
5. A prediction's uncertainty grows with its distance from the reference, equally in both directions.
6. Admitting to more uncertainty never rules an eclipse out.
7. No minimum is dropped or misread. Input that can't be read exactly is refused, with its line.
