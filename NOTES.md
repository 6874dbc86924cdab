# Notes

## Open questions
None.

## What must always hold
1. A minimum gets a number only if that eclipse fits it and no other cycle or type does.
2. If several eclipses fit, the minimum is marked ambiguous, and its candidates are all of those and
   no others, however far they are from the nearest one.
3. A minimum is said to fit nothing only if no eclipse fits it.
4. A residual is the observed time minus the predicted time, so a late eclipse has a positive one.
5. A prediction's uncertainty grows with its distance from the reference, equally in both directions.
6. Admitting to more uncertainty never rules an eclipse out.
7. No minimum is dropped or misread. Input that can't be read exactly is refused, with its line.
8. Every line that isn't the header, a comment or an empty row gets its own verdict under its own line
   number, or else the file is refused.
9. A cell never holds a line break, LF or CR, even in the header, an ignored column or an empty row.

## Other rules
- The errors of the reference time and the period that a user gives are independent.
- The secondary's phase is exact, and the same in every cycle.
- A number may have 30 digits on each side of the point, and an exponent that fits in 32 bits. A
  longer one is refused.
- The period and the multiple must be above 0, and the secondary's phase between 0 and 1, exclusive.
- An uncertainty may be 0, which means exact. It can't be negative or left blank.
- The only eclipse that fits needn't be the nearest in time, since one further from the reference is
  less certain. The minimum gets the number of the one that fits.
- If the multiple times the period's uncertainty is as large as the period, endlessly many eclipses
  fit. Every minimum is then ambiguous, and its candidates are ranges with open ends.
- If nothing fits and a primary and a secondary are equally near, the primary is given as the nearest.
- Each minimum is judged alone. Two may get the same number, and results keep the input's order.
- One bad row refuses the whole file, and no results are printed. A row may have up to 1 MiB.
- Of several bad rows, the first is reported. If it has a quoted cell that doesn't end on its line,
  the message says that, whatever else is wrong with the row.
- Lines are numbered by their LFs. A CR outside quotes is dropped at a line's end or in an empty row,
  and refuses the file anywhere else.
- Below the header, a # line with a comma is a row, and gets a verdict or refuses the file. To leave
  a row out, move it above the header as a comment.
- A header that begins with #, a row that isn't UTF-8, and a quote in an unquoted cell each refuse
  the file, even if the column is ignored.
- Column names ignore case, spaces around a cell are dropped, and rows of empty cells are skipped.
  Columns that are ignored may share a name.
- Printed residuals and uncertainties are rounded half to even, from their values at 30 places.
  That's enough, though a value within 1e-30 of a tie can print as the tie does, and with
  `--places 30` an uncertainty is rounded down. Verdicts use the unrounded values.
