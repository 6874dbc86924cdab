# Notes

## Open questions
None.

## What must always hold
Rules 1 to 6 are about any one ephemeris, given or refined. With `--mark-repeats`, a repeat's verdict
is a `repeat` row under its own line number, which names the line where that minimum is judged.

1. A minimum gets a number only if that eclipse fits it and no other cycle or type does.
2. If several eclipses fit, the minimum is marked ambiguous, and its candidates are all of those and
   no others, however far they are from the nearest one.
3. A minimum is said to fit nothing only if no eclipse fits it.
4. A residual is the observed time minus the predicted time, so a late eclipse has a positive one.
5. A prediction's uncertainty grows with its distance from the reference, equally in both directions.
6. Admitting to more uncertainty never rules an eclipse out.
7. No minimum is dropped or misread. Input that can't be read exactly is refused, with its line.
8. Every line that isn't the header, a comment or an empty row gets its own verdict under its own line
   number, or else the file is refused.
9. A cell never holds a line break, LF or CR, even in the header, an ignored column or an empty row.
10. A refined ephemeris is the fit of exactly the minima that its report shows as numbered. No
    ambiguous or no-fit minimum has any weight in it.
11. The same file with the printed ephemeris, and without `--refine`, gives exactly the same report.
12. The order of the rows never changes the refined ephemeris, or any minimum's verdict.
13. With `--mark-repeats`, adding an exact copy of a row at the end of the file changes nothing in the
    output, except that it adds one `repeat` row.
14. Without `--mark-repeats`, no row is a repeat. The library never treats a minimum as one.
15. No line is skipped as a comment above the header that would get a verdict below it.
16. Just the rows that steer the last fit are named, whatever the order of the rows. A warning changes
    neither the report nor the exit code.

## Other rules
- The errors of the reference time and the period that a user gives are independent.
- The secondary's phase is exact, and the same in every cycle.
- A number may have 30 digits on each side of the point, and an exponent that fits in 32 bits. A
  longer one is refused.
- The period and the multiple must be above 0, and the secondary's phase between 0 and 1, exclusive.
- An uncertainty may be 0, which means exact, except with `--refine`. There a 0 is refused even in a
  row that would never be numbered. It can't be negative or left blank.
- The reference cycle is written like any other number, so `1e3` and `1000.0` are whole. The cycles
  that are reported may have more than its 30 digits.
- The only eclipse that fits needn't be the nearest in time, since one further from the reference is
  less certain. The minimum gets the number of the one that fits.
- If the multiple times the period's uncertainty is as large as the period, endlessly many eclipses
  fit. Every minimum is then ambiguous, and its candidates are ranges with open ends.
- If nothing fits and a primary and a secondary are equally near, the primary is given as the nearest.
- With `--mark-repeats`, a row is a repeat if an earlier row has the same time and uncertainty, by
  value. Its note names the first such row. It has no weight in any fit, is left out of both counts
  in "refined from 4 of 5 minima", and is still checked like any other row.
- Rows with the same time and different uncertainties aren't repeats, so each is judged and weighed.
  Keeping only the first would break rule 12.
- Each minimum is judged alone, and affects another's verdict only through the fit. Two may get the
  same number, and results keep the input's order.
- One bad row refuses the whole file, and no results are printed. A row may have up to 1 MiB.
- Of several bad rows, the first is reported. If it has a quoted cell that doesn't end on its line,
  the message says that, whatever else is wrong with the row.
- Lines are numbered by their LFs. A CR outside quotes is dropped at a line's end or in an empty row,
  and refuses the file anywhere else.
- Below the header, a # line with a comma refuses the file if a space or a tab follows its first #.
  Otherwise it's a row. To leave a row out, move it above the header, after a # and a space.
- Above the header, a # line with a comma refuses the file unless a space or a tab follows its first #.
- Below the header, a comment with a comma is refused even if a byte order mark comes before its #.
- Each of those refusals gives its own message, whatever quotes the line has. But a # line with a CR
  inside it is refused as any such row is, since the CR may have been meant to end the line.
- A header that begins with #, a row that isn't UTF-8, and a quote in an unquoted cell each refuse
  the file, even if the column is ignored.
- Column names ignore case, spaces around a cell are dropped, and rows of empty cells are skipped.
  Columns that are ignored may share a name.
- A header with all of a report's columns is refused as a report, even if it names `time` twice.
- Printed residuals and uncertainties are rounded half to even, from their values at 30 places.
  That's enough, though a value within 1e-30 of a tie can print as the tie does, and with
  `--places 30` an uncertainty is rounded down. Verdicts use the unrounded values.
- A fit's weights are rounded down, to 60 significant digits or more. The rest of it is exact until
  its results are rounded, so only a tie that hangs on the weights' last digits may go either way.
  That includes a tie over whether a row steers.
- Warnings are printed before the report, so they appear even if its reader stops early.
- The scatter is printed half to even, from its value at 30 places.
- Refining succeeds if the 100th fit settles. A value that its option would refuse ends it at once,
  even if a later fit might have mended that.
- An uncertainty's third digit is that of the rounded uncertainty. So 0.0009996 rounds to 0.00100, and
  its value gets five places.
- "can't refine" follows the `eclipses: ` prefix on standard error, as every other message does.
- An uncertainty of 1000 or more rounds its value to tens, or further. A period that rounds to 0 is
  refused, and so is a rounded value or uncertainty with a digit other than 0 past the 30th place.
