# Notes

## Open questions
None.

## What must always hold
Rules 1 to 4 are about any one ephemeris, given or refined.

1. A minimum is numbered only if that eclipse fits it and no other does, and is no-fit only if none
   does. If several fit, it's ambiguous, and its candidates are all of those and no others, however far
   they are from the nearest one.
2. A residual is the observed time minus the predicted time, so a late eclipse has a positive one.
3. A prediction's uncertainty grows with its distance from the reference, equally in both directions.
4. Admitting to more uncertainty never rules an eclipse out.
5. No minimum is dropped or misread. Every line that isn't the header, a comment or an empty row is read
   exactly, and gets its own verdict under its own line number, or else the file is refused with the
   line at fault. A line that would get a verdict below the header is never a comment above it. A marked
   repeat's verdict is its `repeat` row, which names the line where that minimum is judged.
6. A cell never holds a line break, LF or CR, even in the header, an ignored column or an empty row.
7. A refined ephemeris is the fit of exactly the minima that its report shows as numbered. No ambiguous
   or no-fit minimum has any weight in it.
8. The same file with the printed ephemeris, and without `--refine`, gives exactly the same report.
9. Just the rows that steer the last fit are named, and a warning changes neither the report nor the
   exit code.
10. The order of the rows never changes the refined ephemeris, any minimum's verdict, or which rows
    steer.
11. Only `--mark-repeats` makes a row a repeat, and the library never does. With that option, an exact
    copy of a row at the end of the file adds one `repeat` row, and changes nothing else in the output.

## Other rules
These are the ones that neither SPEC.md nor README.md gives.

### Input
- Column names ignore case, and columns that are ignored may share a name. A report's header is refused
  as a report even if it names `time` twice.
- Spaces around a cell are dropped.
- A row of empty cells is skipped at any width, and above the header too. If it has other blanks than
  ASCII's, such as a no-break space, it's skipped only below the header and at the header's width.
- Lines are numbered by their LFs. A CR outside quotes is dropped at a line's end or in an empty row,
  and refuses the file anywhere else. That includes a # line, where it may have been meant to end the line.
- Any other # line that's on the wrong side of the header gets its own message, whatever quotes it has.
  Below the header, a comment with a comma is refused even if a byte order mark comes before its #.
- A row may have up to 1 MiB.
- Of several bad rows, the first is reported. If it has a quoted cell that doesn't end on its line,
  the message says that, whatever else is wrong with the row.
- An uncertainty can't be negative or left blank. It may be 0, which means exact, but `--refine` refuses
  that even in a row that would never be numbered.
- The reference cycle is written like any other number, so `1e3` and `1000.0` are whole.

### The report
- Each minimum is judged alone, and affects another's verdict only through the fit. Two may get the
  same number, and results keep the input's order.
- The only eclipse that fits needn't be the nearest in time, since one further from the reference is
  less certain. The minimum gets the number of the one that fits.
- A cycle that's reported may have more than 30 digits, and endlessly many candidates are given as
  ranges with open ends.
- Printed residuals, uncertainties and the scatter are rounded half to even, from their values at 30
  places. So a value within 1e-30 of a tie can print as the tie does, and with `--places 30` an
  uncertainty is rounded down. Verdicts use the unrounded values.
- Every message on standard error begins with `eclipses: `.
- Warnings are printed before the report, so they appear even if its reader stops early.

### Refining
- A fit's weights are rounded down. The rest of it is exact until its results are rounded, so only a
  tie that hangs on the weights' last digits may go either way.
- Refining succeeds if the 100th fit settles. A value that its option would refuse ends it at once,
  even if a later fit might have mended that.
- An uncertainty's third digit is that of the rounded uncertainty. So 0.0009996 rounds to 0.00100, and
  its value gets five places.
- An uncertainty of 1000 or more rounds its value to tens, or further. A period that rounds to 0 is
  refused, and so is a rounded value or uncertainty with a digit other than 0 past the 30th place.
