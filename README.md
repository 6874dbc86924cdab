# Eclipse cycle numbering

This is a Stet library, with a small command, for astronomers who time the eclipses of a pair of stars.
Each orbit, or *cycle*, has a deeper *primary* eclipse and a shallower *secondary* one, and the observed
moment of least light is a *minimum*.

You give it your minima and an *ephemeris*, which is the time of one primary eclipse, the period, the
uncertainty of each, and how far through the cycle the secondary falls. It tells you which eclipse each
minimum was and how early or late it came, and marks those that can't be numbered with confidence. It
can also refine the ephemeris from the minima that it numbers.

The library's verdicts are proved to follow the rule below, for every input. Refining is partly proved,
and the command's reading and printing are mostly only tested. The [last section](#whats-proved-and-whats-only-tested)
has the details.

## Numbering your minima
Build the command in this folder, where you can then run each example as it's shown:

    stet build src/eclipses/main.stet -o tmp/eclipses

Put the minima in a CSV file with the columns `time` and `uncertainty`, and give the ephemeris as options:

```sh
cat > tmp/minima.csv <<'END'
time,uncertainty
2450250.503,0.001
2449751.498,0.002
2450026.1,0.001
2425001.0,0.01
END
tmp/eclipses --reference 2450000.5 --reference-uncertainty 0.0004 \
  --period 2.5 --period-uncertainty 0.00004 --secondary-phase 0.4 tmp/minima.csv
```

The command prints this report:

```text
line,time,status,cycle,type,residual,uncertainty,note
2,2450250.503,numbered,100,primary,0.003000,0.004142,
3,2449751.498,numbered,-100,secondary,-0.002000,0.004476,
4,2450026.1,no-fit,,,,,nearest: secondary in cycle 10; residual -0.400000 +/- 0.001155
5,2425001,ambiguous,-10000,primary,0.500000,0.400125,candidate 1 of 2
5,2425001,ambiguous,-10000,secondary,-0.500000,0.400109,candidate 2 of 2
```

The minimum on line 2 of the file is the primary eclipse of cycle 100. Its *residual*, the observed time
minus the predicted one, shows that it came 0.003 days late. The uncertainty beside that combines yours
with the prediction's. No eclipse fits line 4. Line 5 is so far from the reference that two eclipses
fit, and each of those candidates gets a row.

## Options and exit codes
The first five options are required. With no file, the command reads standard input.

| Option | What it gives or does |
|-|-|
| `--reference TIME` | The time of a primary eclipse. |
| `--reference-uncertainty DAYS` | The standard error of that time. |
| `--period DAYS` | The length of a cycle, which must be above 0. |
| `--period-uncertainty DAYS` | The standard error of the period. |
| `--secondary-phase FRACTION` | How far through the cycle the secondary falls, above 0 and below 1. |
| `--reference-cycle N` | The cycle of the reference time, a whole number (0 by default). Every cycle that's printed is counted that way. |
| `-k K`, `--multiple K` | How many combined uncertainties a residual may be, above 0 (3 by default). |
| `--places N` | The decimal places of residuals and uncertainties (6 by default). |
| `--max-listed N` | The most candidates that get a row each (20 by default). |
| `--refine` | Fits a new ephemeris to the minima. See [Refining](#refining). |
| `--mark-repeats` | Counts each timing once. See [Repeated timings](#repeated-timings). |

A number in the ephemeris or the file may have up to 30 digits on each side of the point. If a minimum has
more candidates than `--max-listed`, one row gives them all as ranges, as in
`candidates: primary in cycles 91 to 111; secondary in cycles 91 to 110`.

The command exits with 0 whatever the verdicts are. One bad row or a bad header refuses the whole file,
so it prints no results and exits with 1. It exits with 2 for a bad option or a file that it can't read,
3 if output was lost, 4 if it can't refine, and 141 if its reader closed the pipe.

## How a minimum is judged
A cycle begins with its primary eclipse. The one at the reference time is the reference cycle's, which
is cycle 0 unless you say otherwise. For the eclipse of cycle n:

    position    = n for the primary, or n + secondary phase for the secondary
    x           = position - reference cycle
    residual    = observed time - (reference + x * period)
    uncertainty = sqrt(observed uncertainty² + reference uncertainty² + (x * period uncertainty)²)

The eclipse *fits* if |residual| <= multiple * uncertainty. A minimum is **numbered** if exactly one
eclipse fits, **ambiguous** if several do, and **no-fit** if none does. Every cycle is considered,
each with its own uncertainty, and the comparison is exact, with no floats.

Uncertainties are standard errors. Use one unit and one time scale throughout, such as BJD in days.
The errors of the reference time and the period are taken to be independent.

The secondary's phase is taken as exact, with no uncertainty of its own. A phase that's slightly off
shows up as well-timed secondaries that fit nothing. **With `--refine`, a good primary can miss instead,**
since the fit may follow the secondaries. The period is then biased, even though the scatter is small,
and there may be no warning.

## Refining
With `--refine`, the command fits a new ephemeris to the minima that are numbered, and judges them all
afresh by that, so a minimum may gain, lose or change its number. It repeats until a fit numbers just
the minima that it was made from, as the same eclipses.

**The fit assumes a constant period.** If the star's period changes, the refined uncertainties don't
allow for that, and a distant minimum may get the wrong number. **It also counts twice any minima that
your ephemeris came from,** if they're in the file, which makes the uncertainties too small.

The given ephemeris can't number the last minimum of this example, but the refined one can:

```sh
tmp/eclipses --refine --reference 2450000.5 --reference-uncertainty 0.0004 \
  --period 2.5 --period-uncertainty 0.00004 --secondary-phase 0.4 <<'END'
time,uncertainty
2450250.503,0.001
2449751.498,0.002
2450026.1,0.001
2425000.21,0.01
2350000.34,0.02
END
```

The command prints a [warning](#a-row-that-steers-the-fit) on standard error, and then the report:

```text
eclipses: warning: line 6 steers the fit, so check its time and its cycle
# refined from 4 of 5 minima; scatter 0.42
# --reference-cycle=-17 --reference=2449957.99955 --reference-uncertainty=0.000365 --period=2.500028995 --period-uncertainty=0.000000447 --secondary-phase=0.4
line,time,status,cycle,type,residual,uncertainty,note
2,2450250.503,numbered,100,primary,0.000058,0.001066,
3,2449751.498,numbered,-100,secondary,0.000845,0.002033,
4,2450026.1,no-fit,,,,,nearest: secondary in cycle 10; residual -0.400344 +/- 0.001065
5,2425000.21,numbered,-10000,primary,-0.000093,0.010957,
6,2350000.34,numbered,-40000,secondary,-0.000255,0.026824,
```

The report's second line is the new ephemeris. Its options give the same report without `--refine`, if
you keep any `-k`, `--places`, `--max-listed` or `--mark-repeats`.

### How the fit is made
- The fit is a least-squares line of time against position. Its measurements are each numbered row,
  and the reference time and the period that you gave. Each weighs 1/uncertainty². Without
  `--mark-repeats`, a timing that's listed twice weighs twice.
- The new reference cycle is the whole number nearest the weighted mean position of those rows and
  your reference time, and the later one in a tie. The phase stays.
- The scatter is sqrt(chi-squared / number of numbered rows). The new uncertainties are the standard
  errors of the line's time at that cycle and of its slope, multiplied by the scatter if it's above 1.
  They're then taken as independent.
- Each uncertainty is rounded to three significant digits, and its value to the place of the third,
  half to even. Minima are judged by the rounded values.
- An uncertainty of 0 can't be weighed, so it's a bad option or a bad row.
- It prints nothing, says "can't refine" and why, and exits with 4 if an ephemeris along the way numbers
  nothing, if 100 fits don't settle, or if a fit gives a value that its option would refuse.

### A row that steers the fit
A numbered row **steers** the last fit if a fit of all the other measurements, including your reference
time and period, would predict its eclipse with a standard error larger than the row's own uncertainty.
The fit then follows that row more than all the rest, so a wrong time or cycle there, such as an MJD
among Julian dates, can shift the period and still leave a small residual.

- **The row may be right, and bad timings that agree with each other may go unnamed.** A warning only
  says that the other measurements can't check that row well.
- Each such row gets a warning, in the file's order. The report and the exit code don't change.
- The standard error isn't rounded, or multiplied by the scatter. A tie doesn't steer, though the weights
  are rounded to 60 digits or more, so one that hangs on their last digits may go either way.
- A marked repeat has no weight here either. Without `--mark-repeats`, two copies of a timing seem to
  check each other, so neither is named.

## Repeated timings
An archive that's merged from several lists may have a timing twice. With `--mark-repeats`, it's judged
and weighed once. A row is a **repeat** if an earlier row has the same time and the same uncertainty.
Both are compared exactly, by value, so `0.001` and `1e-3` match, and other columns don't matter.

```sh
tmp/eclipses --mark-repeats --reference 2450000.5 --reference-uncertainty 0.0004 \
  --period 2.5 --period-uncertainty 0.00004 --secondary-phase 0.4 <<'END'
time,uncertainty
2450250.503,0.001
2449751.498,0.002
2450250.5030,1e-3
END
```

The repeat's row names the first line with that timing:

```text
line,time,status,cycle,type,residual,uncertainty,note
2,2450250.503,numbered,100,primary,0.003000,0.004142,
3,2449751.498,numbered,-100,secondary,-0.002000,0.004476,
4,2450250.503,repeat,,,,,same time as line 2
```

- With `--refine`, a repeat has no weight in any fit, and is left out of both counts in
  "refined from 4 of 5 minima".
- A repeat is checked like any other row, so a bad one refuses the file.
- **Rows with the same time and different uncertainties aren't repeats,** so each is judged and
  weighed. Keeping only the first would let the order of the rows change the results. If they're one
  observation, remove the row that you trust less.

## What the input file may hold
The header has to name the columns `time` and `uncertainty`, and any others are ignored.

- Every row is one line. A cell can't hold a line break, LF or CR, even in the header or an ignored
  column, so a quoted cell must end on its own line. Otherwise the file is refused, with the line
  where that cell opens. A quoted cell may hold commas and doubled quotes, and lines may end in CRLF.
- A line that begins with # is a comment if it has no comma. If it has one:
  - Above the header, it's a comment if a space or a tab follows its first #. Otherwise it refuses the
    file, so that a row such as `#1,2450003,0.001` can't vanish when the list is sorted.
  - Below the header, it refuses the file if a space or a tab follows its first #, as in
    `# b,2445000.45,0.001`. Move it above the header to leave it out, or quote its first cell to keep it.
  - Any other such line below the header is a row, so the id `#1` is accepted and the time `#N/A` is
    refused. **That means that `#b,2445000.45,0.001` is still a row,** and is judged and weighed.
- Each of these refuses the file too, even if the column is ignored:
  - A header that begins with #, as in `#,time,uncertainty`.
  - A row that isn't UTF-8.
  - A quote in an unquoted cell, as in `6" lens`. Write `"6"" lens"`.
- A report isn't accepted as input. A header that names all eight of its columns refuses the file, in
  any order, and with or without others. Give the original minima.

## The library
Add it to your project with `stet add DIR astro/eclipses`, where DIR is this folder, and call
`classify`. This program prints `primary 100, residual 0.003`:

```stet
import astro/eclipses { Ephemeris, Minimum, Number, classify }

fn exact(text: Str) -> Number { Number.read(text) else panic("that isn't a number") }

fn main() {
  star = Ephemeris {
    reference: exact("2450000.5"),
    reference_uncertainty: exact("0.0004"),
    period: exact("2.5"),
    period_uncertainty: exact("4e-5"),
    secondary_phase: exact("0.4"),
  }
  minimum = Minimum { time: exact("2450250.503"), uncertainty: exact("0.001") }
  Console.print(match classify(star, minimum, Number.of(3)) {
    :numbered(fit) => "{fit.eclipse.kind.name} {fit.eclipse.cycle}, residual {fit.residual}"
    :ambiguous(candidates) => "ambiguous: {candidates}"
    :no_fit(nearest) => "nothing fits, and the nearest is off by {nearest.residual}"
  })
}
```

`candidates.list(limit)` lists the candidates, and `star.timing(minimum, eclipse)` measures any one
of them. A value that's out of range, such as a negative uncertainty, panics when it's put in a
record, so check outside input with `Uncertainty.of`, `Positive.of` and `Phase.of`, which return none.
An `Ephemeris` may also be given a `reference_cycle`, which is a `big.Integer`.

`refine(star, minima, multiple)` returns a `Refinement`, which has the new `ephemeris`, the
`numbered_count`, the `scatter` and `steering`. That lists the minima that steer the fit, in order, by
their indices in `minima`, counting from 0. Pass the new ephemeris to `classify` for the verdicts.
`refine` fails with a `RefineError`, which prints as a message and is one of these:

| Case | Meaning |
|-|-|
| `:zero_uncertainty(parameter)` | That uncertainty of the given ephemeris is 0. |
| `:exact_minimum(index)` | The minimum at that index has an uncertainty of 0. |
| `:nothing_numbered(fits)` | Nothing is numbered after that many fits, which may be 0. |
| `:unsettled` | 100 fits didn't settle. |
| `:too_many_digits(parameter)` | A fit gave that value more than 30 digits on a side of the point. |
| `:period_not_positive` | A fit gave a period of 0 or less, once it was rounded. |

## What's proved, and what's only tested
The proofs take your ephemeris and timings as given, so they can't tell that one of those is wrong.
The command's reading of your file, and its report, are mostly only tested.

**Verdicts.** These are proved for every ephemeris, minimum and multiple:
- `classify` returns, unless memory or the stack runs out, or the check on the square root fails.
- A minimum is numbered only if that eclipse fits and no other does.
- It's ambiguous only if at least two eclipses fit, and its candidates are exactly those that fit.
- It's no-fit only if nothing fits, and no eclipse is closer in time than the one given as nearest.
  A tie goes to the primary.
- If the multiple times the period's uncertainty reaches the period, every minimum is ambiguous, with
  endlessly many candidates of each type. Below that, the candidates always come to an end.
- `candidates.list(limit)` has each candidate exactly once, in order of predicted time. It returns
  none just when there are more than the limit.
- Residuals and uncertainties follow the formulas above, to 30 places. In the 30th, a residual is
  rounded to the nearest digit, and an uncertainty is rounded down.
- A prediction's uncertainty grows with its distance from the reference, equally in both directions,
  unless the period's uncertainty is 0.
- Raising an uncertainty or the multiple never rules an eclipse out, and a minimum at exactly a
  predicted time always fits that eclipse.

**Refining.** These are proved for every ephemeris, list of minima and multiple:
- `refine` returns or fails, with the same exceptions as `classify`. It refuses every uncertainty of 0,
  and never gives that reason otherwise.
- A refined ephemeris comes from your ephemeris and just the minima that the refined one numbers. No
  ambiguous or no-fit minimum has any weight in it.
- Its phase is the one that you gave, and its other values are within the 30 digits.
- `steering` has just the numbered minima that steer the last fit, once each and in order. In that
  comparison every weight is rounded as in the fit, including the minimum's own, and the standard error
  is defined by the usual formula for a least-squares line.
- Its values are only partly proved to be right. These two steps of the fit are proved:
  - Finding the line. Before it's rounded, no other line has a smaller weighted sum of squared residuals,
    by weights that are right to 60 digits. The order of the measurements doesn't change it.
  - Rounding. An uncertainty gets three significant digits, and its value is rounded at the place of the
    third. Both go to the nearest, and to the even one in a tie.

**Repeats.** These are proved for every list of rows that have been read, if marking them finishes:
- A row is marked just when an earlier one has the same time and uncertainty, and the mark is the first
  such row's line. Marking changes no row's line, time or uncertainty.
- Once the repeats are left out, every timing is still there exactly once, and none is added, whatever
  the order of the rows. A timing is a time with its uncertainty.
- A copy of a row at the end is marked, and changes neither the other marks nor the timings that remain.

**Numbers.** These are proved by the definition of a written number in src/numeral.stet:
- `Number.read` gives exactly the value that's written, or none. It accepts just the numbers that need
  at most 30 digits on each side of the point, as long as any exponent fits in 32 bits.
- `to_fixed` prints the nearest number with that many places, and the even one in a tie.
- A number that's printed in full is exact, and reads back the same if it's within the 30 digits.
- Reading and printing return, unless memory or the stack runs out.

**Reading the file.** Only these three parts are proved:
- A quoted cell never swallows the next line.
- Once the header is found, a line with a comma is never taken for a comment.
- No line that would be read as a row below the header is taken for a comment above it.

**Checked on every call.** The verdicts and uncertainties rely on an integer square root, whose answer
is checked each time. A wrong one would stop the program.

**Only tested.** Tests check these, but nothing proves them:
- The square root passes its check and the stack suffices, on inputs out to both ends of the 30 digits.
- Refining works out the new ephemeris and the scatter from the line correctly, and gives up only when
  it should.
- The order of the rows never changes the outcome of all the fits together, or which rows steer, and the
  printed ephemeris gives the same report.
- The command warns of each minimum in `steering`, under its own line.
- With `--mark-repeats`, other spellings of a number match, and the command prints and refines by the
  marks, so a copy of a row adds only its `repeat` row to the output.
- `candidates.list` doesn't fill the memory with candidates that are over its limit.
- A time is printed with no trailing zeros, zero has no sign, and ranges are worded as shown above.
- The rest of the command's options, output and CSV work as described. In particular, every row gets its
  own verdict, and a CR in a cell is refused.

The tests also compare the verdicts with two searches that try each eclipse in turn, refining and its
warnings with a model in exact fractions, and `--mark-repeats` with a plain run on the same file without
its repeats.
