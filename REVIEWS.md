# Reviews

## 2027-01-06, at 545fe93
**No bug found.**

### What I tried
- About 18,000 drawn files against a new model in exact fractions, with and without `--refine` and
  `--mark-repeats`. They had ties, repeats, several multiples and places, and values near both ends of
  the 30 digits. Every verdict, candidate, fit, refusal and rerun by the printed ephemeris agreed.
- About 1,000 simulated archives of 30 to 10,000 minima with known cycles, some with understated errors
  or a slowly changing period. All settled, and no minimum got a wrong number.
- Odd CSV (quotes, CRs, byte order marks, # lines, two files joined, 70,000 columns, a row of 1 MiB and
  one byte more) and options at their limits.
- A file cut short, replaced while in use or reached by a link, a full or closed output, and the report
  piped back in. The library from another project, with a tie and reference cycles up to 10^3000.
- A million rows with `--mark-repeats`, in four shapes. The slowest took 13 s.

### For the owner to decide
Each of these follows the rules as they're written, but could hurt a user. The worst is first. They
use the ephemeris of README.md's first command, and the rows are under the header `time,uncertainty`.

1. **With `--refine`, one bad timing can give a good one the wrong number, with no sign of it.** The rows
   `2450250.5,0.001` `2450125.5,0.001` `2449875.5,0.001` `2350000.5,0.01` fit a period of 2.5 exactly,
   and the last is numbered as the primary of cycle -40000. Add `2445000.45,0.001`, which is 0.05 early.
   The report says "5 of 5 minima; scatter 1.35", the period is 2.500024951 +/- 0.000000306, and
   2350000.5 is now numbered as a *secondary*. The period is constant, so README.md's warning doesn't
   cover this. Should it warn that a lone distant timing steers the fit, and nothing checks it?
2. **With `--refine`, a phase that's slightly off can discredit the primaries.** README.md says that it
   shows up as secondaries that fit nothing. These are exact times for a period of 2.5 and a phase of
   0.404: `2455000.5,0.001` `2455001.51,0.001` `2455004.01,0.001` `2455006.51,0.001` `2455009.01,0.001`.
   Refined with 0.4, the four secondaries are numbered, the primary is no-fit, the scatter is 0.06, and
   the period is off by 15 of its uncertainties. Should README.md warn of it, or the phase be fitted?
3. **A row that's commented out still counts, if the first column is an ignored one.** Under
   `id,time,uncertainty`, the line `# b,2445000.45,0.001` is numbered and weighed, so it spoils the fit
   in item 1 just the same. README.md gives the rule, but a run says nothing. Should "# " be refused?
4. **`--mark-repeats` counts a time twice if its uncertainties differ,** as with `2450250.503,0.001` and
   `2450250.503,0.0011`. The ticket calls the second a repeat. With 300 minima listed again with one more
   digit in each uncertainty, the period's uncertainty fell by 27%, which is the ticket's complaint.
   This is the open question in NOTES.md.
5. **A report is accepted as input,** if it has no no-fit, repeat or range rows, since it has the columns
   `time` and `uncertainty`. The combined uncertainty is then taken for the observed one, so
   `2450250.503,0.001` gets 0.004142 and then 0.005772, and each candidate becomes a minimum.
6. **A file that's cut inside its last number is read as whole,** since the last line needs no LF.
   `2450250.53,0.015` is numbered, but cut to `2450250.53,0.0` it's no-fit, and the exit code is 0.
7. **A numbering that flips back and forth is tried for all 100 fits.** `2445000.603,0.005`
   `2450500.51,0.005` `2450250.504,0.001` never settle. With 10,000 no-fit rows added, that took 7 s to
   say, and with 100,000 it took 73 s. None of the simulated archives did this.

README.md's two warnings on refining are real, and a run shows neither. A period that changes gets
`2400001.5,0.001`, a primary that's a day late, numbered as a secondary with a scatter of 0.06, beside
four minima near the reference. A file with only the reference, `2450000.5,0.0004`, lowers its
uncertainty to 0.000283.

## 2027-01-06, at 8a3709f
**No bug found.** The code is the same as in the review above, so I looked where that one didn't.

### What I tried
- About 107,000 small files against a separate CSV reader, written from NOTES.md. They had every string
  of up to five quotes, commas, spaces, CRs, #s and 1s, in five places, or drawn damage such as NULs and
  bad UTF-8. No row was lost or misread. The readers differed only in which message refuses a CR before
  a quote, and in that the program skips a row of empty cells with a byte order mark in it.
- A million rows under 5,000 ephemerides, with values built from powers of two, to strain the long
  division and the square root. Nothing panicked, and each listed candidate's residual and uncertainty
  were right to 30 places.
- 1,200 untidy archives with `--refine`: separate seasons, a wobble from a third star, mixed time scales,
  and slips of an hour, a day or 2400000. In five, some minima got wrong numbers, and one didn't settle.
  A separate model of the rules did the same in all six. They led to items 1, 3 and 4 below.
- Options that are repeated, joined or oddly spelled, odd file names, FIFOs, a closed input, and slow
  non-blocking pipes.
- The library from another project, with the multiple times the period's uncertainty just below, at and
  just above the period, and refining with no minima or a time of nearly 5,000 digits.
- Size. A million rows took 7.5 s, 7.7 s with `--mark-repeats`, and 42 s and 550 MB with `--refine` too.
  One time with a million uncertainties, one minimum with about a million candidates listed, a comment
  of 100 MB and numbers padded with a million zeros each took under 8 s.

### For the owner to decide
Each of these follows the rules as they're written, but could hurt a user. The worst is first. The
ephemeris and the header are as in the review above, unless they're given.

1. **With `--refine`, one row in MJD among Julian dates can take over the fit.** With
   `--period-uncertainty 2e-7`, the rows `2450250.5,0.001` `2437500.5,0.001` `2425000.5,0.001`
   `2450500.5,0.001` fit 2.5 exactly. Write the last as `50500.0,0.001`, and it's numbered as cycle -959800,
   6,500 years back, with a residual of -0.00003. The good 2425000.5 becomes no-fit, and the period is
   2.50000052123 +/- 0.00000000228, which is off by 229 of its uncertainties. It's a likely way into
   item 1 above, for a merged archive. Should a run warn of a row that's so far from the rest?
2. **Rows whose ids begin with # vanish, if they're above the header.** Under `id,time,uncertainty`, the
   rows `#1,2450003,0.001` `#2,2450005.5,0.001` `x3,2450008,0.001` get three verdicts. After
   `LC_ALL=C sort -u`, the first two are comments, so only the last is reported, and the exit code is 0.
   Likewise, a list of such rows under `#,time,uncertainty` is refused alone, as README.md says, but is
   dropped whole if another list with a good header follows it. Should a comment above the header be
   refused if it would read as a row? NOTES.md now gives that as the way to leave a row out.
3. **A rival that just misses isn't shown, and `--refine` then makes the choice look certain.**
   `2462501.15,0.001` is the primary of cycle 5000 if the period is 2.50013, which is 3.25 uncertainties
   from the given one. It's numbered as the secondary, which is 1.75 away. Refined, its residual is
   -0.00001 and the period is 2.499930008 +/- 0.000000377. Should the note name a close runner-up?
4. **A large archive that would settle can run out of fits.** For n from 1 to 5000, take the time
   2450000.5 + 2.5 n + 0.01 sin(n / 2000) + 0.0003 sin(n²), to six places, with an uncertainty of 0.0002.
   The program says that it doesn't settle in 100 fits. The model settles at the 172nd, with 2,161 rows
   numbered. Should the message say that the period may be changing?
