# Reviews

## 2027-01-06, at 545fe93
**No bug found.**

### What I tried
- About 18,000 drawn files against a new model in exact fractions, with and without `--refine` and
  `--mark-repeats`. They had ties, repeats, several multiples and places, and values near both ends of
  the 30 digits. Every verdict, candidate, fit, refusal and rerun by the printed ephemeris agreed.
- About 1,000 simulated archives of 30 to 10,000 minima with known cycles, some with understated errors
  or a slowly changing period. All settled, and no minimum got a wrong number.
- Odd CSV (quotes, CRs, byte order marks, # lines, two files joined, 70,000 columns, a row of 1 MiB and
  one byte more) and options at their limits.
- A file cut short, replaced while in use or reached by a link, a full or closed output, and the report
  piped back in. The library from another project, with a tie and reference cycles up to 10^3000.
- A million rows with `--mark-repeats`, in four shapes. The slowest took 13 s.

### For the owner to decide
Each of these follows the rules as they're written, but could hurt a user. The worst is first. They
use the ephemeris of README.md's first command, and the rows are under the header `time,uncertainty`.

1. **With `--refine`, one bad timing can give a good one the wrong number, with no sign of it.** The rows
   `2450250.5,0.001` `2450125.5,0.001` `2449875.5,0.001` `2350000.5,0.01` fit a period of 2.5 exactly,
   and the last is numbered as the primary of cycle -40000. Add `2445000.45,0.001`, which is 0.05 early.
   The report says "5 of 5 minima; scatter 1.35", the period is 2.500024951 +/- 0.000000306, and
   2350000.5 is now numbered as a *secondary*. The period is constant, so README.md's warning doesn't
   cover this. Should it warn that a lone distant timing steers the fit, and nothing checks it?
2. **With `--refine`, a phase that's slightly off can discredit the primaries.** README.md says that it
   shows up as secondaries that fit nothing. These are exact times for a period of 2.5 and a phase of
   0.404: `2455000.5,0.001` `2455001.51,0.001` `2455004.01,0.001` `2455006.51,0.001` `2455009.01,0.001`.
   Refined with 0.4, the four secondaries are numbered, the primary is no-fit, the scatter is 0.06, and
   the period is off by 15 of its uncertainties. Should README.md warn of it, or the phase be fitted?
3. **A row that's commented out still counts, if the first column is an ignored one.** Under
   `id,time,uncertainty`, the line `# b,2445000.45,0.001` is numbered and weighed, so it spoils the fit
   in item 1 just the same. README.md gives the rule, but a run says nothing. Should "# " be refused?
4. **`--mark-repeats` counts a time twice if its uncertainties differ,** as with `2450250.503,0.001` and
   `2450250.503,0.0011`. The ticket calls the second a repeat. With 300 minima listed again with one more
   digit in each uncertainty, the period's uncertainty fell by 27%, which is the ticket's complaint.
   This is the open question in NOTES.md.
5. **A report is accepted as input,** if it has no no-fit, repeat or range rows, since it has the columns
   `time` and `uncertainty`. The combined uncertainty is then taken for the observed one, so
   `2450250.503,0.001` gets 0.004142 and then 0.005772, and each candidate becomes a minimum.
6. **A file that's cut inside its last number is read as whole,** since the last line needs no LF.
   `2450250.53,0.015` is numbered, but cut to `2450250.53,0.0` it's no-fit, and the exit code is 0.
7. **A numbering that flips back and forth is tried for all 100 fits.** `2445000.603,0.005`
   `2450500.51,0.005` `2450250.504,0.001` never settle. With 10,000 no-fit rows added, that took 7 s to
   say, and with 100,000 it took 73 s. None of the simulated archives did this.

README.md's two warnings on refining are real, and a run shows neither. A period that changes gets
`2400001.5,0.001`, a primary that's a day late, numbered as a secondary with a scatter of 0.06, beside
four minima near the reference. A file with only the reference, `2450000.5,0.0004`, lowers its
uncertainty to 0.000283.
