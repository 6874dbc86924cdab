#!/bin/sh
# Runs the built program, $PROGRAM, on README.md's examples, a full disk and large files. Each check
# is a function, which the list at the end runs in an empty folder, and names if it fails.
set -eu

readme=$(cd "$(dirname "$0")/.." && pwd)/README.md

# Prints README.md's blocks in one language, and fails if there are none.
readme_blocks() { sed -n '/^```'"$1"'$/,/^```$/p' "$readme" | grep -v '^```'; }

eclipses() {
  "$PROGRAM" --reference 2450000.5 --reference-uncertainty 0.0004 \
    --period 2.5 --period-uncertainty 0.00004 --secondary-phase 0.4 "$@"
}

expect_equal() {
  [ "$1" = "$2" ] || { echo "got '$1', but expected '$2'" >&2; return 1; }
}

# Its `sh` blocks have to print just what its `text` blocks show.
readme_examples_run_as_shown() {
  mkdir tmp
  ln -s "$PROGRAM" tmp/eclipses
  readme_blocks sh > examples.sh
  readme_blocks text > shown
  sh -e examples.sh > printed 2>&1
  diff -u shown printed
}

# Results that couldn't be written mustn't pass for a finished report.
lost_output_is_reported() {
  [ -c /dev/full ] || return 0
  printf '%s\n' time,uncertainty 2450250.503,0.001 2449751.498,0.002 2450026.1,0.001 \
    2425001.0,0.01 > minima.csv
  status=0
  eclipses minima.csv > /dev/full 2> complaint || status=$?
  expect_equal "$status" 3
  grep -q 'the output is incomplete' complaint
}

lost_warning_changes_neither_report_nor_exit_code() {
  printf 'time,uncertainty\n2450003,0.0001\n' > sharp.csv
  eclipses --refine sharp.csv > report 2> warning
  expect_equal "$(cat warning)" \
    'eclipses: warning: line 2 steers the fit, so check its time and its cycle'
  [ -c /dev/full ] || return 0
  eclipses --refine sharp.csv > unwarned 2> /dev/full
  diff report unwarned
}

# Far more minima than any one star has, each 0.001 late for one of cycles -1000 to 999.
large_file_is_numbered() {
  awk 'BEGIN {
    print "time,uncertainty"
    for (i = 0; i < 100000; i++) printf "%.3f,0.001\n", 2450000.501 + 2.5 * (i % 2000 - 1000)
  }' | eclipses > report
  awk -F, 'NR > 1 && $3 == "numbered" && $4 == (NR - 2) % 2000 - 1000 && $6 == "0.001000" { right++ }
    END { exit !(right == 100000 && NR == 100001) }' report
}

# A cell that doesn't end on its line is reported as that, even in a row that's over the 1 MiB limit.
open_cell_is_reported_in_a_huge_row() {
  for line_break in '\n' '\r'; do
    status=0
    awk -v line_break="$line_break" 'BEGIN {
      printf "time,uncertainty,note\n2450003,0.001,\""
      for (i = 0; i < 200000; i++) printf "clouds "
      print line_break "later\""
    }' | eclipses > report 2> complaint || status=$?
    expect_equal "$status" 1
    [ ! -s report ]
    expect_equal "$(cat complaint)" 'eclipses: line 2: a quoted cell must end on its own line'
  done
}

# 10,000 minima, each with its own 15-digit uncertainty, of a star whose period is 2.500029. Most
# are ambiguous at first, and none is off by more than its uncertainty.
large_archive_is_refined() {
  awk 'BEGIN {
    print "time,uncertainty"
    for (i = 0; i < 10000; i++)
      printf "%.6f,0.001%07d%07d\n", 2450000.5 + 2.500029 * 20 * (1000 - i) + (i % 3 - 1) / 1000, i * 997, i * 991 + 1
  }' > archive.csv
  eclipses --refine archive.csv > refined
  head -n 1 refined | grep -q '^# refined from 10000 of 10000 minima; '
  awk -F, 'NR > 3 && $3 == "numbered" && $4 == 20 * (1004 - NR) { right++ }
    END { exit !(right == 10000 && NR == 10003) }' refined

  # The options on its second line give the same rows.
  tail -n +3 refined > rows
  "$PROGRAM" $(sed -n '2s/^# //p' refined) archive.csv | cmp - rows
}

# A million rows, in which one list of 500,000 different times comes twice.
repeats_are_marked_in_a_million_rows() {
  awk 'BEGIN {
    print "time,uncertainty"
    for (i = 0; i < 1000000; i++)
      printf "%.6f,0.001\n", 2450000.5 + 2.5 * (i % 2000 - 1000) + int(i % 500000 / 2000) / 1000000
  }' | eclipses --mark-repeats > report
  awk -F, 'NR > 1 && NR <= 500001 && $3 == "numbered" && $4 == (NR - 2) % 2000 - 1000 { right++ }
    NR > 500001 && $3 == "repeat" && $8 == "same time as line " (NR - 500000) { right++ }
    END { exit !(right == 1000000 && NR == 1000001) }' report
}

# The trap names the check, since calling one inside `if` or before `||` would turn off `set -e`.
scratch=$(mktemp -d)
trap '[ $? = 0 ] || echo "run.sh: $check failed" >&2; rm -rf "$scratch"' EXIT
for check in \
  readme_examples_run_as_shown \
  lost_output_is_reported \
  lost_warning_changes_neither_report_nor_exit_code \
  large_file_is_numbered \
  open_cell_is_reported_in_a_huge_row \
  large_archive_is_refined \
  repeats_are_marked_in_a_million_rows
do
  mkdir "$scratch/$check"
  cd "$scratch/$check"
  "$check"
done
