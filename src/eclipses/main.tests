// These tests run the real main on a simulated machine.
import server/scenarios { CommandResult, run_command, start_command }

// ## Options and files

// An ephemeris with no uncertainty by default, whose primary eclipses fall at 2450000 + 2n.
fn exact_options(period: Str = "2", period_uncertainty: Str = "0", phase: Str = "0.4") -> Text {
  "--reference 2450000 --reference-uncertainty 0 --period {period} "
    + "--period-uncertainty {period_uncertainty} --secondary-phase {phase}"
}

const readme_options = "--reference 2450000.5 --reference-uncertainty 0.0004 --period 2.5 "
  + "--period-uncertainty 0.00004 --secondary-phase 0.4"

const marking_options = "{readme_options} --mark-repeats"

fn file_of(rows: [Str]) -> Text { "time,uncertainty\n" + rows.map(row => "{row}\n").join("") }

// Every machine has this in the file `in`.
const one_minimum = "time,uncertainty\n2450020.002,0.001\n"

// ## What the command prints

const open_cell = "a quoted cell must end on its own line"
const wrong_width = "a row has a different number of cells than the header"

fn printed(rows: [Str]) -> CommandResult {
  CommandResult { stdout: "{report_header.text}{rows.join("\n")}\n" }
}

fn warnings(lines: [Int]) -> Text {
  lines
    .map(line => "eclipses: warning: line {line} steers the fit, so check its time and its cycle\n")
    .join("")
}

// ## Running the command
// `run` starts a machine for each command, and every `expect_` helper goes through it.

fn on_new_machine(scene: fn()) {
  scenarios.run(main, autostart: false, files: [("in", one_minimum)], scene)
}

fn run(arguments: Str, input: Str = "") -> CommandResult {
  var outcome: CommandResult? = none
  on_new_machine(() => { outcome = run_command(arguments, input: input) })
  outcome else panic("the scene ran")
}

fn expect_refused(options: Str, input: Str, line: Int, problem: Str) {
  expect run(options, input)
    == CommandResult { exit_code: 1, stderr: "eclipses: line {line}: {problem}\n" }
}

// This adds --refine. The ephemeris that's printed has to give the same rows by itself.
fn expect_refined(
  options: Str,
  input: Str,
  summary: Str,
  ephemeris: Str,
  rows: [Str],
  steering: [Int],
) {
  expect run("{options} --refine", input) == CommandResult {
    stdout: "# refined from {summary}\n# {ephemeris}\n{printed(rows).stdout}",
    stderr: warnings(steering),
  }

  expect run(ephemeris, input) == printed(rows)
}

// This adds --refine, which has to fail.
fn expect_unrefined(options: Str, rows: [Str], reason: Str) {
  expect run("{options} --refine", file_of(rows))
    == CommandResult { exit_code: 4, stderr: "eclipses: can't refine: {reason}\n" }
}

// This adds --refine, without which there's no warning. The report has to have the `excerpts`.
fn expect_warned(options: Str, input: Str, lines: [Int], excerpts: [Str]) {
  outcome = run("{options} --refine", input)
  expect outcome.exit_code == 0 and outcome.stderr == warnings(lines)
  for excerpt in excerpts { expect outcome.stdout.contains(excerpt) }
  expect run(options, input).stderr == ""
}

// ## Options, input and output

test "reads a file or standard input" with scenarios {
  expected = printed(["2,2450020.002,numbered,10,primary,0.002000,0.001000,"])
  expect run("{exact_options()} in") == expected
  expect run("{exact_options()} -", one_minimum) == expected
  expect run(exact_options(), one_minimum) == expected
}

test "a missing file is reported" with scenarios {
  expect run("{exact_options()} x")
    == CommandResult { exit_code: 2, stderr: "eclipses: \"x\": no such file or folder\n" }
}

test "a bad option is refused by name" with scenarios {
  (arguments, complaint) = each(
    (exact_options(period: "0"), "--period: must be above 0"),
    (exact_options(period: "two"), "--period must be a number"),
    (exact_options(period_uncertainty: "-1"), "--period-uncertainty: can't be negative"),
    (exact_options(phase: "1"), "--secondary-phase: must be above 0 and below 1"),
    ("{exact_options()} -k 0", "--multiple: must be above 0"),
    ("{exact_options()} --reference-cycle 0.5", "--reference-cycle: must be a whole number"),
    ("{exact_options()} --reference-cycle 1{"0".repeat(30)}", "--reference-cycle must be a number"),
  )
  outcome = run("{arguments} in")
  expect outcome.exit_code == 2 and outcome.stdout == ""
  expect outcome.stderr.contains(complaint)
}

test "all of the options work together" with scenarios {
  options = "{marking_options} --refine -k 2 --places 3 --max-listed 0 --reference-cycle 1e3"
  input = file_of([
    "2450003,0.0001",
    "2450003,1e-4",
    "2350000.5,0.5",
    "2350000.5,0.5",
    "2450026.1,0.001",
  ])
  ephemeris = "--reference-cycle=1001 --reference=2450003 --reference-uncertainty=0.000097 "
    + "--period=2.5 --period-uncertainty=0.0000398 --secondary-phase=0.4"
  expected = printed([
    "2,2450003,numbered,1001,primary,0.000,0.000,",
    "3,2450003,repeat,,,,,same time as line 2",
    "4,2350000.5,ambiguous,,,,,candidates: primary in cycles -39001 to -38999; secondary in cycles -39001 to -39000",
    "5,2350000.5,repeat,,,,,same time as line 4",
    "6,2450026.1,no-fit,,,,,nearest: secondary in cycle 1010; residual -0.400 +/- 0.001",
  ])
  expect run(options, input) == CommandResult {
    stdout: "# refined from 1 of 3 minima; scatter 0.00\n# {ephemeris}\n{expected.stdout}",
    stderr: warnings([2]),
  }
}

test "a reader that goes away ends the tool with 141" with scenarios {
  on_new_machine(() => {
    process = start_command("{exact_options()} in")
    process.close_output()
    expect process.wait_for_exit(1m) == 141
  })
}

// ## Verdicts

test "each minimum gets its verdict, in the order given" with scenarios {
  input = "time,uncertainty\n2450000.4,0.2\n2449998.79,0.01\n2450001.3,0.01\n"
  expect run("{exact_options()} --places 2", input) == printed([
    "2,2450000.4,ambiguous,0,primary,0.40,0.20,candidate 1 of 2",
    "2,2450000.4,ambiguous,0,secondary,-0.40,0.20,candidate 2 of 2",
    "3,2449998.79,numbered,-1,secondary,-0.01,0.01,",
    "4,2450001.3,no-fit,,,,,nearest: secondary in cycle 0; residual 0.50 +/- 0.01",
  ])
}

test "the multiple decides what fits" with scenarios {
  expect run("{exact_options()} in -k 2").stdout.contains(",numbered,")
  expect run("{exact_options()} in -k 1.999").stdout.contains(",no-fit,")
  expect run("{exact_options()} in -k 800").stdout.contains(",ambiguous,")
}

test "both of the ephemeris's uncertainties count" with scenarios {
  arguments = "--reference 0 --reference-uncertainty 0.004 --period 1 --period-uncertainty 1.2e-4 "
    + "--secondary-phase 0.5"
  expect run(arguments, "time,uncertainty\n-100,0.003")
    == printed(["2,-100,numbered,-100,primary,0.000000,0.013000,"])
}

test "a phase that's slightly off leaves a well-timed secondary with no fit" with scenarios {
  input = "time,uncertainty\n2450000.8,0.0004\n"
  expect run(exact_options(phase: "0.4"), input).stdout.contains(",numbered,0,secondary,")
  expect run(exact_options(phase: "0.402"), input).stdout.contains(",no-fit,")
}

test "too many candidates to list are given as ranges" with scenarios {
  expect run("{exact_options()} in -k 800 --max-listed 1") == printed([
    "2,2450020.002,ambiguous,,,,,candidates: primary in cycle 10; secondary in cycle 10",
  ])
  expect run("{exact_options(period_uncertainty: "1")} in -k 2") == printed([
    "2,2450020.002,ambiguous,,,,,candidates: primary in cycles from 6 on; secondary in cycles from 5 on",
  ])
}

test "by default, 20 candidates are listed and 21 aren't" with scenarios {
  listed = run(readme_options, file_of(["2450000.75,4.1"]))
  rows = listed.stdout.lines()[1..]
  expect listed.exit_code == 0 and rows.size == 20
  expect rows[0] == "2,2450000.75,ambiguous,-5,secondary,11.750000,4.100000,candidate 1 of 20"
  expect rows[19] == "2,2450000.75,ambiguous,5,primary,-12.250000,4.100000,candidate 20 of 20"
  expect run(readme_options, file_of(["2450000.5,4.2"])) == printed([
    "2,2450000.5,ambiguous,,,,,candidates: primary in cycles -5 to 5; secondary in cycles -5 to 4",
  ])
}

test "every cycle is counted from the reference cycle, in notes too" with scenarios {
  input = file_of(["2450250.503,0.001", "2450026.1,0.001", "2425001.0,0.01"])
  expect run("{readme_options} --reference-cycle 1000 --max-listed 1", input) == printed([
    "2,2450250.503,numbered,1100,primary,0.003000,0.004142,",
    "3,2450026.1,no-fit,,,,,nearest: secondary in cycle 1010; residual -0.400000 +/- 0.001155",
    "4,2425001,ambiguous,,,,,candidates: primary in cycle -9000; secondary in cycle -9000",
  ])
}

test "the reference cycle may have 30 digits, and either sign" with scenarios {
  nines = "9".repeat(29)
  (first, tenth) = each(("{nines}9", "1{"0".repeat(29)}9"), ("-{nines}9", "-{nines[1..]}89"))
  expect run("{exact_options()} --reference-cycle {first} in")
    == printed(["2,2450020.002,numbered,{tenth},primary,0.002000,0.001000,"])
}

// ## Headers and rows

test "a bad row prints no results" with scenarios {
  expect_refused(exact_options(), "{one_minimum}1,-1\n", 3, "the uncertainty can't be negative")
}

test "a row of no-break spaces is skipped only if it's as wide as the header" with scenarios {
  expect run(readme_options, file_of(["\u{a0},\u{a0}", "2450003,0.001"]))
    == printed(["3,2450003,numbered,1,primary,0.000000,0.001078,"])
  expect_refused(readme_options, file_of(["\u{a0}", "2450003,0.001"]), 2, wrong_width)
}

test "a file of only comments is refused at its first line" with scenarios {
  expect_refused(readme_options, "# Algol\n\n# clouds\n", 1, "expected the header time,uncertainty")
}

test "two files that are joined are refused at the second header" with scenarios {
  input = file_of(["2450003,0.001"]) + file_of(["2450005.5,0.001"])
  expect_refused(readme_options, input, 3, "the time {Number.misfit}")
}

test "a report is refused as input, at its header" with scenarios {
  (options, line) = each(("", 1), ("--refine", 3))
  input = file_of(["2450250.503,0.001", "2425001.0,0.01"])
  output = run("{readme_options} {options}", input).stdout
  problem = "this is a report, so give the original minima instead"
  expect_refused(readme_options, output, line, problem)
}

test "a file with only some of a report's columns is read" with scenarios {
  input = "time,cycle,type,residual,uncertainty,note\n2450003,1,p,0,0.001,ok\n"
  expect run(readme_options, input) == printed(["2,2450003,numbered,1,primary,0.000000,0.001078,"])
}

// ## Lines that begin with #

test "a row that begins with # gets a verdict or a refusal" with scenarios {
  expect run(exact_options(phase: "0.5"), "id,time,uncertainty\n#1,2450003,0.001\n")
    == printed(["2,2450003,numbered,1,secondary,0.000000,0.001000,"])
  hint = "(below the header, a # line with a comma is a row, not a comment)"
  expect_refused(exact_options(), file_of(["#N/A,0.001"]), 2, "the time {Number.misfit} {hint}")
}

test "a row that's commented out below the header refuses the file" with scenarios {
  input = "id,time,uncertainty\na,2450250.5,0.001\n#{each(" ", "\t")}b,2445000.45,0.001\n"
  problem = "this could be a comment or a row, so move it above the header to leave it out, "
    + "or else quote its first cell"
  expect_refused(readme_options, input, 3, problem)
}

test "a # line that could be a row refuses the file above the header" with scenarios {
  input = each(
    "#1,2450003,0.001\n#2,2450005.5,0.001\nid,time,uncertainty\nx3,2450008,0.001\n",
    "#,time,uncertainty\n#1,2450003,0.001\ntime,uncertainty\n2450008,0.001\n",
    "#Algol, in Perseus\ntime,uncertainty\n2450008,0.001\n",
  )
  problem = "rows belong below the header, and a comment with a comma needs a space after its #"
  expect_refused(readme_options, input, 1, problem)
}

test "a # line that isn't misplaced is a comment or a row, as it looks" with scenarios {
  input = "#Algol\n# b,2445000.45,0.001\nid,time,uncertainty\n#1,2450003,0.001\n# clouds\n"
    + "\"# 2\",2450005.5,0.001\n"
  expect run(readme_options, input) == printed([
    "4,2450003,numbered,1,primary,0.000000,0.001078,",
    "6,2450005.5,numbered,2,primary,0.000000,0.001080,",
  ])
}

test "a # line with no comma is a bad row behind a byte order mark, with no hint" with scenarios {
  expect_refused(readme_options, file_of(["\u{feff}# clouds", "2450003,0.001"]), 2, wrong_width)
}

// ## Quotes and line breaks

test "CRLF endings, quotes in comments and cells that end on their line are read" with scenarios {
  input = "# taken with the 8\" reflector\r\nobserver,time,uncertainty,note\r\n"
    + "\"Lee, A\",2450003,0.001,\"6\"\" lens, 2 h\"\r\n# the \"old mirror\r\n"
    + "Bo,2450004.001,0.001,\r\n"
  expect run(readme_options, input) == printed([
    "3,2450003,numbered,1,primary,0.000000,0.001078,",
    "5,2450004.001,numbered,1,secondary,0.001000,0.001078,",
  ])
}

test "two ditto marks can't swallow a row" with scenarios {
  input = each(
    "time,uncertainty,method\n2450003,0.001,\"\n#N/A,#N/A,\"\n",
    "observer,time,uncertainty\n\",#N/A,#N/A\n\",2450005.5,0.001\n",
    "time,uncertainty,method\n2450003,0.001,\"\r2450005.5,0.001,\"\n",
  )
  expect_refused(readme_options, input, 2, open_cell)
}

test "a note or a heading that doesn't end on its line is refused where it opens" with scenarios {
  (input, line) = each(
    ("time,uncertainty,note\n2450003,0.001,ok\n2450005.5,0.001,\"clouds\nlater\"\nx,0.001,\n", 3),
    ("# my list\ntime,uncertainty,\"observer\nname\"\n2450003,0.001,Lee\n", 2),
    ("time,uncertainty,note\n2450003,0.001,ok\n2450005.5,0.001,\"clouds\n2450008,0.001,ok\n", 3),
  )
  expect_refused(readme_options, input, line, open_cell)
}

test "a bad row above a cell with a line break is the one that's reported" with scenarios {
  input = "time,uncertainty,note\nx,0.001,\n2450003,0.001,\"clouds\nlater\"\n"
  expect_refused(readme_options, input, 2, "the time {Number.misfit}")
}

// ## Refining

test "refining steps outward to a minimum that was ambiguous" with scenarios {
  input = file_of([
    "2450250.503,0.001",
    "2449751.498,0.002",
    "2450026.1,0.001",
    "2425000.21,0.01",
    "2350000.34,0.02",
  ])
  ephemeris = "--reference-cycle=-17 --reference=2449957.99955 --reference-uncertainty=0.000365 "
    + "--period=2.500028995 --period-uncertainty=0.000000447 --secondary-phase=0.4"
  rows = [
    "2,2450250.503,numbered,100,primary,0.000058,0.001066,",
    "3,2449751.498,numbered,-100,secondary,0.000845,0.002033,",
    "4,2450026.1,no-fit,,,,,nearest: secondary in cycle 10; residual -0.400344 +/- 0.001065",
    "5,2425000.21,numbered,-10000,primary,-0.000093,0.010957,",
    "6,2350000.34,numbered,-40000,secondary,-0.000255,0.026824,",
  ]
  expect_refined(readme_options, input, "4 of 5 minima; scatter 0.42", ephemeris, rows, [6])
}

test "a scatter above 1 widens the uncertainties" with scenarios {
  input = file_of([
    "2450250.503,0.001",
    "2450500.501,0.001",
    "2450750.508,0.001",
    "2451001.506,0.001",
  ])
  ephemeris = "--reference-cycle=98 --reference=2450245.501763 --reference-uncertainty=0.000635 "
    + "--period=2.50001744 --period-uncertainty=0.00000451 --secondary-phase=0.4"
  rows = [
    "2,2450250.503,numbered,100,primary,0.001202,0.001185,",
    "3,2450500.501,numbered,200,primary,-0.002542,0.001271,",
    "4,2450750.508,numbered,300,primary,0.002714,0.001494,",
    "5,2451001.506,numbered,400,secondary,-0.001037,0.001806,",
  ]
  expect_refined(readme_options, input, "4 of 4 minima; scatter 2.03", ephemeris, rows, [5])
}

test "a bad timing loses its number, and its weight" with scenarios {
  input = file_of([
    "2450250.503,0.001",
    "2450500.506,0.001",
    "2449750.497,0.001",
    "2449500.494,0.001",
    "2450750.496,0.002",
  ])
  ephemeris = "--reference-cycle=0 --reference=2450000.5 --reference-uncertainty=0.000312 "
    + "--period=2.50002981 --period-uncertainty=0.00000315 --secondary-phase=0.4"
  rows = [
    "2,2450250.503,numbered,100,primary,0.000019,0.001094,",
    "3,2450500.506,numbered,200,primary,0.000038,0.001222,",
    "4,2449750.497,numbered,-100,primary,-0.000019,0.001094,",
    "5,2449500.494,numbered,-200,primary,-0.000038,0.001222,",
    "6,2450750.496,no-fit,,,,,nearest: primary in cycle 300; residual -0.012943 +/- 0.002234",
  ]
  expect_refined(readme_options, input, "4 of 5 minima; scatter 0.37", ephemeris, rows, [])
}

test "a tie for the new reference cycle goes to the later" with scenarios {
  input = file_of(["2450003,0.0004"])
  ephemeris = "--reference-cycle=-6 --reference=2450003 --reference-uncertainty=0.000284 "
    + "--period=2.5 --period-uncertainty=0.0000399 --secondary-phase=0.4"
  rows = ["2,2450003,numbered,-6,primary,0.000000,0.000491,"]
  expect_refined(
    "{readme_options} --reference-cycle -7",
    input,
    "1 of 1 minima; scatter 0.00",
    ephemeris,
    rows,
    [2],
  )
}

test "--places doesn't round the refined ephemeris or the scatter" with scenarios {
  ephemeris = "--reference-cycle=1 --reference=2450003 --reference-uncertainty=0.000284 "
    + "--period=2.5 --period-uncertainty=0.0000399 --secondary-phase=0.4"
  outcome = run("{readme_options} --refine --places 0", file_of(["2450003,0.0004"]))
  expect outcome.stdout
    == "# refined from 1 of 1 minima; scatter 0.00\n# {ephemeris}\n"
      + printed(["2,2450003,numbered,1,primary,0,0,"]).stdout
}

test "refining needs a minimum that's numbered" with scenarios {
  rows = ["2450026.1,0.001", "2425001.0,0.01"]
  expect_unrefined(readme_options, rows[..each(2, 0)], "the given ephemeris numbers no minimum")
}

test "refining gives up on a minimum that loses and regains its number by turns" with scenarios {
  rows = ["2445000.603,0.005", "2450500.51,0.005", "2450250.504,0.001"]
  expect_unrefined(readme_options, rows, "the numbering doesn't settle in 100 fits")
}

test "refining never prints a value that its option would refuse" with scenarios {
  reason = "the fitted reference cycle has more than 30 digits on one side of the point"
  options = "{readme_options} --reference-cycle {"9".repeat(30)}"
  expect_unrefined(options, ["2450003,0.0001"], reason)
}

test "an uncertainty of 0 is a bad row only with --refine" with scenarios {
  input = file_of(["2450003,0.001", "2450026.1,0", "x,0.001"])
  expect_refused(
    "{readme_options} --refine",
    input,
    3,
    "the uncertainty must be above 0 with --refine",
  )
  expect_refused(readme_options, input, 4, "the time {Number.misfit}")
}

test "with --refine, an uncertainty of 0 is a bad option, whatever the file holds" with scenarios {
  (name, value) = each(("--reference-uncertainty", "0.0004"), ("--period-uncertainty", "0.00004"))
  arguments = readme_options.replace("{name} {value}", "{name} 0")
  input = file_of([each("2450003,0.001", "x,0.001")])
  expect run("{arguments} --refine", input) == CommandResult {
    exit_code: 2,
    stderr: "eclipses: {name}: must be above 0 with --refine (see --help)\n",
  }
}

// ## Rows that steer the fit

test "a distant row that got the wrong number gets a warning" with scenarios {
  input = file_of([
    "2450250.5,0.001",
    "2450125.5,0.001",
    "2449875.5,0.001",
    "2350000.5,0.01",
    "2445000.45,0.001",
  ])
  expect_warned(
    readme_options,
    input,
    [5],
    ["# refined from 5 of 5 minima; scatter 1.35\n", "\n5,2350000.5,numbered,-40000,secondary,"],
  )
}

test "a row in MJD among Julian dates gets a warning" with scenarios {
  input = file_of(["2450250.5,0.001", "2437500.5,0.001", "2425000.5,0.001", "50500.0,0.001"])
  expect_warned(readme_options.replace("0.00004", "2e-7"), input, [5], ["\n4,2425000.5,no-fit,"])
}

test "two equal rows don't steer, unless one is marked as a repeat" with scenarios {
  input = file_of([
    "2450026.1,0.001",
    "2450026.1,0.001",
    "2452500.5,0.001",
    "2452500.5,0.001",
    "2450003,0.0001",
  ])
  if each(false, true) {
    expect_warned(marking_options, input, [4, 6], ["# refined from 2 of 3 minima; scatter 0.00\n"])
  } else {
    expect_warned(readme_options, input, [6], ["# refined from 3 of 5 minima; scatter 0.00\n"])
  }
}

test "a warning gives the file's line, whatever is skipped above it" with scenarios {
  input = "# Algol\n" + file_of(["", "2425001.0,0.5", "# clouds", ",", "2450003,0.0001"])
  expect_warned(readme_options, input, [7], ["\n7,2450003,numbered,"])
}

test "a warning is printed even if the reader has already gone away" with scenarios {
  on_new_machine(() => {
    process =
      start_command("{readme_options} --refine", piped_input: file_of(["2450003,0.0001"]).bytes)
    process.close_output()
    expect process.wait_for_exit(1m) == 141
    expect process.stderr() == warnings([2])
  })
}

test "a phase that's slightly off can make a good primary miss, with no warning" with scenarios {
  input = file_of([
    "2455000.5,0.001",
    "2455001.51,0.001",
    "2455004.01,0.001",
    "2455006.51,0.001",
    "2455009.01,0.001",
  ])
  expect_warned(
    readme_options,
    input,
    [],
    [
      "# refined from 4 of 5 minima; scatter 0.06\n",
      " --period=2.500004995 --period-uncertainty=0.00000032 ",
      "\n2,2455000.5,no-fit,",
    ],
  )
}

// ## Repeats

test "a repeat gets one row, which names the first" with scenarios {
  input = file_of([
    "2450250.503,0.001",
    "2449751.498,0.002",
    "2450250.503,0.001",
    "2450250.503,0.001",
  ])
  expect run(marking_options, input) == printed([
    "2,2450250.503,numbered,100,primary,0.003000,0.004142,",
    "3,2449751.498,numbered,-100,secondary,-0.002000,0.004476,",
    "4,2450250.503,repeat,,,,,same time as line 2",
    "5,2450250.503,repeat,,,,,same time as line 2",
  ])
}

test "a respelled timing is a repeat, and a time that's only close isn't" with scenarios {
  input = file_of([
    "2450250.503,0.001",
    "2450250.5030,1e-3",
    "2.450250503e6,0.0010",
    "2450250.50300000000000000001,0.001",
  ])
  expect run(marking_options, input) == printed([
    "2,2450250.503,numbered,100,primary,0.003000,0.004142,",
    "3,2450250.503,repeat,,,,,same time as line 2",
    "4,2450250.503,repeat,,,,,same time as line 2",
    "5,2450250.50300000000000000001,numbered,100,primary,0.003000,0.004142,",
  ])
}

test "a minimum that isn't numbered has repeats too" with scenarios {
  input = file_of(["2425001.0,0.01", "2450026.1,0.001", "2450026.1,0.001", "2425001,0.01"])
  expect run(marking_options, input) == printed([
    "2,2425001,ambiguous,-10000,primary,0.500000,0.400125,candidate 1 of 2",
    "2,2425001,ambiguous,-10000,secondary,-0.500000,0.400109,candidate 2 of 2",
    "3,2450026.1,no-fit,,,,,nearest: secondary in cycle 10; residual -0.400000 +/- 0.001155",
    "4,2450026.1,repeat,,,,,same time as line 3",
    "5,2425001,repeat,,,,,same time as line 2",
  ])
}

test "a repeat is neither weighed nor counted, but only with --mark-repeats" with scenarios {
  input = file_of([
    "2450250.503,0.001",
    "2450500.501,0.001",
    "2450750.508,0.001",
    "2450500.501,0.001",
    "2451001.506,0.001",
    "2450500.501,0.001",
  ])
  ephemeris = "--reference-cycle=98 --reference=2450245.501763 --reference-uncertainty=0.000635 "
    + "--period=2.50001744 --period-uncertainty=0.00000451 --secondary-phase=0.4"
  expected = printed([
    "2,2450250.503,numbered,100,primary,0.001202,0.001185,",
    "3,2450500.501,numbered,200,primary,-0.002542,0.001271,",
    "4,2450750.508,numbered,300,primary,0.002714,0.001494,",
    "5,2450500.501,repeat,,,,,same time as line 3",
    "6,2451001.506,numbered,400,secondary,-0.001037,0.001806,",
    "7,2450500.501,repeat,,,,,same time as line 3",
  ])
  expect run("{marking_options} --refine", input) == CommandResult {
    stdout: "# refined from 4 of 4 minima; scatter 2.03\n# {ephemeris}\n{expected.stdout}",
    stderr: warnings([6]),
  }

  expect run("--mark-repeats {ephemeris}", input) == expected
  unmarked = run("{readme_options} --refine", input).stdout
  expect unmarked.starts_with("# refined from 6 of 6 minima; scatter 2.10\n")
  expect not unmarked.contains("repeat")
}

test "a repeat's lines are the file's, and other columns don't matter" with scenarios {
  input = "# merged\ntime,uncertainty,source\n2450250.503,0.001,list A\n\n"
    + "# the second list\n2450250.503,0.001,list B\n"
  expect run(marking_options, input) == printed([
    "3,2450250.503,numbered,100,primary,0.003000,0.004142,",
    "6,2450250.503,repeat,,,,,same time as line 3",
  ])
}

test "a bad row refuses the file, even if its time is a repeat" with scenarios {
  (options, uncertainty, problem) = each(
    (marking_options, "x", Number.misfit),
    (marking_options, "-0.001", "can't be negative"),
    ("{marking_options} --refine", "0", "must be above 0 with --refine"),
  )
  input = file_of(["2450003,0.001", "2450003,{uncertainty}"])
  expect_refused(options, input, 3, "the uncertainty {problem}")
}

// Keeping only the first would let the order of the rows change the verdict, or the weight.
test "one time with two uncertainties is judged and weighed twice, in either order" with scenarios {
  rough = each("2450250.503,0.004", "2450250.503,0.5")
  rows = ["2450250.503,0.001", "2450500.501,0.001", rough]
  (input, reversed) = (file_of(rows), file_of(rows.reversed()))
  for file in [input, reversed] {
    expect run(marking_options, file) == run(readme_options, file)
  }

  refined = run("{marking_options} --refine", input)
  expect refined == run("{readme_options} --refine", input)
  expect run("{marking_options} --refine", reversed).stdout.lines()[..2]
    == refined.stdout.lines()[..2]
}
