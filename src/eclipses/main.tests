// These tests run the real main on a simulated machine.
import server/scenarios { CommandResult, run_command, start_command }

const minima = "time,uncertainty\n2450020.002,0.001\n"

fn with_tool(scene: fn()) {
  scenarios.run(main, autostart: false, files: [("in", minima)], scene)
}

fn star(period: Str = "2", period_uncertainty: Str = "0", phase: Str = "0.4") -> Text {
  "--reference 2450000 --reference-uncertainty 0 --period {period} "
    + "--period-uncertainty {period_uncertainty} --secondary-phase {phase}"
}

fn printed(rows: [Str]) -> CommandResult {
  CommandResult { stdout: "{report.header}{rows.join("\n")}\n" }
}

test "reads a file or standard input" with scenarios {
  with_tool(() => {
    expected = printed(["2,2450020.002,numbered,10,primary,0.002000,0.001000,"])
    expect run_command("{star()} in") == expected
    expect run_command("{star()} -", input: minima) == expected
    expect run_command(star(), input: minima) == expected
  })
}

test "each minimum gets its verdict, in the order given" with scenarios {
  input = "time,uncertainty\n2450000.4,0.2\n2449998.79,0.01\n2450001.3,0.01\n"
  with_tool(() => {
    expect run_command("{star()} --places 2", input: input) == printed([
      "2,2450000.4,ambiguous,0,primary,0.40,0.20,candidate 1 of 2",
      "2,2450000.4,ambiguous,0,secondary,-0.40,0.20,candidate 2 of 2",
      "3,2449998.79,numbered,-1,secondary,-0.01,0.01,",
      "4,2450001.3,no-fit,,,,,nearest: secondary in cycle 0; residual 0.50 +/- 0.01",
    ])
  })
}

test "the multiple decides what fits" with scenarios {
  with_tool(() => {
    expect run_command("{star()} in -k 2").stdout.contains(",numbered,")
    expect run_command("{star()} in -k 1.999").stdout.contains(",no-fit,")
    expect run_command("{star()} in -k 800").stdout.contains(",ambiguous,")
  })
}

test "both of the ephemeris's uncertainties count" with scenarios {
  arguments = "--reference 0 --reference-uncertainty 0.004 --period 1 --period-uncertainty 1.2e-4 "
    + "--secondary-phase 0.5"
  with_tool(() => {
    expect run_command(arguments, input: "time,uncertainty\n-100,0.003")
      == printed(["2,-100,numbered,-100,primary,0.000000,0.013000,"])
  })
}

test "a phase that's slightly off leaves a well-timed secondary with no fit" with scenarios {
  input = "time,uncertainty\n2450000.8,0.0004\n"
  with_tool(() => {
    expect run_command(star(phase: "0.4"), input: input).stdout.contains(",numbered,0,secondary,")
    expect run_command(star(phase: "0.402"), input: input).stdout.contains(",no-fit,")
  })
}

test "too many candidates to list are given as ranges" with scenarios {
  with_tool(() => {
    expect run_command("{star()} in -k 800 --max-listed 1") == printed([
      "2,2450020.002,ambiguous,,,,,candidates: primary in cycle 10; secondary in cycle 10",
    ])
    expect run_command("{star(period_uncertainty: "1")} in -k 2") == printed([
      "2,2450020.002,ambiguous,,,,,candidates: primary in cycles from 6 on; secondary in cycles from 5 on",
    ])
  })
}

test "a bad row prints no results" with scenarios {
  with_tool(() => {
    expect run_command(star(), input: "{minima}1,-1\n") == CommandResult {
      exit_code: 1,
      stderr: "eclipses: line 3: the uncertainty can't be negative\n",
    }
  })
}

test "a row that begins with # gets a verdict or a refusal" with scenarios {
  with_tool(() => {
    expect run_command(star(phase: "0.5"), input: "id,time,uncertainty\n#1,2450003,0.001\n")
      == printed(["2,2450003,numbered,1,secondary,0.000000,0.001000,"])
    refused = run_command(star(), input: "time,uncertainty\n#N/A,0.001\n")
    expect refused.exit_code == 1 and refused.stdout == ""
    expect refused.stderr.starts_with("eclipses: line 2: the time must be a number")
  })
}

const readme_star = "--reference 2450000.5 --reference-uncertainty 0.0004 --period 2.5 "
  + "--period-uncertainty 0.00004 --secondary-phase 0.4"

fn expect_open_cell(input: Str, line: Int) {
  expect run_command(readme_star, input: input) == CommandResult {
    exit_code: 1,
    stderr: "eclipses: line {line}: a quoted cell must end on its own line\n",
  }
}

test "two ditto marks can't swallow a row" with scenarios {
  input = each(
    "time,uncertainty,method\n2450003,0.001,\"\n#N/A,#N/A,\"\n",
    "observer,time,uncertainty\n\",#N/A,#N/A\n\",2450005.5,0.001\n",
    "time,uncertainty,method\n2450003,0.001,\"\r2450005.5,0.001,\"\n",
  )
  with_tool(() => expect_open_cell(input, 2))
}

test "a note or a heading that doesn't end on its line is refused where it opens" with scenarios {
  (input, line) = each(
    ("time,uncertainty,note\n2450003,0.001,ok\n2450005.5,0.001,\"clouds\nlater\"\nx,0.001,\n", 3),
    ("# my list\ntime,uncertainty,\"observer\nname\"\n2450003,0.001,Lee\n", 2),
    ("time,uncertainty,note\n2450003,0.001,ok\n2450005.5,0.001,\"clouds\n2450008,0.001,ok\n", 3),
  )
  with_tool(() => expect_open_cell(input, line))
}

test "a bad row above such a cell is the one that's reported" with scenarios {
  input = "time,uncertainty,note\nx,0.001,\n2450003,0.001,\"clouds\nlater\"\n"
  with_tool(() => {
    expect run_command(readme_star, input: input)
      == CommandResult { exit_code: 1, stderr: "eclipses: line 2: the time {Number.misfit}\n" }
  })
}

test "CRLF endings, quotes in comments and cells that end on their line are read" with scenarios {
  input = "# taken with the 8\" reflector\r\nobserver,time,uncertainty,note\r\n"
    + "\"Lee, A\",2450003,0.001,\"6\"\" lens, 2 h\"\r\n# the \"old mirror\r\n"
    + "Bo,2450004.001,0.001,\r\n"
  with_tool(() => {
    expect run_command(readme_star, input: input) == printed([
      "3,2450003,numbered,1,primary,0.000000,0.001078,",
      "5,2450004.001,numbered,1,secondary,0.001000,0.001078,",
    ])
  })
}

fn file_of(rows: [Str]) -> Text { "time,uncertainty\n" + rows.map(row => "{row}\n").join("") }

test "every cycle is counted from the reference cycle, in notes too" with scenarios {
  input = file_of(["2450250.503,0.001", "2450026.1,0.001", "2425001.0,0.01"])
  with_tool(() => {
    expect run_command("{readme_star} --reference-cycle 1000 --max-listed 1", input: input)
      == printed([
        "2,2450250.503,numbered,1100,primary,0.003000,0.004142,",
        "3,2450026.1,no-fit,,,,,nearest: secondary in cycle 1010; residual -0.400000 +/- 0.001155",
        "4,2425001,ambiguous,,,,,candidates: primary in cycle -9000; secondary in cycle -9000",
      ])
  })
}

test "the reference cycle may have 30 digits, and either sign" with scenarios {
  nines = "9".repeat(29)
  (first, tenth) = each(("{nines}9", "1{"0".repeat(29)}9"), ("-{nines}9", "-{nines[1..]}89"))
  with_tool(() => {
    expect run_command("{star()} --reference-cycle {first} in")
      == printed(["2,2450020.002,numbered,{tenth},primary,0.002000,0.001000,"])
  })
}

test "a missing file is reported" with scenarios {
  with_tool(() => {
    expect run_command("{star()} x")
      == CommandResult { exit_code: 2, stderr: "eclipses: \"x\": no such file or folder\n" }
  })
}

test "a bad option is refused by name" with scenarios {
  (arguments, complaint) = each(
    (star(period: "0"), "--period: must be above 0"),
    (star(period: "two"), "--period must be a number"),
    (star(period_uncertainty: "-1"), "--period-uncertainty: can't be negative"),
    (star(phase: "1"), "--secondary-phase: must be above 0 and below 1"),
    ("{star()} -k 0", "--multiple: must be above 0"),
    ("{star()} --reference-cycle 0.5", "--reference-cycle: must be a whole number"),
    ("{star()} --reference-cycle 1{"0".repeat(30)}", "--reference-cycle must be a number"),
  )
  with_tool(() => {
    outcome = run_command("{arguments} in")
    expect outcome.exit_code == 2 and outcome.stdout == ""
    expect outcome.stderr.contains(complaint)
  })
}

test "a reader that goes away ends the tool with 141" with scenarios {
  with_tool(() => {
    process = start_command("{star()} in")
    process.close_output()
    expect process.wait_for_exit(1m) == 141
  })
}
