// The command `eclipses`, which reads a file of minima and prints the library's verdict on each.
import cli
import eclipses { Ephemeris, Number, Phase, Places, Positive, Uncertainty, refine }
import io
import system
import ./observations { Observation }
import ./repeats
import ./report { Report }
import ./report_header

type Whole = Number where it.to_integer() is not none, "must be a whole number"

// Numbers the observed eclipses of a pair of stars. The input is CSV with the columns time and
// uncertainty. Any unit will do in place of days, if it's used throughout.
data Options {
  file: cli.FileOrDash?,                  // the minima, or else standard input
  reference: Number,                      // the time of a primary eclipse
  reference_uncertainty: Uncertainty,     // the standard error of that time
  reference_cycle: Whole = Number.of(0),  // the cycle of that eclipse
  period: Positive,                       // the length of one cycle
  period_uncertainty: Uncertainty,        // the standard error of the period
  secondary_phase: Phase,                 // where the secondary falls in the cycle, such as 0.5
  multiple: Positive = Number.of(3),      // how many combined uncertainties a residual may be
  places: Places = 6,                     // decimal places for residuals and uncertainties
  max_listed: Size = 20,                  // give more candidates than this as ranges
  refine: Bool,                           // refit the ephemeris to the minima that it numbers
  mark_repeats: Bool,                     // count rows with the same time and uncertainty once
}
  where not refine or reference_uncertainty.is_positive(),
    "--reference-uncertainty: must be above 0 with --refine",
    not refine or period_uncertainty.is_positive(),
    "--period-uncertainty: must be above 0 with --refine"

Options is cli.Cli {
  file as "FILE",
  reference as "--reference TIME",
  reference_uncertainty as "--reference-uncertainty DAYS",
  reference_cycle as "--reference-cycle N",
  period as "--period DAYS",
  period_uncertainty as "--period-uncertainty DAYS",
  secondary_phase as "--secondary-phase FRACTION",
  multiple as "-k --multiple K"
}

fn Options.ephemeris(self) -> Ephemeris {
  Ephemeris {
    reference: @reference,
    reference_uncertainty: @reference_uncertainty,
    period: @period,
    period_uncertainty: @period_uncertainty,
    secondary_phase: @secondary_phase,
    reference_cycle: @reference_cycle.to_integer() else panic("it's whole"),
  }
}

fn Options.report(self, ephemeris: Ephemeris) -> Report {
  Report { ephemeris, multiple: @multiple, places: @places, max_listed: @max_listed }
}

fn read_input(file: cli.FileOrDash?) -> List<u8> { io.reader_or_stdin(file?.path()).read_all() }

fn main() -> u8 {
  options = cli.read<Options>("eclipses") catch e { return cli.report(e) }
  input = read_input(options.file) catch e { return io.report(2, "eclipses: {e}") }

  // All of the input is checked first, so that a bad row can't leave half a report.
  var observed = observations.parse(input, are_weighed: options.refine) catch e {
    return io.report(1, "eclipses: line {e.line}: {system.unquoted_line(e.problem)}")
  }

  if options.mark_repeats { repeats.mark(edit observed) }
  if options.refine { return refine_and_print(options, observed) }
  print_report(options.report(options.ephemeris()), observed)
}

// Returns the exit code.
fn refine_and_print(options: Options, observed: [Observation]) -> u8 {
  counted = repeats.counted(observed)
  refined = refine(options.ephemeris(), counted.minima, options.multiple) catch e {
    return io.report(4, "eclipses: {system.unquoted_line(e.text())}")
  }

  // These come before the report, since a reader that closes the pipe ends the command.
  for index in refined.steering {
    Log.line("eclipses: {report.steering_warning(counted.lines[index])}")
  }

  preamble = report.preamble(refined, counted.minima.size)
  print_report(options.report(refined.ephemeris), observed, preamble)
}

// Returns the exit code.
fn print_report(verdicts: Report, observed: [Observation], preamble: Str = "") -> u8 {
  io.with_stdout(print => {
    print(preamble)
    print(report_header.text)
    for observation in observed { print(verdicts.rows(observation)) }
  }) catch e {
    return io.report(3, "eclipses: the output is incomplete: {e}")
  }

  0
}
