// Reads a CSV file of observed minima.
import csv
import eclipses { Minimum, Number, Uncertainty }
import ./comments { role_of, without_byte_order_mark }
import ./report

pub data Observation {
  line: Int,
  minimum: Minimum,
  repeat_of: Int? = none,  // the first line with this minimum, if the row is marked as a repeat
}

pub data BadInput { line: Int, problem: Text }

// Only the two columns that are read need names of their own, which `column` checks.
const dialect = csv.Options {
  leniency: csv.Leniency { trim_around_quotes: true },
  header_rules: csv.HeaderRules { duplicate_names: :first },
}

// The header has to name the columns `time` and `uncertainty`, and any others are ignored. So are
// blank lines, rows of empty cells and comments. A cell never holds an LF or a CR, since two ditto
// marks (") would pass for one that does, and swallow the rows between them. Minima that
// `are_weighed` can't have an uncertainty of 0.
pub fn parse(input: [u8], are_weighed: Bool = false) -> List<Observation> {
  // No line is read as the rest of the row above it.
  claim before csv.LineReader.add_line(reader, _) { not reader.is_mid_row() }

  var rows = csv.named_line_reader_with(dialect)
  var observations = List<Observation>(), has_header = false
  for index, untrimmed in without_byte_order_mark(input).split('\n') {
    line = untrimmed.trim_end()
    is_skipped = match role_of(line, has_header) {
      :cells => is_empty_row(line)
      :comment => true
      :misplaced(misplaced) => fail BadInput { line: index + 1, problem: misplaced.problem() }
    }

    // The reader gets a blank line in place of a skipped one, so that it still counts it.
    step = rows.add_line(if is_skipped { "".bytes } else { line })
    if rows.is_mid_row() or splits_cell_at_cr(line) {
      fail bad_row(rows, "a quoted cell must end on its own line")
    }

    if step is :invalid(reason) { fail bad_row(rows, "{reason.message()}") }
    if not has_header and not rows.names.is_empty() {
      check_header(rows)
      has_header = true
    }

    if step is :row and not rows.row.all(cell => cell.is_blank()) {
      observations.push(read_row(rows, are_weighed))
    }
  }

  if not has_header {
    fail BadInput { line: 1, problem: "expected the header time,uncertainty" }
  }

  observations
}

fn is_empty_row(line: [u8]) -> Bool {
  line.split(',').all(cell => unquoted(cell.trim()).trim().is_empty())
}

fn unquoted(cell: [u8]) -> [u8] { cell.strip_prefix("\"")?.strip_suffix("\"") else cell }

// A reader takes a CR between quotes for text, so this gives one the line as if each CR ended it.
fn splits_cell_at_cr(line: [u8]) -> Bool {
  if not line.has('\r') { return false }
  var pieces = csv.line_reader_with(dialect)
  for piece in line.split('\r') {
    _ = pieces.add_line(piece)
    if pieces.is_mid_row() { return true }
  }

  false
}

fn bad_row(rows: csv.LineReader, problem: Str) -> BadInput {
  hint = comments.hint(rows.raw_lines(), is_below_header: not rows.names.is_empty())
  BadInput { line: rows.line, problem: "{problem}{hint}" }
}

fn check_header(rows: csv.LineReader) {
  // A report has a time and an uncertainty too, but its uncertainty isn't the observed one.
  if report.columns.all(name => rows.names.any(heading => is_named(heading, name))) {
    fail BadInput {
      line: rows.line,
      problem: "this is a report, so give the original minima instead",
    }
  }

  for name in ["time", "uncertainty"] { _ = column(rows, name) }
}

fn is_named(heading: Str, name: Str) -> Bool { heading.trim().equals_no_case_ascii(name) }

fn column(rows: csv.LineReader, name: Str) -> Int {
  if rows.names.count(heading => is_named(heading, name)) != 1 {
    fail BadInput { line: rows.line, problem: "the header needs one column named {name}" }
  }

  rows.names.find_where(heading => is_named(heading, name)) else panic("there's one")
}

fn read_row(rows: csv.LineReader, is_weighed: Bool) -> Observation {
  time = read_number(rows, "time")
  uncertainty = Uncertainty.of(read_number(rows, "uncertainty"))
    else fail bad_row(rows, "the uncertainty can't be negative")
  if is_weighed and not uncertainty.is_positive() {
    fail bad_row(rows, "the uncertainty must be above 0 with --refine")
  }

  Observation { line: rows.line, minimum: Minimum { time, uncertainty } }
}

fn read_number(rows: csv.LineReader, name: Str) -> Number {
  Number.read(rows.row[column(rows, name)].trim())
    else fail bad_row(rows, "the {name} {Number.misfit}")
}
