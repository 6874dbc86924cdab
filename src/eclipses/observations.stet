// Reads a CSV file of observed minima.
import csv
import eclipses { Minimum, Number, Uncertainty }

pub data Observation { line: Int, minimum: Minimum }

pub data BadInput { line: Int, problem: Text }

const byte_order_mark = "\u{feff}"
const before_digits = ascii_set(" \t\"+-.")
const joined = "a quoted cell joins lines that each look like a minimum"

// Only the two columns that are read need names of their own, which `column` checks.
const dialect = csv.Options {
  leniency: csv.Leniency { trim_around_quotes: true },
  header_rules: csv.HeaderRules { duplicate_names: :first },
}

// The header has to name the columns `time` and `uncertainty`, and any others are ignored. So are
// blank lines, rows of empty cells and comments.
pub fn parse(input: [u8]) -> List<Observation> {
  // No line is read as the rest of the row above it.
  claim before csv.LineReader.add_line(reader, _) { not reader.is_mid_row() }

  var rows = csv.named_line_reader_with(dialect)
  var observations = List<Observation>(), has_header = false
  for untrimmed in (input.strip_prefix(byte_order_mark) else input).split('\n') {
    line = untrimmed.trim_end()
    is_skipped = not rows.is_mid_row() and (is_empty_row(line) or is_comment(line, has_header))

    // The reader gets a blank line in place of a skipped one, so that it still counts it.
    step = rows.add_line(if is_skipped { "".bytes } else { line })
    if step is :invalid(reason) { fail malformed(rows, reason) }
    if not has_header and not rows.names.is_empty() {
      if joins_header_to_minimum(rows) { fail bad_row(rows, joined) }
      for name in ["time", "uncertainty"] { _ = column(rows, name) }
      has_header = true
    }

    if step is :row and not rows.row.all(cell => cell.is_blank()) {
      observations.push(read_row(rows))
    }
  }

  if rows.end() is :invalid(reason) { fail malformed(rows, reason) }
  if not has_header {
    fail BadInput { line: 1, problem: "expected the header time,uncertainty" }
  }

  observations
}

fn is_empty_row(line: [u8]) -> Bool {
  line.split(',').all(cell => unquoted(cell.trim()).trim().is_empty())
}

fn unquoted(cell: [u8]) -> [u8] { cell.strip_prefix("\"")?.strip_suffix("\"") else cell }

fn is_comment(line: [u8], is_below_header: Bool) -> Bool {
  // A row may begin with # too, as in "#1" or "#N/A", but its cells have a comma between them.
  claim if is_below_header and line.has(',') { not result }

  // A lone CR may be a line ending with rows after it, so it's left for the reader to refuse.
  line.starts_with("#") and not line.has('\r') and not (is_below_header and line.has(','))
}

fn bad_row(rows: csv.LineReader, problem: Str) -> BadInput {
  hint = if not rows.names.is_empty() and rows.raw_lines().starts_with("#") {
    " (below the header, a # line with a comma is a row, not a comment)"
  } else {
    ""
  }

  BadInput { line: rows.line, problem: "{problem}{hint}" }
}

fn malformed(rows: csv.LineReader, reason: csv.ErrorKind) -> BadInput {
  bad_row(rows, "{reason.message()}")
}

fn column(rows: csv.LineReader, name: Str) -> Int {
  if rows.names.count(heading => heading.trim().equals_no_case_ascii(name)) != 1 {
    fail BadInput { line: rows.line, problem: "the header needs one column named {name}" }
  }

  rows.names.find_where(heading => heading.trim().equals_no_case_ascii(name))
    else panic("there's one")
}

// Two stray quotes on different lines, such as ditto marks ("), are valid CSV for one long cell,
// which would swallow a minimum.
fn joins_minima(rows: csv.LineReader) -> Bool {
  rows.row.any(cell => cell.has('\n') and cell.has(',') and cell.bytes.any(byte => byte.is_digit()))
    and rows.raw_lines().split('\n').list().count(line => looks_like_minimum(line)) > 1
}

// A header may have any width, so a minimum that's joined to it can pass for more names too.
fn joins_header_to_minimum(rows: csv.LineReader) -> Bool {
  rows.raw_lines().cut('\n').1 is some(rest)
    and rest.split('\n').any(line => looks_like_minimum(line))
}

// The quotes are in doubt, so every comma is taken to end a cell. A number needn't be readable.
fn looks_like_minimum(line: [u8]) -> Bool {
  line.has(',')
    and line.split(',').any(cell => cell.trim_chars(before_digits).first() is some('0'..='9'))
}

fn read_row(rows: csv.LineReader) -> Observation {
  if joins_minima(rows) { fail bad_row(rows, joined) }
  time = read_number(rows, "time")
  uncertainty = Uncertainty.of(read_number(rows, "uncertainty"))
    else fail bad_row(rows, "the uncertainty can't be negative")
  Observation { line: rows.line, minimum: Minimum { time, uncertainty } }
}

fn read_number(rows: csv.LineReader, name: Str) -> Number {
  Number.read(rows.row[column(rows, name)].trim())
    else fail bad_row(rows, "the {name} {Number.misfit}")
}
