// Reads a CSV file of observed minima.
import csv
import ./ephemeris { Minimum, Uncertainty }
import ./number { Number }

pub data Observation { line: Int, minimum: Minimum }

pub data BadInput { line: Int, problem: Text }

// The header has to name the columns `time` and `uncertainty`, and any others are ignored. So are
// blank lines, rows of empty cells and lines that begin with #.
pub fn parse(input: [u8]) -> List<Observation> {
  var rows = csv.named_line_reader_with(csv.Options { comment: '#' })
  var observations = List<Observation>(), has_header = false
  for line in input.split('\n') {
    step = rows.add_line(line.trim_end())
    if step is :invalid(reason) { fail malformed(rows, reason) }
    if not has_header and not rows.names.is_empty() {
      for name in ["time", "uncertainty"] { _ = column(rows, name) }
      has_header = true
    }

    if step is :row and not rows.row.all(cell => cell.is_blank()) {
      observations.push(read_row(rows))
    }
  }

  if rows.end() is :invalid(reason) { fail malformed(rows, reason) }
  if not has_header {
    fail BadInput { line: 1, problem: "expected the header time,uncertainty" }
  }

  observations
}

fn malformed(rows: csv.LineReader, reason: csv.ErrorKind) -> BadInput {
  BadInput { line: rows.line, problem: "{reason.message()}" }
}

fn column(rows: csv.LineReader, name: Str) -> Int {
  if rows.names.count(heading => heading.trim().equals_no_case_ascii(name)) != 1 {
    fail BadInput { line: rows.line, problem: "the header needs one column named {name}" }
  }

  rows.names.find_where(heading => heading.trim().equals_no_case_ascii(name))
    else panic("there's one")
}

fn read_row(rows: csv.LineReader) -> Observation {
  time = read_number(rows, "time")
  uncertainty = Uncertainty.of(read_number(rows, "uncertainty"))
    else fail BadInput { line: rows.line, problem: "the uncertainty can't be negative" }
  Observation { line: rows.line, minimum: Minimum { time, uncertainty } }
}

fn read_number(rows: csv.LineReader, name: Str) -> Number {
  Number.read(rows.row[column(rows, name)].trim())
    else fail BadInput { line: rows.line, problem: "the {name} {Number.misfit}" }
}
