// Reads a CSV file of observed minima.
import csv
import eclipses { Minimum, Number, Uncertainty }
import ./report_header
import ./rows { RowReader }

pub data Observation {
  line: Int,
  minimum: Minimum,
  repeat_of: Int? = none,  // the first line with this minimum, if the row is marked as a repeat
}

// The header has to name the columns `time` and `uncertainty`, and any others are ignored. Minima
// that `are_weighed` can't have an uncertainty of 0.
pub fn parse(input: [u8], are_weighed: Bool = false) -> List<Observation> {
  // No line is read as the rest of the row above it.
  claim before csv.LineReader.add_line(parser, _) { not parser.is_mid_row() }

  var reader = RowReader.open(input)
  columns = find_columns(reader)
  var observations = List<Observation>()
  while reader.next_row() {
    observations.push(read_observation(reader, columns, are_weighed))
  }

  observations
}

// Where a row has the cells that are read.
data Columns { time: Size, uncertainty: Size }

fn find_columns(reader: RowReader) -> Columns {
  // A report has a time and an uncertainty too, but its uncertainty isn't the observed one.
  if report_header.columns.all(name => reader.headings().any(heading => is_named(heading, name))) {
    fail reader.refusal("this is a report, so give the original minima instead")
  }

  Columns { time: find_column(reader, "time"), uncertainty: find_column(reader, "uncertainty") }
}

fn find_column(reader: RowReader, name: Str) -> Size {
  if reader.headings().count(heading => is_named(heading, name)) != 1 {
    fail reader.refusal("the header needs one column named {name}")
  }

  reader.headings().find_where(heading => is_named(heading, name)) else panic("there's one")
}

fn is_named(heading: Str, name: Str) -> Bool { heading.trim().equals_no_case_ascii(name) }

fn read_observation(reader: RowReader, columns: Columns, is_weighed: Bool) -> Observation {
  time = read_number(reader, columns.time, "time")
  uncertainty = Uncertainty.of(read_number(reader, columns.uncertainty, "uncertainty"))
    else fail reader.refusal("the uncertainty can't be negative")
  if is_weighed and not uncertainty.is_positive() {
    fail reader.refusal("the uncertainty must be above 0 with --refine")
  }

  Observation { line: reader.line_number, minimum: Minimum { time, uncertainty } }
}

fn read_number(reader: RowReader, column: Size, name: Str) -> Number {
  Number.read(reader.cells()[column].trim()) else fail reader.refusal("the {name} {Number.misfit}")
}
