// Splits a CSV file into its header and its rows, and skips comments and empty rows. A cell never
// holds an LF or a CR, since two ditto marks (") would pass for one that does, and swallow the rows
// between them.
import csv
import ./comments { role_of, without_byte_order_mark }

pub data BadInput { line: Int, problem: Text }

// Columns may share a name, since only those that are read need their own.
const dialect = csv.Options {
  leniency: csv.Leniency { trim_around_quotes: true },
  header_rules: csv.HeaderRules { duplicate_names: :first },
}

pub type RowReader {
  parser: csv.LineReader,
  unread: [u8],
  line: [u8],  // the one that was read last
  pub readonly line_number: Int,
}

// Reads as far as the header.
pub fn RowReader.open(input: [u8]) -> RowReader {
  claim if succeeds { result.is_between_rows() }

  var reader = RowReader {
    parser: csv.named_line_reader_with(dialect),
    unread: without_byte_order_mark(input),
    line: "",
    line_number: 0,
  }

  while not reader.has_header() {
    if reader.unread.is_empty() {
      fail BadInput { line: 1, problem: "expected the header time,uncertainty" }
    }

    _ = reader.read_line()
  }

  reader
}

// Moves to the next row, or returns false if there are no more.
pub fn RowReader.next_row(edit self) -> Bool {
  proved require @is_between_rows()
  claim if succeeds { @is_between_rows() }

  while not @unread.is_empty() {
    if @read_line() and not @has_only_blank_cells() { return true }
  }

  false
}

pub fn RowReader.headings(self) -> [Text] { @parser.names }

pub fn RowReader.cells(self) -> [Text] { @parser.row }

// Blames the line that was read last.
pub fn RowReader.refusal(self, problem: Str) -> BadInput {
  BadInput { line: @line_number, problem: "{problem}{comments.hint(@line, @has_header())}" }
}

pub spec fn RowReader.is_between_rows(self) -> Bool { not @parser.is_mid_row() }

fn RowReader.has_header(self) -> Bool { not @headings().is_empty() }

// Returns whether the line is a row, and not the header or one that's skipped.
fn RowReader.read_line(edit self) -> Bool {
  proved require @is_between_rows()
  claim if succeeds { @is_between_rows() }

  (untrimmed, rest) = @unread.cut('\n')
  @line = untrimmed.trim_end()
  @unread = rest else ""
  @line_number += 1

  is_skipped = match role_of(@line, @has_header()) {
    :cells => is_empty_row(@line)
    :comment => true
    :misplaced(misplaced) => fail @refusal(misplaced.problem())
  }

  // The parser gets a blank line in place of a skipped one, so that it doesn't take a later line
  // for the file's first, and drop a byte order mark from it.
  step = @parser.add_line(if is_skipped { "".bytes } else { @line })
  if @parser.is_mid_row() or splits_cell_at_cr(@line) {
    fail @refusal("a quoted cell must end on its own line")
  }

  if step is :invalid(reason) { fail @refusal("{reason.message()}") }
  step is :row
}

// A parser takes a CR between quotes for text, so this gives one the line as if each CR ended it.
fn splits_cell_at_cr(line: [u8]) -> Bool {
  if not line.has('\r') { return false }
  var pieces = csv.line_reader_with(dialect)
  for piece in line.split('\r') {
    _ = pieces.add_line(piece)
    if pieces.is_mid_row() { return true }
  }

  false
}

// ## Two kinds of row that say nothing

// This kind has only ASCII's blanks. It's found before the parser sees it, so it may have any
// width, and may be above the header.
fn is_empty_row(line: [u8]) -> Bool {
  line.split(',').all(cell => unquoted(cell.trim()).trim().is_empty())
}

fn unquoted(cell: [u8]) -> [u8] { cell.strip_prefix("\"")?.strip_suffix("\"") else cell }

// This kind has Unicode's too, such as a no-break space. It's found once it has been parsed as a
// row, so it has to be below the header, and just as wide.
fn RowReader.has_only_blank_cells(self) -> Bool { @cells().all(cell => cell.is_blank()) }
