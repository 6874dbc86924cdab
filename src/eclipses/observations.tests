import random
import ../helpers { seen }
import ./comments { Misplaced }
import ./report_header

const header = "time,uncertainty\n"
const open_cell = "a quoted cell must end on its own line"
const hint = " (below the header, a # line with a comma is a row, not a comment)"
const row_above_header = Misplaced.row_above_header.problem()
const comment_below_header = Misplaced.comment_below_header.problem()

fn refusal(input: [u8]) -> Text {
  _ = parse(input) catch e { return "{e.line}: {e.problem}" }
  "accepted"
}

// ## Writing rows
// `csv_row` is the one writer. The types here and beside the tests only choose what it's given.

// How a person or a program writes CSV, none of which changes what a file says.
data Style { quotes_all: Bool = false, pads_cells: Bool = false, ends_with_cr: Bool = false }

// The cells may have quotes of their own. A first cell that would look like a comment gets some.
fn csv_row(take cells: List<Text>, style: Style = Style {}) -> Text {
  for at, edit cell in cells {
    needs_quotes = style.quotes_all or (at == 0 and cell.starts_with("# "))
    if needs_quotes and not cell.starts_with("\"") { cell = "\"{cell}\"" }
    if style.pads_cells { cell = " {cell}\t" }
  }

  cells.join(",") + if style.ends_with_cr { "\r\n" } else { "\n" }
}

fn reordered(cells: [Text], order: [Int]) -> List<Text> { order.map(at => cells[at]) }

// Well-formed cells for a column that's ignored.
table IgnoredCell | cell: Str {
  blank           | ""
  word            | "Kim"
  numbered        | "#1"
  spaced          | "# 1"
  missing         | "#N/A"
  quoted          | "\"#1, A\""
  doubled         | "\"6\"\" lens\""
}

// Lines that may come between two rows.
table SkippedLine | text: Str {
  nothing         | ""
  blank           | "\r\n"
  comment         | "# 6\" lens\n"
  empty_cells     | ", ,\n"
}

// ## Rows

test "reads each minimum with its line, in the order given" {
  expect parse("{header}9.5,0.1\n-2,0\n9.5,1e-1") == [
    Observation { line: 2, minimum: seen("9.5", "0.1") },
    Observation { line: 3, minimum: seen("-2") },
    Observation { line: 4, minimum: seen("9.5", "0.1") },
  ]
}

test "no minimum is dropped or changed" (written: List<(Int, u32)>) {
  rows = written.map(((time, error)) => "{time}e-9,{error}e-9")
  expect parse("{header}{rows.join("\n")}").map(observation => observation.minimum)
    == written.map(((time, error)) => seen("{time}e-9", "{error}e-9"))
}

test "each minimum keeps its line, whatever is around it" (
  written: List<(SkippedLine, IgnoredCell, i8, u8)>,
) {
  order = each([0, 1, 2], [0, 2, 1], [1, 0, 2], [1, 2, 0], [2, 0, 1], [2, 1, 0])
  var input = csv_row(reordered(["id", "time", "uncertainty"], order))
  var expected = List<Observation>()
  for (skipped, id, time, error) in written {
    input.add(skipped.text)
    expected.push(Observation { line: input.count("\n") + 1, minimum: seen("{time}", "{error}") })
    input.add(csv_row(reordered([id.cell, "{time}", "{error}"], order)))
  }

  expect parse(input) == expected
}

test "spaces around a quoted cell are dropped" {
  expect parse("time, uncertainty, by\n \"5\" , 0, \"Lee, A.\"\n")
    == [Observation { line: 2, minimum: seen("5") }]
}

test "a row of empty cells is skipped at any width, and above the header too" {
  expect parse(",\n{header}, ,,\n\"\",\"\"\n5,0") == [Observation { line: 5, minimum: seen("5") }]
}

test "a row of quoted empty cells is skipped at any width, and above the header too" {
  expect parse("\"\",\"\"\n{header}\"\"\n\"\",\"\",\"\"\n5,0")
    == [Observation { line: 5, minimum: seen("5") }]
}

type Width = Int where 0 <= it <= 7

// All that's around a row's time and uncertainty: a row of `empty_cells` above, and three columns.
data Surroundings { empty_cells: Width, style: Style, others: [IgnoredCell; 3] }

fn Surroundings.around(self, time: Str, uncertainty: Str) -> Text {
  csv_row(List.filled(@empty_cells, ""), @style)
    + csv_row([time, @others[0].cell, @others[1].cell, uncertainty, @others[2].cell], @style)
}

test "style, empty rows and other columns don't change what's read" (
  heading: Surroundings,
  written: List<(Surroundings, i8, u8)>,
) {
  var input = heading.around("time", "uncertainty"), expected = List<Observation>()
  for (surroundings, time, error) in written {
    input.add(surroundings.around("{time}", "{error}"))
    expected.push(Observation { line: input.count("\n"), minimum: seen("{time}", "{error}") })
  }

  expect parse(input) == expected
}

test "a bad row is refused with its line" {
  misfit = "must be a number, with at most 30 digits on each side of the point"
  expect refusal("{header}5,0.1\nnan,0.1\n") == "3: the time {misfit}"
  expect refusal("{header}5,\n") == "2: the uncertainty {misfit}"
  expect refusal("{header}5,-0.1\n") == "2: the uncertainty can't be negative"
  expect refusal("{header}{each("5", "5,0,1", "\"5,0.1\n6,0.1")}\n").starts_with("2: ")
  expect refusal(concat([header, [0xff], ",1"])).starts_with("2: ")
}

test "even an ignored cell has to be UTF-8, and quoted if it has a quote" {
  start = "time,uncertainty,note\n5,0,"
  expect refusal(concat([start, [0xe9], "\n"])) == "2: the data isn't valid UTF-8"
  expect refusal("{start}6\" lens\n") == "2: an unquoted cell contains a quote"
}

test "damaged input is read or refused, without a panic" (position: u8, new_byte: u8?) {
  var input = copy "# a\ntime,uncertainty,by\n1.5,1e-3,\"A, B\"\r\n-2,0,\n".bytes
  index = Int(position) % input.size
  if new_byte is some(byte) { input[index] = byte } else { input.truncate(index) }
  _ = refusal(input)
}

// ## The header

test "columns are found by name, and comments and blank rows are skipped" {
  input = "\u{feff}# Algol\r\nby, Uncertainty ,TIME\r\n\r\n\"Lee, A.\", 0.1, 5\r\n,,\r\n# 6\r\nKim,0,7\r\n"
  expect parse(input) == [
    Observation { line: 4, minimum: seen("5", "0.1") },
    Observation { line: 7, minimum: seen("7") },
  ]
}

test "columns that are ignored may share a name" {
  expect parse("ref,time,ref,uncertainty\nA,5,B,0\n")
    == [Observation { line: 2, minimum: seen("5") }]
}

test "a header alone has no minima" { expect parse(header).is_empty() }

test "a missing header is refused, so the first minimum isn't taken for one" {
  expect refusal("") == "1: expected the header time,uncertainty"
  expect refusal("# Algol\n5,0.1\n") == "2: the header needs one column named time"
  expect refusal("time,error\n") == "1: the header needs one column named uncertainty"
  expect refusal("time,{each("time", "Time")},uncertainty\n")
    == "1: the header needs one column named time"
}

test "a report's header is refused however it's written, but not without one of its columns" (
  style: Style,
  others: List<IgnoredCell>,
  seed: u64,
) {
  missing = each("", "line", "status", "cycle", "type", "residual", "note")
  var rng = random.new(seed), names = others.map(other => copy other.name)
  for name in report_header.text.trim().split(',') {
    if name != missing {
      names.push(if rng.below(2) == 0 { name.upper_ascii() } else { " {name}" })
    }
  }

  rng.shuffle(edit names)
  expect refusal(csv_row(names, style))
    .starts_with(if missing == "" { "1: this is a report" } else { "accepted" })
}

test "a report's columns are counted once each, even if they're repeated" {
  expect refusal("time,uncertainty,{report_header.text}").starts_with("1: this is a report")
  expect refusal(report_header.text.replace("line", "note")) == "accepted"
}

// ## Lines that begin with #

test "a row whose first cell begins with # is read" {
  expect parse("id,time,uncertainty\n{each("#1", "#", "\"#1\"", "\"# 1\"")},2450003,0.001\n")
    == [Observation { line: 2, minimum: seen("2450003", "0.001") }]
}

test "a bad row that begins with # is refused, and not taken for a comment" {
  expect refusal("{header}{each("#N/A,0.001", "#N/A,#N/A", "#5,0.1", "#cloudy, windy")}\n")
    == "2: the time {Number.misfit}{hint}"
  expect refusal("id,time,uncertainty\n{each("#1,5", "#1,5,0.1,Kim")}\n")
    == "2: a row has a different number of cells than the header{hint}"
}

test "below the header, a comment with a comma is refused, even if it's no good as a row" {
  comment = each("# 1,2450003,0.001", "# cloudy, windy", "#\t,", "# 6\" lens, new", "# a,\"b")
  expect refusal("# Algol\n\nid,time,uncertainty\r\n,,\n{comment}\r\nx\n")
    == "5: {comment_below_header}"
  expect refusal("{header}x,0\n{comment}\n") == "2: the time {Number.misfit}"
}

test "below the header, a comment with a comma is refused behind a byte order mark" {
  expect refusal("id,{header}\u{feff}# b,5,0\n") == "2: {comment_below_header}"
  expect parse("id,{header}\u{feff}#1,5,0\n") == [Observation { line: 2, minimum: seen("5") }]
}

test "a comment may have quotes, and above the header commas too" {
  expect parse("{each("", "\u{feff}")}# Algol, 6\" lens\n#\ta,b\n{header}# 8\" lens\n5,0")
    == [Observation { line: 5, minimum: seen("5") }]
}

test "above the header, a comma needs a space or a tab right after the first #" {
  line = each("#a,b", "## a,b", "#, ", "#\u{a0}a,b", "#a,\"b")
  expect refusal("\u{feff}{line}\n{header}") == "1: {row_above_header}"
  expect refusal("#Algol\n\n,\n{line}\r\n{each(header, "")}") == "4: {row_above_header}"
}

test "a header that begins with # refuses the file" {
  expect refusal("#,time,uncertainty\n1,5,0\n") == "1: {row_above_header}"
  expect refusal("# id,time,uncertainty\n1,5,0\n") == "2: the header needs one column named time"
}

test "a header that begins with # and has a CR in a cell gets the hint about # lines" {
  expect refusal("#a,\"b\rc\"\n") == "1: {open_cell}{hint}"
}

test "a comment can't hide rows behind a lone CR" {
  expect refusal("# a\rtime,uncertainty\r5,0\n{header}").starts_with("1: a CR isn't")
  expect refusal("{header}# a\r5,0\n").starts_with("2: a CR isn't")
}

test "no # line is a row below the header, and skipped above it" {
  pieces = ["", "#", " ", "\t", "\r", "\"", "\u{a0}", "\u{feff}", "b"]
  line = "{each(pieces)}#{each(pieces)}{each(pieces)},5,0\n"
  (below, above) = ("id,{header}{line}", "{line}id,{header}")
  expect refusal(below).starts_with("2: ") or refusal(above).starts_with("1: ")
}

// Returns the lines of a good file, with each column first in turn, for tests that then move one.
fn header_and_rows(written: [(IgnoredCell, i8, u8)]) -> List<Text> {
  order = each([0, 1, 2], [1, 2, 0], [2, 0, 1])
  var rows: List<List<Text>> = [["id", "time", "uncertainty"]]
  for (id, time, error) in written { rows.push([id.cell, "{time}", "{error}"]) }
  rows.map(cells => csv_row(reordered(cells, order)))
}

test "a row that's commented out never counts, wherever it is" (
  written: [(IgnoredCell, i8, u8); 3],
) {
  set_time_limit(120s)
  var lines = header_and_rows(written)
  unwanted = lines.remove(3)
  at = each(0..=3)
  lines.insert(at, "{each("# ", "#\t", "#  ", "# # ")}{unwanted}")
  if at == 0 {
    expect parse(lines.join("")).map(observation => observation.line) == [3, 4]
  } else {
    expect refusal(lines.join("")).starts_with("{at + 1}: ")
  }
}

test "a row that's moved above the header refuses the file" (written: [(IgnoredCell, i8, u8); 3]) {
  var lines = header_and_rows(written)
  heading = lines.remove(0)
  lines.insert(each(1..=3), heading)
  expect refusal(lines.join("")).starts_with("1: ")
}

// ## Line breaks and stray quotes

test "a quoted cell that goes on below its line is refused where it opens" {
  (line, input) = each(
    // In the header
    (1, "time,\"exposure\n(1 frame, s)\",uncertainty\n5,30,0\n"),
    (1, "time,uncertainty,\"lens\n1,0,6\"\n2,0,\n"),
    (1, "id,time,uncertainty,\"\n1,1:,0:,Kim\n\",2:,0:,Kim\n"),
    (1, "id,time,uncertainty,\"\n\",2,0,Kim\n"),
    // In a note, whose second line may look like a comment or a row
    (2, "time,uncertainty,note\n5,0,\"plate\n#2\"\n6,0,\n"),
    (2, "id,time,note,uncertainty\n1,5,\"plate\n#2\",0\n"),
    (2, "time,uncertainty,note\n5,0,\"seen by\nKim, Lee, Park\"\n"),
    (2, "time,uncertainty,note\n5,0,\"Jan 5, 2020\nplate 2, left\"\n"),
    // Between two lone quotes, in each column
    (3, "time,uncertainty,by\n1,0,Kim\n2,0,\"\n3,0,\"\n"),
    (3, "by,time,uncertainty\nKim,1,0\n\",2,0\n\",3,0\n"),
    (3, "time,by,uncertainty\n1,Kim,0\n2,\",0\n\n 3 ,\",0\n"),
    // Between two lone quotes, beside a cell that's quoted or unreadable
    (2, "time,uncertainty,by\n\"2\",\"0\",\"\n3,0,\"\n"),
    (2, "time,uncertainty,by\n2,0,\"\n3:,,\"\n"),
    (2, "by,time,uncertainty,site\n\"Lee, A.\",2,0,\"\nKim,3,0,\"\n"),
    (2, "by,time,uncertainty,site,note\n\"Lee, A.\",2,0,\"\nKim,3,0,\",faint\n"),
  )
  expect refusal(input) == "{line}: {open_cell}"
}

test "a cell must end on its line, even if it's blank, isn't UTF-8 or is cut off" {
  line_break = each("\n", "\r")
  expect refusal("{header}5,0\n\"{line_break}\",\"\"\n") == "3: {open_cell}"
  expect refusal("\n\"{line_break}\"\n{header}") == "2: {open_cell}"
  expect refusal(concat([header, "5,\"", [0xff], line_break, "\"\n"])) == "2: {open_cell}"
  expect refusal("{header}5,\"0{each("", line_break)}") == "2: {open_cell}"
}

test "a CR outside quotes is dropped at a line's end or in an empty row, and else refused" {
  expect parse("{header}\"\"\r,\r\"\"\n5,\"0\"\r\r\n")
    == [Observation { line: 3, minimum: seen("5") }]
  expect refusal("{header}\"5\",\"0\"\r\"6\",0\n") == "2: a CR isn't followed by an LF"
}

// What a quoted cell may hold between its quotes.
table QuotedPiece | text: Str {
  space           | " "
  comma           | ","
  quote           | "\"\""
  number          | "5"
  word            | "clouds"
  hash            | "#"
}

test "a cell with a line break is refused where it opens, whatever it holds" (
  style: Style,
  before: List<QuotedPiece>,
  after: List<QuotedPiece>,
) {
  opening = "\"" + before.map(piece => copy piece.text).join("")
  rest = after.map(piece => copy piece.text).join("")
  for line_break in ["\n", "\r\n", "\r"] {
    for closing in ["\"", "", "\"x", "\",x"] {
      for at in 0..12 {
        // These are the header, a good row, an empty one and a bad one.
        var cells: List<Text> = [
          "time", "uncertainty", "by", "5", "0", "", "", "", "", "x", "0", "",
        ]
        cells[at] = "{opening}{line_break}{rest}{closing}"
        input = cells.chunks(3).map(row => csv_row(row, style)).join("")
        expect refusal(input) == "{at / 3 + 1}: {open_cell}"
      }
    }
  }
}

type NumberSpelling = bare | quoted | doubtful

fn NumberSpelling.cell(self, number: Int) -> Text {
  match self {
    :bare => "{number}"
    :quoted => "\"{number}\""
    :doubtful => "{number}:"  // A colon marks a doubtful value in printed tables.
  }
}

test "wherever two quotes stray, a file that's accepted has every minimum" (
  written: [(IgnoredCell, NumberSpelling, NumberSpelling); 3],
) {
  var cells: List<Text> = ["id", "time", "by", "uncertainty", "note"]
  for index, (id, time, uncertainty) in written {
    cells.extend([id.cell, time.cell(index), "Kim", uncertainty.cell(0), ""])
  }

  order = each([0, 1, 2, 3, 4], [1, 3, 0, 2, 4], [4, 2, 0, 3, 1])
  (opening, closing) = each(("\"", "\""), (" \" ", " \" "), ("\"faint", "6\""))
  ignored = List.filled_by(cells.size, at => at).filter(at => at % 5 is 0 | 2 | 4)
  for first in ignored {
    for second in ignored {
      var marked = copy cells
      marked[first] = opening
      marked[second] = closing
      input = marked.chunks(5).map(row => csv_row(reordered(row, order))).join("")
      expect refusal(input) != "accepted"
        or parse(input).map(observation => observation.minimum) == [seen("0"), seen("1"), seen("2")]
    }
  }
}

// Cells whose quotes may not pair up.
table SuspectCell | cell: Str      | is_good: Bool {
  blank           | ""             | true
  quoted          | "\"6\"\", A\"" | true
  ditto           | "\""           | false
  opening         | " \"faint"     | false
  closing         | "6\""          | false
}

// A row that may be bad in its quotes, its numbers or both.
data SuspectRow { first: SuspectCell, has_numbers: Bool, last: SuspectCell }

fn SuspectRow.cells(self, time: Str) -> List<Text> {
  (time_cell, uncertainty) = if @has_numbers { (time, "0") } else { ("#N/A", "#N/A") }
  [@first.cell, time_cell, uncertainty, @last.cell]
}

fn SuspectRow.is_good(self) -> Bool { @first.is_good and @has_numbers and @last.is_good }

fn each_suspect_row() -> SuspectRow {
  SuspectRow {
    first: each(SuspectCell.all),
    has_numbers: each(true, false),
    last: each(SuspectCell.all),
  }
}

test "each row gets its own verdict and line, or the first bad one refuses the file" {
  upper = each_suspect_row()
  lower = each_suspect_row()
  for ending in ["\n", "\r\n", "\r"] {
    upper_row = csv_row(upper.cells("5")).replace("\n", ending)
    for skipped in SkippedLine.all {
      above = "by,time,uncertainty,note\n{upper_row}{skipped.text}"
      input = above + csv_row(lower.cells("6"))
      lower_line = above.count("\n") + 1
      if ending == "\r" and skipped is not :blank or not upper.is_good() {
        expect refusal(input).starts_with("2: ")
      } else if not lower.is_good() {
        expect refusal(input).starts_with("{lower_line}: ")
      } else {
        expect parse(input) == [
          Observation { line: 2, minimum: seen("5") },
          Observation { line: lower_line, minimum: seen("6") },
        ]
      }
    }
  }
}
