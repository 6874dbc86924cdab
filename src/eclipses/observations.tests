import random
import ../helpers { seen }
import ./comments { Misplaced }
import ./report_header

const header = "time,uncertainty\n"
const open_cell = "a quoted cell must end on its own line"
const row_above_header = Misplaced.row_above_header.problem()
const comment_below_header = Misplaced.comment_below_header.problem()

fn refusal(input: [u8]) -> Text {
  _ = parse(input) catch e { return "{e.line}: {e.problem}" }
  "accepted"
}

test "reads each minimum with its line, in the order given" {
  expect parse("{header}9.5,0.1\n-2,0\n9.5,1e-1") == [
    Observation { line: 2, minimum: seen("9.5", "0.1") },
    Observation { line: 3, minimum: seen("-2") },
    Observation { line: 4, minimum: seen("9.5", "0.1") },
  ]
}

test "columns are found by name, and comments and blank rows are skipped" {
  input = "\u{feff}# Algol\r\nby, Uncertainty ,TIME\r\n\r\n\"Lee, A.\", 0.1, 5\r\n,,\r\n# 6\r\nKim,0,7\r\n"
  expect parse(input) == [
    Observation { line: 4, minimum: seen("5", "0.1") },
    Observation { line: 7, minimum: seen("7") },
  ]
}

test "a row whose first cell begins with # is read" {
  expect parse("id,time,uncertainty\n{each("#1", "#", "\"#1\"", "\"# 1\"")},2450003,0.001\n")
    == [Observation { line: 2, minimum: seen("2450003", "0.001") }]
}

test "a bad row that begins with # is refused, and not taken for a comment" {
  hint = " (below the header, a # line with a comma is a row, not a comment)"
  expect refusal("{header}{each("#N/A,0.001", "#N/A,#N/A", "#5,0.1", "#cloudy, windy")}\n")
    == "2: the time {Number.misfit}{hint}"
  expect refusal("id,time,uncertainty\n{each("#1,5", "#1,5,0.1,Kim")}\n")
    == "2: a row has a different number of cells than the header{hint}"
}

test "below the header, a comment with a comma is refused, even if it's no good as a row" {
  comment = each("# 1,2450003,0.001", "# cloudy, windy", "#\t,", "# 6\" lens, new", "# a,\"b")
  expect refusal("# Algol\n\nid,time,uncertainty\r\n,,\n{comment}\r\nx\n")
    == "5: {comment_below_header}"
  expect refusal("{header}x,0\n{comment}\n") == "2: the time {Number.misfit}"
}

test "so is one that was moved there with the file's byte order mark" {
  expect refusal("id,{header}\u{feff}# b,5,0\n") == "2: {comment_below_header}"
  expect parse("id,{header}\u{feff}#1,5,0\n") == [Observation { line: 2, minimum: seen("5") }]
}

test "a comment may have quotes, and above the header commas too" {
  expect parse("{each("", "\u{feff}")}# Algol, 6\" lens\n#\ta,b\n{header}# 8\" lens\n5,0")
    == [Observation { line: 5, minimum: seen("5") }]
}

test "above the header, a comma needs a space or a tab right after the first #" {
  line = each("#a,b", "## a,b", "#, ", "#\u{a0}a,b", "#a,\"b")
  expect refusal("\u{feff}{line}\n{header}") == "1: {row_above_header}"
  expect refusal("#Algol\n\n,\n{line}\r\n{each(header, "")}") == "4: {row_above_header}"
}

test "a quoted cell can't go on in a line that looks like a comment" {
  expect refusal("time,uncertainty,note\n5,0,\"plate\n#2\"\n6,0,\n") == "2: {open_cell}"
}

test "a header that begins with # and has a CR in a cell gets the hint about # lines" {
  expect refusal("#a,\"b\rc\"\n")
    == "1: {open_cell} (below the header, a # line with a comma is a row, not a comment)"
}

test "a comment can't hide rows behind a lone CR" {
  expect refusal("# a\rtime,uncertainty\r5,0\n{header}").starts_with("1: a CR isn't")
  expect refusal("{header}# a\r5,0\n").starts_with("2: a CR isn't")
}

test "ditto marks can't fold two minima into one row" {
  folded = "3: {open_cell}"
  expect refusal("time,uncertainty,by\n1,0,Kim\n2,0,\"\n3,0,\"\n") == folded
  expect refusal("by,time,uncertainty\nKim,1,0\n\",2,0\n\",3,0\n") == folded
  expect refusal("time,by,uncertainty\n1,Kim,0\n2,\",0\n\n 3 ,\",0\n") == folded
}

test "nor can they when a time is quoted, unreadable or after a cell with a comma" {
  input = each(
    "time,uncertainty,by\n\"2\",\"0\",\"\n3,0,\"\n",
    "time,uncertainty,by\n2,0,\"\n3:,,\"\n",
    "by,time,uncertainty,site\n\"Lee, A.\",2,0,\"\nKim,3,0,\"\n",
    "by,time,uncertainty,site,note\n\"Lee, A.\",2,0,\"\nKim,3,0,\",faint\n",
  )
  expect refusal(input) == "2: {open_cell}"
}

test "a stray quote can't fold a minimum into the header" {
  input = each(
    "time,uncertainty,\"lens\n1,0,6\"\n2,0,\n",
    "id,time,uncertainty,\"\n1,1:,0:,Kim\n\",2:,0:,Kim\n",
    "id,time,uncertainty,\"\n\",2,0,Kim\n",
  )
  expect refusal(input) == "1: {open_cell}"
}

test "a heading can't span lines" {
  expect refusal("time,\"exposure\n(1 frame, s)\",uncertainty\n5,30,0\n") == "1: {open_cell}"
}

test "nor can a note" {
  input = each(
    "id,time,note,uncertainty\n1,5,\"plate\n#2\",0\n",
    "time,uncertainty,note\n5,0,\"seen by\nKim, Lee, Park\"\n",
    "time,uncertainty,note\n5,0,\"Jan 5, 2020\nplate 2, left\"\n",
  )
  expect refusal(input) == "2: {open_cell}"
}

test "nor can a cell that's blank, isn't UTF-8 or is cut off by the file's end" {
  line_break = each("\n", "\r")
  expect refusal("{header}5,0\n\"{line_break}\",\"\"\n") == "3: {open_cell}"
  expect refusal("\n\"{line_break}\"\n{header}") == "2: {open_cell}"
  expect refusal(concat([header, "5,\"", [0xff], line_break, "\"\n"])) == "2: {open_cell}"
  expect refusal("{header}5,\"0{each("", line_break)}") == "2: {open_cell}"
}

test "a CR outside quotes is dropped at a line's end or in an empty row, and else refused" {
  expect parse("{header}\"\"\r,\r\"\"\n5,\"0\"\r\r\n")
    == [Observation { line: 3, minimum: seen("5") }]
  expect refusal("{header}\"5\",\"0\"\r\"6\",0\n") == "2: a CR isn't followed by an LF"
}

test "a row of empty cells is skipped at any width, and above the header too" {
  expect parse(",\n{header}, ,,\n\"\",\"\"\n5,0") == [Observation { line: 5, minimum: seen("5") }]
}

test "so is one whose empty cells are quoted" {
  expect parse("\"\",\"\"\n{header}\"\"\n\"\",\"\",\"\"\n5,0")
    == [Observation { line: 5, minimum: seen("5") }]
}

test "columns that are ignored may share a name" {
  expect parse("ref,time,ref,uncertainty\nA,5,B,0\n")
    == [Observation { line: 2, minimum: seen("5") }]
}

test "spaces around a quoted cell are dropped" {
  expect parse("time, uncertainty, by\n \"5\" , 0, \"Lee, A.\"\n")
    == [Observation { line: 2, minimum: seen("5") }]
}

test "a header alone has no minima" { expect parse(header).is_empty() }

test "a missing header is refused, so the first minimum isn't taken for one" {
  expect refusal("") == "1: expected the header time,uncertainty"
  expect refusal("# Algol\n5,0.1\n") == "2: the header needs one column named time"
  expect refusal("time,error\n") == "1: the header needs one column named uncertainty"
  expect refusal("time,{each("time", "Time")},uncertainty\n")
    == "1: the header needs one column named time"
}

test "a header that begins with # refuses the file" {
  expect refusal("#,time,uncertainty\n1,5,0\n") == "1: {row_above_header}"
  expect refusal("# id,time,uncertainty\n1,5,0\n") == "2: the header needs one column named time"
}

test "even an ignored cell has to be UTF-8, and quoted if it has a quote" {
  start = "time,uncertainty,note\n5,0,"
  expect refusal(concat([start, [0xe9], "\n"])) == "2: the data isn't valid UTF-8"
  expect refusal("{start}6\" lens\n") == "2: an unquoted cell contains a quote"
}

test "a bad row is refused with its line" {
  misfit = "must be a number, with at most 30 digits on each side of the point"
  expect refusal("{header}5,0.1\nnan,0.1\n") == "3: the time {misfit}"
  expect refusal("{header}5,\n") == "2: the uncertainty {misfit}"
  expect refusal("{header}5,-0.1\n") == "2: the uncertainty can't be negative"
  expect refusal("{header}{each("5", "5,0,1", "\"5,0.1\n6,0.1")}\n").starts_with("2: ")
  expect refusal(concat([header, [0xff], ",1"])).starts_with("2: ")
}

test "no minimum is dropped or changed" (written: List<(Int, u32)>) {
  rows = written.map(((time, error)) => "{time}e-9,{error}e-9")
  expect parse("{header}{rows.join("\n")}").map(observation => observation.minimum)
    == written.map(((time, error)) => seen("{time}e-9", "{error}e-9"))
}

table Label | cell: Str {
  blank     | ""
  word      | "Kim"
  numbered  | "#1"
  spaced    | "# 1"
  missing   | "#N/A"
  quoted    | "\"#1, A\""
  doubled   | "\"6\"\" lens\""
}

table Filler  | lines: Str {
  nothing     | ""
  blank       | "\r\n"
  comment     | "# 6\" lens\n"
  empty_cells | ", ,\n"
}

test "each minimum keeps its line, whatever is around it" (written: List<(Filler, Label, i8, u8)>) {
  order = each([0, 1, 2], [0, 2, 1], [1, 0, 2], [1, 2, 0], [2, 0, 1], [2, 1, 0])
  var input = in_order(["id", "time", "uncertainty"], order), expected = List<Observation>()
  for (filler, label, time, error) in written {
    input.add(filler.lines)
    expected.push(Observation { line: input.count("\n") + 1, minimum: seen("{time}", "{error}") })
    input.add(in_order([label.cell, "{time}", "{error}"], order))
  }

  expect parse(input) == expected
}

// Writes a row, and quotes a first cell that would make it look like a comment.
fn in_order(cells: [Text], order: [Int]) -> Text {
  var row = order.map(at => cells[at])
  if row[0].starts_with("# ") { row[0] = "\"{row[0]}\"" }
  row.join(",") + "\n"
}

// Returns a header and its rows, with any column first.
fn lines_of(written: [(Label, i8, u8)]) -> List<Text> {
  order = each([0, 1, 2], [1, 2, 0], [2, 0, 1])
  [in_order(["id", "time", "uncertainty"], order)]
    + written.map(((label, time, error)) => in_order([label.cell, "{time}", "{error}"], order))
}

test "a row that's commented out never counts, wherever it is" (written: [(Label, i8, u8); 3]) {
  set_time_limit(120s)
  var lines = lines_of(written)
  unwanted = lines.remove(3)
  at = each(0..=3)
  lines.insert(at, "{each("# ", "#\t", "#  ", "# # ")}{unwanted}")
  if at == 0 {
    expect parse(lines.join("")).map(observation => observation.line) == [3, 4]
  } else {
    expect refusal(lines.join("")).starts_with("{at + 1}: ")
  }
}

test "a row that's moved above the header refuses the file" (written: [(Label, i8, u8); 3]) {
  var lines = lines_of(written)
  heading = lines.remove(0)
  lines.insert(each(1..=3), heading)
  expect refusal(lines.join("")).starts_with("1: ")
}

test "no # line is a row below the header, and skipped above it" {
  pieces = ["", "#", " ", "\t", "\r", "\"", "\u{a0}", "\u{feff}", "b"]
  line = "{each(pieces)}#{each(pieces)}{each(pieces)},5,0\n"
  (below, above) = ("id,{header}{line}", "{line}id,{header}")
  expect refusal(below).starts_with("2: ") or refusal(above).starts_with("1: ")
}

// How a person or a program writes CSV, none of which changes what a file says.
data Style { quotes_all: Bool, pads_cells: Bool, ends_with_cr: Bool }

fn Style.row(self, cells: [Text]) -> Text {
  written = cells.map(cell => {
    quoted: Text = if @quotes_all and not cell.starts_with("\"") { "\"{cell}\"" } else { cell }
    if @pads_cells { " {quoted}\t" } else { quoted }
  })

  written.join(",") + if @ends_with_cr { "\r\n" } else { "\n" }
}

type Width = Int where 0 <= it <= 7

// A row with three columns that are ignored, below a row of `empty_cells`.
data Entry { empty_cells: Width, style: Style, others: [Label; 3] }

fn Entry.write(self, edit input: Text, time: Str, uncertainty: Str) -> Int {
  input.add(@style.row(List.filled(@empty_cells, "")))
  line = input.count("\n") + 1
  input.add(@style.row([time, @others[0].cell, @others[1].cell, uncertainty, @others[2].cell]))
  line
}

test "style, empty rows and other columns don't change what's read" (
  heading: Entry,
  written: List<(Entry, i8, u8)>,
) {
  var input = "", expected = List<Observation>()
  _ = heading.write(edit input, "time", "uncertainty")
  for (entry, time, error) in written {
    line = entry.write(edit input, "{time}", "{error}")
    expected.push(Observation { line, minimum: seen("{time}", "{error}") })
  }

  expect parse(input) == expected
}

test "a report's header is refused however it's written, but not without one of its columns" (
  style: Style,
  others: List<Label>,
  seed: u64,
) {
  missing = each("", "line", "status", "cycle", "type", "residual", "note")
  var rng = random.new(seed), names = others.map(label => copy label.name)
  for name in report_header.text.trim().split(',') {
    if name != missing {
      names.push(if rng.below(2) == 0 { name.upper_ascii() } else { " {name}" })
    }
  }

  rng.shuffle(edit names)
  expect refusal(style.row(names))
    .starts_with(if missing == "" { "1: this is a report" } else { "accepted" })
}

test "a report's columns are counted once each, even if they're repeated" {
  expect refusal("time,uncertainty,{report_header.text}").starts_with("1: this is a report")
  expect refusal(report_header.text.replace("line", "note")) == "accepted"
}

type Spelling = bare | quoted | doubtful

fn Spelling.write(self, number: Int) -> Text {
  match self {
    :bare => "{number}"
    :quoted => "\"{number}\""
    :doubtful => "{number}:"  // A colon marks a doubtful value in printed tables.
  }
}

data Typed { label: Label, time: Spelling, uncertainty: Spelling }

const wide_header: List<Text> = ["id", "time", "by", "uncertainty", "note"]

test "wherever two quotes stray, a file that's accepted has every minimum" (typed: [Typed; 3]) {
  var cells = copy wide_header
  for time, row in typed {
    cells.extend([row.label.cell, row.time.write(time), "Kim", row.uncertainty.write(0), ""])
  }

  order = each([0, 1, 2, 3, 4], [1, 3, 0, 2, 4], [4, 2, 0, 3, 1])
  (opening, closing) = each(("\"", "\""), (" \" ", " \" "), ("\"faint", "6\""))
  ignored = List.filled_by(cells.size, at => at).filter(at => at % 5 is 0 | 2 | 4)
  for first in ignored {
    for second in ignored {
      var marked = copy cells
      marked[first] = opening
      marked[second] = closing
      input = marked.chunks(5).map(row => in_order(row, order)).join("")
      expect refusal(input) != "accepted"
        or parse(input).map(observation => observation.minimum) == [seen("0"), seen("1"), seen("2")]
    }
  }
}

table Jotting | cell: Str      | is_whole: Bool {
  blank       | ""             | true
  quoted      | "\"6\"\", A\"" | true
  ditto       | "\""           | false
  opening     | " \"faint"     | false
  closing     | "6\""          | false
}

data Jotted { first: Jotting, has_numbers: Bool, last: Jotting }

fn Jotted.write(self, time: Int) -> Text {
  numbers: Text = if @has_numbers { "{time},0" } else { "#N/A,#N/A" }
  "{@first.cell},{numbers},{@last.cell}"
}

fn Jotted.is_good(self) -> Bool { @first.is_whole and @has_numbers and @last.is_whole }

fn any_jotted() -> Jotted {
  Jotted { first: each(Jotting.all), has_numbers: each(true, false), last: each(Jotting.all) }
}

test "each row gets its own verdict and line, or the first bad one refuses the file" {
  upper = any_jotted()
  lower = any_jotted()
  for ending in ["\n", "\r\n", "\r"] {
    for filler in Filler.all {
      above = "by,time,uncertainty,note\n{upper.write(5)}{ending}{filler.lines}"
      input = "{above}{lower.write(6)}\n"
      lower_line = above.count("\n") + 1
      if ending == "\r" and filler is not :blank or not upper.is_good() {
        expect refusal(input).starts_with("2: ")
      } else if not lower.is_good() {
        expect refusal(input).starts_with("{lower_line}: ")
      } else {
        expect parse(input) == [
          Observation { line: 2, minimum: seen("5") },
          Observation { line: lower_line, minimum: seen("6") },
        ]
      }
    }
  }
}

table Content | text: Str {
  space       | " "
  comma       | ","
  quote       | "\"\""
  number      | "5"
  word        | "clouds"
  hash        | "#"
}

test "a cell with a line break is refused where it opens, whatever it holds" (
  style: Style,
  before: List<Content>,
  after: List<Content>,
) {
  opening = "\"" + before.map(content => copy content.text).join("")
  rest = after.map(content => copy content.text).join("")
  for line_break in ["\n", "\r\n", "\r"] {
    for closing in ["\"", "", "\"x", "\",x"] {
      for at in 0..12 {
        // These are the header, a good row, an empty one and a bad one.
        var cells: List<Text> = [
          "time", "uncertainty", "by", "5", "0", "", "", "", "", "x", "0", "",
        ]
        cells[at] = "{opening}{line_break}{rest}{closing}"
        input = cells.chunks(3).map(row => style.row(row)).join("")
        expect refusal(input) == "{at / 3 + 1}: {open_cell}"
      }
    }
  }
}

test "damaged input is read or refused, without a panic" (position: u8, new_byte: u8?) {
  var input = copy "# a\ntime,uncertainty,by\n1.5,1e-3,\"A, B\"\r\n-2,0,\n".bytes
  index = Int(position) % input.size
  if new_byte is some(byte) { input[index] = byte } else { input.truncate(index) }
  _ = refusal(input)
}
