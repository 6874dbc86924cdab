import ./helpers { seen }

const header = "time,uncertainty\n"

fn refusal(input: [u8]) -> Text {
  _ = parse(input) catch e { return "{e.line}: {e.problem}" }
  "accepted"
}

test "reads each minimum with its line, in the order given" {
  expect parse("{header}9.5,0.1\n-2,0\n9.5,1e-1") == [
    Observation { line: 2, minimum: seen("9.5", "0.1") },
    Observation { line: 3, minimum: seen("-2") },
    Observation { line: 4, minimum: seen("9.5", "0.1") },
  ]
}

test "columns are found by name, and comments and blank rows are skipped" {
  input = "\u{feff}# Algol\r\nby, Uncertainty ,TIME\r\n\r\n\"Lee,\nA.\", 0.1, 5\r\n,,\r\n# 6\r\nKim,0,7\r\n"
  expect parse(input) == [
    Observation { line: 4, minimum: seen("5", "0.1") },
    Observation { line: 8, minimum: seen("7") },
  ]
}

test "a header alone has no minima" { expect parse(header).is_empty() }

test "a missing header is refused, so the first minimum isn't taken for one" {
  expect refusal("") == "1: expected the header time,uncertainty"
  expect refusal("# Algol\n5,0.1\n") == "2: the header needs one column named time"
  expect refusal("time,error\n") == "1: the header needs one column named uncertainty"
  expect refusal("time,Time,uncertainty\n") == "1: the header needs one column named time"
}

test "a bad row is refused with its line" {
  misfit = "must be a number, with at most 30 digits on each side of the point"
  expect refusal("{header}5,0.1\nnan,0.1\n") == "3: the time {misfit}"
  expect refusal("{header}5,\n") == "2: the uncertainty {misfit}"
  expect refusal("{header}5,-0.1\n") == "2: the uncertainty can't be negative"
  expect refusal("{header}{each("5", "5,0,1", "\"5,0.1\n6,0.1")}\n").starts_with("2: ")
  expect refusal(concat([header, [0xff], ",1"])).starts_with("2: ")
}

test "no minimum is dropped or changed" (written: List<(Int, u32)>) {
  rows = written.map(((time, error)) => "{time}e-9,{error}e-9")
  expect parse("{header}{rows.join("\n")}").map(observation => observation.minimum)
    == written.map(((time, error)) => seen("{time}e-9", "{error}e-9"))
}

test "damaged input is read or refused, without a panic" (position: u8, new_byte: u8?) {
  var input = copy "# a\ntime,uncertainty,by\n1.5,1e-3,\"A, B\"\r\n-2,0,\n".bytes
  index = Int(position) % input.size
  if new_byte is some(byte) { input[index] = byte } else { input.truncate(index) }
  _ = refusal(input)
}
