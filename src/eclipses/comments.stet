// The rules for lines that begin with #. Such a line may be a comment, or a row whose first cell is
// something like "#1" or "#N/A".

// A misplaced line refuses the file, since either reading it or skipping it could be a mistake.
pub type Role = cells | comment | misplaced(Misplaced)
pub type Misplaced = row_above_header | comment_below_header

pub fn Misplaced.problem(self) -> Text {
  match self {
    :row_above_header =>
      "rows belong below the header, and a comment with a comma needs a space after its #"
    :comment_below_header => "this could be a comment or a row, so move it above the header to "
      + "leave it out, or else quote its first cell"
  }
}

pub fn role_of(line: [u8], is_below_header: Bool) -> Role {
  // A row may begin with # too, but its cells have a comma between them.
  claim if is_below_header and line.has(',') { result is not :comment }

  // A lone CR may be a line ending with rows after it, so it's left for the reader to refuse.
  if line.has('\r') { return :cells }

  if not line.has(',') {
    if line.starts_with("#") { return :comment }
  } else if is_below_header {
    // Sorting a file can move its first line down here, with the byte order mark still on it.
    if starts_like_comment(without_byte_order_mark(line)) {
      return :misplaced(:comment_below_header)
    }
  } else {
    if starts_like_comment(line) { return :comment }
    if line.starts_with("#") { return :misplaced(:row_above_header) }
  }

  :cells
}

fn starts_like_comment(line: [u8]) -> Bool { line.starts_with("# ") or line.starts_with("#\t") }

pub fn without_byte_order_mark(bytes: [u8]) -> [u8] { bytes.strip_prefix("\u{feff}") else bytes }

// Returns what to add to the message that refuses a line, in case it was meant as a comment.
pub fn hint(line: [u8], is_below_header: Bool) -> Text {
  if is_below_header and line.starts_with("#") and role_of(line, is_below_header) is :cells {
    " (below the header, a # line with a comma is a row, not a comment)"
  } else {
    ""
  }
}

// No line that's read below the header is skipped as a comment above it.
pub proof fn no_row_is_a_comment(line: [u8]) {
  claim if role_of(line, true) is :cells { role_of(line, false) is not :comment }

  // Nor is it as the file's first line, which loses its byte order mark.
  claim if role_of(line, true) is :cells
      and line.strip_prefix("\u{feff}") is some(rest)
      and line.has(',') {
    role_of(rest, false) is not :comment
  }
}
