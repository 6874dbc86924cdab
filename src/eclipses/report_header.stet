// The header of a report. It's printed above the verdicts, and refused as the header of an input.

pub const columns: List<Text> = [
  "line", "time", "status", "cycle", "type", "residual", "uncertainty", "note",
]

pub const text = columns.join(",") + "\n"
