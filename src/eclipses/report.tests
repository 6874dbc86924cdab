import eclipses { Number }
import ../extremes { ExtremeCase }

type Limit = Int where 0 <= it <= 30

test "any minimum gets one row, or one for each candidate" (
  drawn: ExtremeCase,
  places: Places,
  max_listed: Limit,
) {
  chosen = Report {
    ephemeris: drawn.ephemeris(),
    multiple: drawn.multiple.number(),
    places,
    max_listed,
  }

  printed = csv.rows(chosen.rows(Observation { line: 7, minimum: drawn.minimum() }), ',')
  expect 1 <= printed.size <= max(max_listed, 1)
  for index, cells in printed {
    expect cells.size == 8 and cells[0] == "7" and Number.read(cells[1]) == drawn.minimum().time
    expect printed.size == 1 or cells[7] == "candidate {index + 1} of {printed.size}"
  }
}
