// Writes verdicts as CSV, and words what refining found. The numeric columns only ever describe an
// eclipse that fits.
import csv
import eclipses { Ephemeris, Places, Positive, Refinement, Timing, classify }
import ./observations { Observation }

// Returns the two lines above a refined report. The second has the options that give it again.
pub fn preamble(refined: Refinement, minimum_count: Size) -> Text {
  ephemeris = refined.ephemeris
  "# refined from {refined.numbered_count} of {minimum_count} minima; "
    + "scatter {refined.scatter.to_fixed(2)}\n"
    + "# --reference-cycle={ephemeris.reference_cycle} --reference={ephemeris.reference} "
    + "--reference-uncertainty={ephemeris.reference_uncertainty} --period={ephemeris.period} "
    + "--period-uncertainty={ephemeris.period_uncertainty} "
    + "--secondary-phase={ephemeris.secondary_phase}\n"
}

pub fn steering_warning(line: Int) -> LogLine {
  "warning: line {line} steers the fit, so check its time and its cycle"
}

pub data Report {
  ephemeris: Ephemeris,
  multiple: Positive,
  places: Places,
  max_listed: Size,  // More candidates than this share one row, which gives them as ranges.
}

// Returns the rows for one minimum. There's always at least one.
pub fn Report.rows(self, observation: Observation) -> Text {
  var out = csv.Writer.for_programs(',', line_ending: :lf)
  if observation.repeat_of is some(line) {
    out.write_row(@row(observation, "repeat", none, "same time as line {line}"))
    return out.take_text()
  }

  minimum = observation.minimum
  match classify(@ephemeris, minimum, @multiple) {
    :numbered(timing) => out.write_row(@row(observation, "numbered", timing, ""))
    :ambiguous(found) => if found.list(@max_listed) is some(eclipses) {
      for index, eclipse in eclipses {
        note = "candidate {index + 1} of {eclipses.size}"
        out.write_row(@row(observation, "ambiguous", @ephemeris.timing(minimum, eclipse), note))
      }
    } else {
      out.write_row(@row(observation, "ambiguous", none, "candidates: {found}"))
    }
    :no_fit(nearest) => out.write_row(@row(observation, "no-fit", none, @describe_miss(nearest)))
  }

  out.take_text()
}

fn Report.row(self, observation: Observation, status: Str, fit: Timing?, note: Str) -> List<Text> {
  var cells: List<Text> = ["{observation.line}", "{observation.minimum.time}", status]
  if fit is some(timing) {
    cells.push("{timing.eclipse.cycle}")
    cells.push(timing.eclipse.kind.name)
    cells.push(timing.residual.to_fixed(@places))
    cells.push(timing.uncertainty.to_fixed(@places))
  } else {
    cells.grow_by(4, "")
  }

  cells.push(note)
  cells
}

fn Report.describe_miss(self, nearest: Timing) -> Text {
  residual = nearest.residual.to_fixed(@places)
  uncertainty = nearest.uncertainty.to_fixed(@places)
  "nearest: {nearest.eclipse.kind.name} in cycle {nearest.eclipse.cycle}; "
    + "residual {residual} +/- {uncertainty}"
}
