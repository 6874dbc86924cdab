// Finds the rows that repeat an earlier one, so that each timing counts once.
import eclipses { Minimum }
import ./observations { Observation }

// Gives each row that repeats a minimum the line that has it first. The uncertainty has to match as
// well as the time, or else the order of the rows would choose which one is judged and weighed.
pub fn mark(edit observed: [Observation]) {
  var first_lines = Map<Minimum, Int>()
  for edit observation in observed {
    observation.repeat_of = first_lines.get(observation.minimum)
    if observation.repeat_of is none { first_lines[observation.minimum] = observation.line }
  }
}

// Returns the minima of the rows that aren't marked as repeats.
pub fn counted(observed: [Observation]) -> List<Minimum> {
  observed.filter_map(row => if row.repeat_of is none { row.minimum } else { none })
}
