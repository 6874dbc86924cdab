// Finds the rows that repeat an earlier one, so that each timing counts once.
import eclipses { Minimum }
import ./observations { Observation }

// The line of the first row that has this minimum, of those before `end`.
spec fn first_line(observed: [Observation], end: Int, minimum: Minimum) -> Int? {
  first = try observed.find_where(row => row.minimum == minimum)
  if first < end { observed[first].line } else { none }
}

spec fn times_counted(observed: [Observation], minimum: Minimum) -> Int {
  observed.count(row => row.repeat_of is none and row.minimum == minimum)
}

// Gives each row that repeats a minimum the line that has it first. The uncertainty has to match as
// well as the time, or else the order of the rows would choose which one is judged and weighed.
pub fn mark(edit observed: [Observation]) {
  claim observed.size == (old observed).size
  claim every at, row in observed {
    row.line == (old observed)[at].line and row.minimum == (old observed)[at].minimum
  }

  claim every at, row in observed { row.repeat_of == first_line(old observed, at, row.minimum) }

  // No timing is lost or counted twice, whatever the order of the rows.
  claim every minimum: Minimum {
    times_counted(observed, minimum)
      == if observed.any(row => row.minimum == minimum) { 1 } else { 0 }
  }

  var first_lines = Map<Minimum, Int>()
  for at, edit observation in observed {
    invariant every minimum: Minimum {
      first_lines.get(minimum) == first_line(old observed, at, minimum)
    }

    observation.repeat_of = first_lines.get(observation.minimum)
    if observation.repeat_of is none { first_lines[observation.minimum] = observation.line }
  }
}

// The minima of the rows that aren't marked as repeats, and the line of each.
pub type Counted { pub readonly minima: List<Minimum>, pub readonly lines: List<Int> }
  claim @lines.size == @minima.size

fn Counted.add(edit self, row: Observation) {
  @minima.push(row.minimum)
  @lines.push(row.line)
}

pub fn counted(observed: [Observation]) -> Counted {
  claim result.minima == observed.filter(row => row.repeat_of is none).map(row => row.minimum)
  claim result.minima.size == observed.count(row => row.repeat_of is none)
  claim every minimum: Minimum {
    result.minima.count(other => other == minimum) == times_counted(observed, minimum)
  }

  claim every at, minimum in result.minima {
    observed.has(Observation { line: result.lines[at], minimum })
  }

  var kept = Counted { minima: [], lines: [] }
  for row in observed {
    if row.repeat_of is none { kept.add(row) }
  }

  kept
}

// A copy of a row at the end is a repeat, and changes neither the other marks nor what's refined.
// Nothing calls this, as it's only here for its claim. It can't be a proof function, since `mark`
// edits its argument, and a claim can't make such a call.
pub fn copy_changes_nothing(take observed: List<Observation>, added: Observation) -> Bool {
  require observed.any(row => row.minimum == added.minimum)
  claim result

  var longer = observed + [added]
  mark(edit observed)
  mark(edit longer)
  longer[..observed.size] == observed
    and longer[observed.size].repeat_of is not none
    and counted(longer).minima == counted(observed).minima
}
