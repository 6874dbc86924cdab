// The library's entry point, which gives each observed minimum a verdict, and refines an ephemeris
// from those verdicts.
pub module

import big { Integer }
import ./src/candidates { fits, loses_count }
import ./src/cycles
import ./src/ephemeris
import ./src/fit_theory { steers }
import ./src/floors
import ./src/number
import ./src/refinement { Numbered, check_weighable, fit, is_quotable, is_weighable, max_fits }

// The types that callers use. Each is described where it's defined.
pub type Number = number.Number
pub type Places = number.Places
pub type Uncertainty = ephemeris.Uncertainty
pub type Positive = ephemeris.Positive
pub type Phase = ephemeris.Phase

pub type Ephemeris = ephemeris.Ephemeris
pub type Minimum = ephemeris.Minimum
pub type Kind = ephemeris.Kind
pub type Eclipse = ephemeris.Eclipse
pub type Timing = ephemeris.Timing
pub type Candidates = candidates.Candidates
pub type Cycles = cycles.Cycles
pub type Sample<T> = cycles.Sample<T>

pub type Refinement = refinement.Refinement
pub type RefineError = refinement.RefineError
pub type Parameter = refinement.Parameter

pub type Verdict =
  | numbered(Timing)         // Exactly one eclipse fits.
  | ambiguous(Candidates)    // More than one does.
  | no_fit(nearest: Timing)  // None does, not even this one, which is the closest in time.

// An eclipse fits if its residual is at most `multiple` times the combined uncertainty. Every
// minimum gets a verdict, which depends on no other minimum.
pub fn classify(ephemeris: Ephemeris, minimum: Minimum, multiple: Positive) -> Verdict {
  // It returns, for numbers of any size. `floor_sqrt` panics if big's square root is wrong, and the
  // only recursion is in big's arithmetic.
  claim terminates
  claim never panics except [floors.floor_sqrt, "deep recursion"]

  claim if result is :numbered(timing) {
    ephemeris.is_timing(minimum, timing)
      and fits(ephemeris, minimum, multiple, timing.eclipse)
      and every other: Eclipse {
        if fits(ephemeris, minimum, multiple, other) { other == timing.eclipse }
      }
  }

  claim if result is :ambiguous(found) {
    every eclipse: Eclipse {
      found.has(eclipse) == fits(ephemeris, minimum, multiple, eclipse)
    }
  }

  claim if result is :ambiguous(found) {
    any a: Eclipse {
      any b: Eclipse { a != b and found.has(a) and found.has(b) }
    }
  }

  claim if result is :no_fit(nearest) {
    ephemeris.is_timing(minimum, nearest)
      and ephemeris.is_nearest(minimum, nearest.eclipse)
      and every eclipse: Eclipse { not fits(ephemeris, minimum, multiple, eclipse) }
  }

  // A tie for the nearest goes to the primary.
  claim if result is :no_fit(nearest) and nearest.eclipse.kind is :secondary {
    every n: Integer {
      ephemeris.residual(minimum, nearest.eclipse.cycle.value(), :secondary).abs()
        < ephemeris.residual(minimum, n.value(), :primary).abs()
    }
  }

  // A period this uncertain never numbers a minimum, and nothing else makes the candidates endless.
  claim loses_count(ephemeris, multiple) == (result is :ambiguous(found) and found.count() is none)
  claim if loses_count(ephemeris, multiple) and result is :ambiguous(found) {
    found.primary.count() is none and found.secondary.count() is none
  }

  found = Candidates.find(ephemeris, minimum, multiple)
  match found.sample() {
    :nothing => :no_fit(ephemeris.timing(minimum, ephemeris.nearest(minimum)))
    :only(eclipse) => :numbered(ephemeris.timing(minimum, eclipse))
    :several(_, _) => :ambiguous(found)
  }
}

// Fits a new ephemeris to the minima that are numbered, and judges them all afresh by that, until a
// fit numbers just the minima that it was made from. `classify` gives the verdicts by the result.
pub fn refine(given: Ephemeris, minima: [Minimum], multiple: Positive) -> Refinement
    fails refinement.RefineError {
  claim terminates
  claim never panics except [floors.floor_sqrt, "deep recursion"]

  // It's the fit of the given ephemeris and just the minima that the result itself numbers.
  claim if succeeds {
    used = numbered(result.ephemeris, minima, multiple)
    last = fit(given, used)
    result.ephemeris == last.ephemeris
      and result.scatter == last.scatter
      and result.numbered_count == used.size
  }

  // It names just the numbered minima that steer that fit, once each and in order.
  claim if succeeds {
    used = numbered(result.ephemeris, minima, multiple)
    measured = refinement.measurements(given, used)
    weight_scale = fit(given, used).line.weight_scale.value()
    every index: Size {
      result.steering.has(index)
        == any at, row in used { row.index == index and steers(measured, weight_scale, at) }
    }
  }

  claim if succeeds {
    every at in 1..result.steering.size { result.steering[at - 1] < result.steering[at] }
  }

  claim if succeeds {
    is_quotable(result.ephemeris) and result.ephemeris.secondary_phase == given.secondary_phase
  }

  claim (fails :zero_uncertainty(_) or fails :exact_minimum(_))
    == (not is_weighable(given) or any minimum in minima { minimum.uncertainty.units.value() == 0 })

  check_weighable(given, minima)
  var rows = numbered(given, minima, multiple)
  if rows.is_empty() { fail RefineError.nothing_numbered(0) }
  for earlier_fits in 0..max_fits {
    // An earlier fit is no measurement, so each one starts from the given ephemeris.
    fitted = fit(given, rows)
    renumbered = numbered(fitted.ephemeris, minima, multiple)
    is_settled = renumbered == rows
    rows = renumbered  // This frees the old list before `steering` needs the room.
    if is_settled {
      return Refinement {
        ephemeris: fitted.ephemeris,
        numbered_count: rows.size,
        scatter: fitted.scatter,
        steering: refinement.steering(given, rows, fitted.line),
      }
    }

    if rows.is_empty() { fail RefineError.nothing_numbered(earlier_fits + 1) }
  }

  fail RefineError.unsettled
}

fn numbered(ephemeris: Ephemeris, minima: [Minimum], multiple: Positive) -> List<Numbered> {
  claim result.size
    == minima.count(minimum => classify(ephemeris, minimum, multiple) is :numbered(_))
  claim refinement.has_rising_indices(result)
  claim every row in result {
    minima.get(row.index) == row.minimum
      and classify(ephemeris, row.minimum, multiple) is :numbered(timing)
      and timing.eclipse == row.eclipse
  }

  claim every index, minimum in minima {
    if classify(ephemeris, minimum, multiple) is :numbered(timing) {
      result.has(Numbered { index, minimum, eclipse: timing.eclipse })
    }
  }

  var rows = List<Numbered>()
  for index, minimum in minima {
    if classify(ephemeris, minimum, multiple) is :numbered(timing) {
      rows.push(Numbered { index, minimum, eclipse: timing.eclipse })
    }
  }

  rows
}
