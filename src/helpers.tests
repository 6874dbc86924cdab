import big { Integer }
import ./cycles { Cycles }
import ./ephemeris { Eclipse, Ephemeris, Minimum }
import ./number { Number }

pub fn exact(text: Str) -> Number { Number.read(text) else panic("the test wrote a number") }

// Primary eclipses fall at 2450000 + 2n.
pub fn star(
  reference_uncertainty: Str = "0",
  period_uncertainty: Str = "0",
  phase: Str = "0.5",
) -> Ephemeris {
  Ephemeris {
    reference: exact("2450000"),
    reference_uncertainty: exact(reference_uncertainty),
    period: exact("2"),
    period_uncertainty: exact(period_uncertainty),
    secondary_phase: exact(phase),
  }
}

pub fn seen(time: Str, uncertainty: Str = "0") -> Minimum {
  Minimum { time: exact(time), uncertainty: exact(uncertainty) }
}

pub fn primary(cycle: Int) -> Eclipse { Eclipse.primary(Integer.from_int(cycle)) }

pub fn secondary(cycle: Int) -> Eclipse { Eclipse.secondary(Integer.from_int(cycle)) }

pub fn contains(set: Cycles, cycle: Int) -> Bool { contains_big(set, Integer.from_int(cycle)) }

pub fn contains_big(set: Cycles, n: Integer) -> Bool {
  match set {
    :empty => false
    :between(first, last) => first.compare(n) <= 0 and n.compare(last) <= 0
    :up_to(last) => n.compare(last) <= 0
    :onward(first) => first.compare(n) <= 0
    :outside(last, first) => n.compare(last) <= 0 or first.compare(n) <= 0
    :all => true
  }
}

pub fn has_open_end(set: Cycles) -> Bool { set is :up_to(_) | :onward(_) | :outside(_, _) | :all }
