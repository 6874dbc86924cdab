// Sets of cycle numbers. A poor ephemeris lets millions of cycles fit, or endlessly many, so a set
// is kept as its ends and not as a list.
import big { Integer }

// The ends that a case names are in the set.
pub type Cycles =
  | empty
  | between(first: Integer, last: Integer)
  | up_to(last: Integer)
  | onward(first: Integer)
  | outside(last: Integer, first: Integer)  // up to `last`, and from `first` onward
  | all

pub spec fn Cycles.has(self, cycle: Int) -> Bool {
  match self {
    :empty => false
    :between(first, last) => first.value() <= cycle <= last.value()
    :up_to(last) => cycle <= last.value()
    :onward(first) => first.value() <= cycle
    :outside(last, first) => cycle <= last.value() or first.value() <= cycle
    :all => true
  }
}

pub fn Cycles.complement(self) -> Cycles {
  claim every cycle: Integer { result.has(cycle.value()) != @has(cycle.value()) }

  match self {
    :empty => :all
    :between(first, last) => :outside(first.sub_int(1), last.add_int(1))
    :up_to(last) => :onward(last.add_int(1))
    :onward(first) => :up_to(first.sub_int(1))
    :outside(last, first) => :between(last.add_int(1), first.sub_int(1))
    :all => :empty
  }
}
