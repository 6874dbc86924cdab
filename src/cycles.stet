// Sets of cycle numbers. A poor ephemeris lets millions of cycles fit, or endlessly many, so a set
// is kept as its ends and not as a list.
import big { Integer }

// The ends that a case names are in the set.
pub type Cycles =
  | empty
  | between(first: Integer, last: Integer)
  | up_to(last: Integer)
  | onward(first: Integer)
  | outside(last: Integer, first: Integer)  // up to `last`, and from `first` onward
  | all

pub spec fn Cycles.has(self, cycle: Int) -> Bool {
  match self {
    :empty => false
    :between(first, last) => first.value() <= cycle <= last.value()
    :up_to(last) => cycle <= last.value()
    :onward(first) => first.value() <= cycle
    :outside(last, first) => cycle <= last.value() or first.value() <= cycle
    :all => true
  }
}

// How many cycles are in the set, or none if there's no end to them.
pub spec fn Cycles.count(self) -> Int? {
  match self {
    :empty => 0
    :between(first, last) => max(last.value() - first.value() + 1, 0)
    :up_to(_) | :onward(_) | :outside(_, _) | :all => none
  }
}

pub fn Cycles.complement(self) -> Cycles {
  claim every cycle: Integer { result.has(cycle.value()) != @has(cycle.value()) }

  match self {
    :empty => :all
    :between(first, last) => :outside(first.sub_int(1), last.add_int(1))
    :up_to(last) => :onward(last.add_int(1))
    :onward(first) => :up_to(first.sub_int(1))
    :outside(last, first) => :between(last.add_int(1), first.sub_int(1))
    :all => :empty
  }
}

// Enough of a set's members to tell whether it has none, one or more.
pub type Sample<T> = nothing | only(T) | several(T, T)

pub fn Cycles.sample(self) -> Sample<Integer> {
  claim if @count() is none { result is :several(_, _) }
  claim match result {
    :nothing => every cycle: Integer { not @has(cycle.value()) }
    :only(member) => @has(member.value()) and every cycle: Integer {
      if @has(cycle.value()) { cycle == member }
    }
    :several(a, b) => a.value() != b.value() and @has(a.value()) and @has(b.value())
  }

  match self {
    :empty => :nothing
    :between(first, last) => match first.compare(last) {
      -1 => :several(first, last)
      0 => {
        prove every cycle: Integer {
          if cycle.value() == first.value() { cycle == first }
        } by {
          cycle.equals_by_value(first)
        }

        :only(first)
      }
      else => :nothing
    }
    :up_to(last) | :outside(last, _) => :several(last.sub_int(1), last)
    :onward(first) => :several(first, first.add_int(1))
    :all => :several(Integer.from_int(0), Integer.from_int(1))
  }
}

pub spec fn is_rising(cycles: [Integer]) -> Bool {
  every j in 0..cycles.size {
    every i in 0..j { cycles[i].value() < cycles[j].value() }
  }
}

// Returns how many cycles are in the set, or none if there's no end to them.
pub fn Cycles.size(self) -> Integer? {
  claim result?.value() == @count()

  if self is :empty { return Integer.from_int(0) }
  :between(first, last) = self else return none
  if first.compare(last) > 0 { Integer.from_int(0) } else { last.sub(first).add_int(1) }
}

// Returns the members in rising order, or none if there are more than `limit`.
pub fn Cycles.list(self, limit: Size) -> List<Integer>? {
  claim (result is not none) == (@count() is some(count) and count <= limit)
  claim if result is some(members) { @count() == members.size and is_rising(members) }
  claim if result is some(members) {
    every cycle: Integer { members.has(cycle) == @has(cycle.value()) }
  }

  if (try @size()).compare(Integer.from_int(limit)) > 0 { return none }
  :between(first, last) = self else return []
  var members = List<Integer>(), next = first
  while next.compare(last) <= 0 {
    decreases limit - members.size
    invariant members.size == next.value() - first.value(), members.size <= limit
    invariant every cycle: Integer {
      members.has(cycle) == (first.value() <= cycle.value() < next.value())
    }

    prove every cycle: Integer { (cycle == next) == (cycle.value() == next.value()) } by {
      cycle.equals_by_value(next)
    }

    members.push(next)
    next = next.add_int(1)
  }

  members
}

pub Cycles is Shown {
  fn text(self) -> Text {
    match self {
      :empty => "no cycles"
      :between(first, last) if first == last => "cycle {first}"
      :between(first, last) => "cycles {first} to {last}"
      :up_to(last) => "cycles up to {last}"
      :onward(first) => "cycles from {first} on"
      :outside(last, first) => "cycles up to {last} and from {first} on"
      :all => "all cycles"
    }
  }
}
