// The variables that the rest of a slice may still read. They're indexed by dataset, so that a step
// of the check costs no more when thousands of other datasets are waiting to be read.
import ./variable { Place, Variable }

pub type Live {
  pub readonly all: Set<Variable> = Set(),
  by_place: Map<Place, Set<Variable>> = Map(),
}
  claim every variable in @all {
    if variable.place() is some(place) { @by_place.has(place) and @by_place[place].has(variable) }
  }
  claim every place, parts in @by_place {
    every variable in parts { variable.place() == place }
  }

pub fn Live.new() -> Live { Live {} }

pub fn Live.add(edit self, variable: Variable) {
  claim every other: Variable {
    @all.has(other) == ((old @all).has(other) or other == variable)
  }

  if @all.add(variable) and variable.place() is some(place) {
    @by_place.get_or_insert(place, Set()).add(variable)
  }
}

pub fn Live.extend(edit self, variables: [Variable]) {
  claim every other: Variable {
    @all.has(other) == ((old @all).has(other) or variables.has(other))
  }

  for variable in variables { @add(variable) }
}

// Returns whether it was live.
pub fn Live.remove(edit self, variable: Variable) -> ignorable Bool {
  claim result == (old @all).has(variable)
  claim every other: Variable {
    @all.has(other) == ((old @all).has(other) and other != variable)
  }

  if not @all.swap_remove(variable) { return false }
  if variable.place() is some(place) { @by_place[place].swap_remove(variable) }
  true
}

pub fn Live.has_part_of(self, place: Place) -> Bool {
  claim result or every variable in @all { variable.place() != place }

  @by_place.get(place) is some(parts) and not parts.is_empty()
}

// Removes the live parts of a dataset, and returns them.
pub fn Live.remove_parts_of(edit self, place: Place) -> List<Variable> {
  claim every variable in old @all {
    if variable.place() == place { result.has(variable) } else { @all.has(variable) }
  }

  parts = (@by_place.swap_remove(place) else return []).into_list()
  for variable in parts { @all.swap_remove(variable) }
  parts
}
