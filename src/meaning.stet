// What a program does, in the form that proofs use. None of this is run: the machine is proved to
// follow it, and the check of a slice is proved against it. A result of none is a failed run.
part proofs/meaning, proofs/drawing

import ./appending { SidePart, stack_part }
import ./computation { Files, compute }
import ./panel { Panel }
import ./program { Statement }
import ./step { Action, Step, Work }
import ./variable { Part, Place, Value, Variable }

pub type Values = SpecMap<Part, Frozen<Value>>

// `saves` has each dataset that's been saved, with the latest last.
pub spec data Memory { dataset: Values, saves: [Save], results: SpecMap<Variable, Frozen<Value>> }
pub spec data Save { name: Text, dataset: Values }

// A recursion needs a bound, and no machine could get to this one.
pub const max_passes: Int = Int.max_value()

pub spec fn empty_memory() -> Memory {
  Memory { dataset: SpecMap(), saves: [], results: SpecMap() }
}

pub spec fn latest_save(saves: [Save], name: Text) -> Values {
  last = saves.last() else return SpecMap()
  if last.name == name { last.dataset } else { latest_save(saves[..saves.size - 1], name) }
}

pub spec fn dataset_at(memory: Memory, place: Place) -> Values {
  match place {
    :current => memory.dataset
    :saved(name) => latest_save(memory.saves, name)
  }
}

pub spec fn lookup(memory: Memory, variable: Variable) -> Frozen<Value>? {
  (place, part) = variable.location() else return memory.results.get(variable)
  dataset_at(memory, place).get(part)
}

// The memory once a step has set its target to this value.
pub spec fn stored(memory: Memory, step: Step, value: Frozen<Value>) -> Memory {
  (place, part) = step.target.location()
    else return Memory { ..memory, results: memory.results.with_entry(step.target, value) }
  others = if part is :file { carried(memory, step.work.action) } else { dataset_at(memory, place) }
  dataset = others.with_entry(part, value)
  match place {
    :current => Memory { ..memory, dataset }
    :saved(name) => Memory { ..memory, saves: memory.saves + [Save { name, dataset }] }
  }
}

// What a dataset starts with, when this action replaces it.
pub spec fn carried(memory: Memory, action: Action) -> Values {
  match action {
    :copy_of(place) => dataset_at(memory, place)
    :append(name) => appended(memory.dataset, latest_save(memory.saves, name))
    else => SpecMap()
  }
}

pub spec fn appended(upper: Values, lower: Values) -> Values {
  claim every part: Part {
    identical(result.get(part), appended_part(upper, lower, part))
  }

  appended_parts(upper, lower, parts_of_either(upper, lower))
}

pub spec fn parts_of_either(upper: Values, lower: Values) -> [Part] {
  upper.keys() + lower.keys().filter(part => not upper.has(part))
}

pub spec fn appended_parts(upper: Values, lower: Values, parts: [Part]) -> Values {
  claim every part: Part {
    identical(
      result.get(part),
      if parts.has(part) { appended_part(upper, lower, part) } else { none },
    )
  }

  last = parts.last() else return SpecMap()
  earlier = appended_parts(upper, lower, parts[..parts.size - 1])
  value = appended_part(upper, lower, last) else return earlier
  earlier.with_entry(last, value)
}

// Unlike `compute`, this is also called on values that differ between a script and its slice. That
// it then doesn't panic is only tested.
pub spec fn appended_part(upper: Values, lower: Values, part: Part) -> Frozen<Value>? {
  if not upper.has(part) and not lower.has(part) { return none }
  upper_side = SidePart { file: upper.get(:file), rows: upper.get(:rows), own: upper.get(part) }
  lower_side = SidePart { file: lower.get(:file), rows: lower.get(:rows), own: lower.get(part) }
  if stack_part(part, upper_side, lower_side) returns value { return value }
  none
}

// The proofs assume nothing of `compute`, except that equal arguments end in the same way. A step
// that panics counts as one that fails, so a slice that's proved to succeed has no such step.
pub spec fn outcome(work: Work, values: [Frozen<Value>?], files: Files) -> Frozen<Value>? {
  if compute(work, values, files) returns value { return value }
  none
}

pub spec fn value_of(work: Work, memory: Memory, files: Files) -> Frozen<Value>? {
  outcome(work, work.reads.map(variable => lookup(memory, variable)), files)
}

pub spec fn after_block(block: [Statement], memory: Memory, files: Files) -> Memory? {
  if block.size == 0 { return memory }
  after_block(block[1..], try after_statement(block[0], memory, files), files)
}

pub spec fn after_statement(statement: Statement, memory: Memory, files: Files) -> Memory? {
  match statement.kind {
    :step(step) => stored(memory, step, try value_of(step.work, memory, files))
    :branch(test, yes, no) => if (try value_of(test, memory, files)) is :truth(true) {
      after_block(yes, memory, files)
    } else {
      after_block(no, memory, files)
    }
    :repeat(test, body) => after_loop(test, body, max_passes, memory, files)
    :preserve(body) => Memory { ..(try after_block(body, memory, files)), dataset: memory.dataset }
  }
}

pub spec fn after_loop(
  test: Work,
  body: [Statement],
  passes: Int,
  memory: Memory,
  files: Files,
) -> Memory? {
  if passes <= 0 { return none }
  if (try value_of(test, memory, files)) is not :truth(true) { return memory }
  after_loop(test, body, passes - 1, try after_block(body, memory, files), files)
}

// The table that a whole program ends with. It's none if the run fails or never adds to that table.
pub spec fn table_made(body: [Statement], files: Files, name: Str) -> List<Frozen<Panel>>? {
  end = try after_block(body, empty_memory(), files)
  if lookup(end, :output(name)) is some(:panels(table)) { table.panels() } else { none }
}
