// What a program does, in the form that proofs use. None of this is run: the machine is proved to
// follow it, and the check of a slice is proved against it. A result of none is a failed run.
import ./computation { Files, compute }
import ./panel { Panel }
import ./program { Statement }
import ./step { Work }
import ./variable { Value, Variable }

pub spec data Memory {
  dataset: SpecMap<Variable, Frozen<Value>>,
  results: SpecMap<Variable, Frozen<Value>>,
}

// A recursion needs a bound, and no machine could get to this one.
pub const max_passes: Int = Int.max_value()

pub spec fn empty_memory() -> Memory { Memory { dataset: SpecMap(), results: SpecMap() } }

pub spec fn lookup(memory: Memory, variable: Variable) -> Frozen<Value>? {
  if variable.is_in_dataset() { memory.dataset.get(variable) } else { memory.results.get(variable) }
}

pub spec fn stored(memory: Memory, variable: Variable, value: Frozen<Value>) -> Memory {
  if variable is :file {
    Memory { ..memory, dataset: SpecMap<Variable, Frozen<Value>>().with_entry(variable, value) }
  } else if variable.is_in_dataset() {
    Memory { ..memory, dataset: memory.dataset.with_entry(variable, value) }
  } else {
    Memory { ..memory, results: memory.results.with_entry(variable, value) }
  }
}

// The proofs assume nothing of `compute`, except that equal arguments end in the same way. A step
// that panics counts as one that fails, so a slice that's proved to succeed has no such step.
pub spec fn outcome(work: Work, values: [Frozen<Value>?], files: Files) -> Frozen<Value>? {
  if compute(work, values, files) returns value { return value }
  none
}

pub spec fn value_of(work: Work, memory: Memory, files: Files) -> Frozen<Value>? {
  outcome(work, work.reads.map(variable => lookup(memory, variable)), files)
}

pub spec fn after_block(block: [Statement], memory: Memory, files: Files) -> Memory? {
  if block.size == 0 { return memory }
  after_block(block[1..], try after_statement(block[0], memory, files), files)
}

pub spec fn after_statement(statement: Statement, memory: Memory, files: Files) -> Memory? {
  match statement.kind {
    :step(step) => stored(memory, step.target, try value_of(step.work, memory, files))
    :branch(test, yes, no) => if (try value_of(test, memory, files)) is :truth(true) {
      after_block(yes, memory, files)
    } else {
      after_block(no, memory, files)
    }
    :repeat(test, body) => after_loop(test, body, max_passes, memory, files)
    :preserve(body) => Memory { ..(try after_block(body, memory, files)), dataset: memory.dataset }
  }
}

pub spec fn after_loop(
  test: Work,
  body: [Statement],
  passes: Int,
  memory: Memory,
  files: Files,
) -> Memory? {
  if passes <= 0 { return none }
  if (try value_of(test, memory, files)) is not :truth(true) { return memory }
  after_loop(test, body, passes - 1, try after_block(body, memory, files), files)
}

// The table that a whole program ends with. It's none if the run fails or never adds to that table.
pub spec fn table_made(body: [Statement], files: Files, name: Str) -> List<Frozen<Panel>>? {
  end = try after_block(body, empty_memory(), files)
  if lookup(end, :output(name)) is some(:panels(stack)) { stack.panels() } else { none }
}
