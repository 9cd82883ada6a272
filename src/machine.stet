// Runs a program.
import ./appending { Half, stack_part }
import ./computation { Files, compute }
import ./meaning {
  Memory, Save, after_block, after_loop, after_statement, empty_memory, lookup, max_passes, stored,
  value_of,
}
import ./panel { Panel }
import ./program { Program, Statement }
import ./step { Action, Step, Work }
import ./variable { Part, Place, Value, Variable }

type Parts = Map<Part, Frozen<Value>>

// A `load` starts `dataset` afresh, while saved data, scalars and tables last for the whole run.
pub type State {
  dataset: Parts = Map(),
  saved: Map<Text, Parts> = Map(),
  results: Map<Variable, Frozen<Value>> = Map(),
  saves: ProofOnly<[Save]> = proof_only([]),
}

data Stopped { site: Size, message: Text }

pub spec fn memory_of(state: State) -> Memory {
  Memory {
    dataset: SpecMap.of(state.dataset),
    saves: state.saves,
    results: SpecMap.of(state.results),
  }
}

// Whether a run that failed, or else ended in `state`, did what its meaning says.
pub spec fn follows(expected: Memory?, has_failed: Bool, state: State) -> Bool {
  if expected is some(memory) {
    not has_failed and identical(memory, memory_of(state))
  } else {
    has_failed
  }
}

pub fn run(script: Program, files: Files) -> State {
  spec expected = after_block(script.body, empty_memory(), files)
  claim fails == (expected is none)
  claim if succeeds { follows(expected, false, result) }

  var state = State {}
  state.run_block(script.body, files) catch e {
    fail script.error_at(script.sites[e.site], e.message)
  }

  state
}

// Returns none if no statement that ran added to this table.
pub fn State.output(self, name: Str) -> List<Frozen<Panel>>? {
  if @get(:output(name)) is some(:panels(stack)) { stack.panels() } else { none }
}

fn State.get(self, variable: Variable) -> Frozen<Value>? {
  claim identical(result, lookup(memory_of(self), variable))

  match variable.location() {
    none => @results.get(variable)
    some((:current, part)) => @dataset.get(part)
    some((:saved(name), part)) => (try @saved.get(name)).get(part)
  }
}

fn State.set(edit self, step: Step, take value: Frozen<Value>) {
  claim identical(memory_of(self), stored(memory_of(old self), step, old value))

  match step.target.location() {
    none => @results[step.target] = value
    some((:current, part)) => {
      if part is :file { @dataset = @carry(step.work.action) }
      @dataset[part] = value
    }
    some((:saved(name), part)) => {
      var parts = if part is :file { @carry(step.work.action) } else { @parts_at(:saved(name)) }
      parts[part] = value
      @saves = proof_only(@saves + [Save { name, dataset: SpecMap.of(parts) }])
      @saved[name] = parts
    }
  }
}

fn State.carry(self, action: Action) -> Parts {
  match action {
    :copy_of(place) => @parts_at(place)
    :append(name) => stack_parts(@dataset, @parts_at(:saved(name)))
    else => Map()
  }
}

fn stack_parts(top: Parts, bottom: Parts) -> Parts {
  var stacked = Parts()
  for part in top.keys() + bottom.keys().filter(part => not top.has(part)) {
    if stack_part(part, half_of(top, part), half_of(bottom, part)) is some(value) {
      stacked[part] = value
    }
  }

  stacked
}

fn half_of(parts: Parts, part: Part) -> Half {
  Half { file: parts.get(:file), rows: parts.get(:rows), own: parts.get(part) }
}

// The values are shared, so this copies no data.
fn State.parts_at(self, place: Place) -> Parts {
  match place {
    :current => @dataset
    :saved(name) => @saved.get(name) else Map()
  }
}

fn State.evaluate(self, work: Work, site: Size, files: Files) -> Frozen<Value> {
  spec expected = value_of(work, memory_of(self), files)
  claim fails == (expected is none)
  claim if succeeds { expected is some(value) and identical(value, result) }

  values = work.reads.map(variable => @get(variable))
  compute(work, values, files) catch e { fail Stopped { site, message: e.message } }
}

fn State.run_block(edit self, block: [Statement], files: Files) {
  claim follows(after_block(block, memory_of(old self), files), fails, self)

  for at, statement in block {
    invariant identical(
      after_block(block[at..], memory_of(self), files),
      after_block(block, memory_of(old self), files),
    )

    @run_statement(statement, files)
  }
}

fn State.run_statement(edit self, statement: Statement, files: Files) {
  claim follows(after_statement(statement, memory_of(old self), files), fails, self)

  site = statement.site
  match statement.kind {
    :step(step) => @set(step, @evaluate(step.work, site, files))
    :branch(test, yes, no) => if @evaluate(test, site, files) is :truth(true) {
      @run_block(yes, files)
    } else {
      @run_block(no, files)
    }
    :repeat(test, body) => @run_loop(test, body, site, files)
    :preserve(body) => {
      before = copy @dataset
      @run_block(body, files)
      @dataset = before
    }
  }
}

fn State.run_loop(edit self, test: Work, body: [Statement], site: Size, files: Files) {
  claim follows(after_loop(test, body, max_passes, memory_of(old self), files), fails, self)

  for pass in 0..max_passes {
    invariant identical(
      after_loop(test, body, max_passes - pass, memory_of(self), files),
      after_loop(test, body, max_passes, memory_of(old self), files),
    )

    if @evaluate(test, site, files) is not :truth(true) { return }
    @run_block(body, files)
  }

  panic("no machine lasts for this many passes")
}
