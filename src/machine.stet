// Runs a program.
import ./appending { SidePart, stack_part }
import ./computation { Files, compute }
import ./meaning {
  Memory, Save, after_block, after_loop, after_statement, appended, appended_part, appended_parts,
  carried, dataset_at, empty_memory, latest_save, lookup, max_passes, parts_of_either, stored,
  value_of,
}
import ./panel { Panel }
import ./program { Program, Statement }
import ./step { Action, Step, Work }
import ./variable { Part, Place, Value, Variable }

type Parts = Map<Part, Frozen<Value>>

// A `load` starts `dataset` afresh, while everything else lasts for the whole run.
pub type State {
  dataset: Parts = Map(),
  saved: Map<Text, Parts> = Map(),
  results: Map<Variable, Frozen<Value>> = Map(),
  saves: ProofOnly<[Save]> = proof_only([]),
}
  claim every name: Text {
    identical(
      latest_save(@saves, name),
      if @saved.get(name) is some(parts) { SpecMap.of(parts) } else { SpecMap() },
    )
  }

data Stopped { site: Size, message: Text }

pub spec fn memory_of(state: State) -> Memory {
  Memory {
    dataset: SpecMap.of(state.dataset),
    saves: state.saves,
    results: SpecMap.of(state.results),
  }
}

// Whether a run that failed, or else ended in `state`, did what its meaning says.
pub spec fn follows(expected: Memory?, has_failed: Bool, state: State) -> Bool {
  if expected is some(memory) {
    not has_failed and identical(memory, memory_of(state))
  } else {
    has_failed
  }
}

pub fn run(script: Program, files: Files) -> State {
  spec expected = after_block(script.body, empty_memory(), files)
  claim fails == (expected is none)
  claim if succeeds { follows(expected, false, result) }

  var state = State {}
  state.run_block(script.body, files) catch e {
    fail script.error_at(script.sites[e.site], e.message)
  }

  state
}

// Returns none if no statement that ran added to this table.
pub fn State.output(self, name: Str) -> List<Frozen<Panel>>? {
  if @get(:output(name)) is some(:panels(table)) { table.panels() } else { none }
}

fn State.get(self, variable: Variable) -> Frozen<Value>? {
  claim identical(result, lookup(memory_of(self), variable))

  match variable.location() {
    none => @results.get(variable)
    some((:current, part)) => @dataset.get(part)
    some((:saved(name), part)) => (try @saved.get(name)).get(part)
  }
}

fn State.set(edit self, step: Step, take value: Frozen<Value>) {
  claim identical(memory_of(self), stored(memory_of(old self), step, old value))

  match step.target.location() {
    none => @results[step.target] = value
    some((:current, part)) => {
      if part is :file { @dataset = @carry(step.work.action) }
      @dataset[part] = value
    }
    some((:saved(name), part)) => {
      var parts = if part is :file { @carry(step.work.action) } else { @parts_at(:saved(name)) }
      @saves = proof_only(stored(memory_of(self), step, value).saves)
      parts[part] = value
      @saved[name] = parts
    }
  }
}

fn State.carry(self, action: Action) -> Parts {
  claim identical(SpecMap.of(result), carried(memory_of(self), action))

  match action {
    :copy_of(place) => @parts_at(place)
    :append(name) => carry_through_append(@dataset, @parts_at(:saved(name)))
    else => Map()
  }
}

// Stacks each part that either side has set.
fn carry_through_append(upper: Parts, lower: Parts) -> Parts {
  claim identical(SpecMap.of(result), appended(SpecMap.of(upper), SpecMap.of(lower)))

  parts = upper.keys() + lower.keys().filter(part => not upper.has(part))
  prove upper.keys() == SpecMap.of(upper).keys() and lower.keys() == SpecMap.of(lower).keys()
  prove lower.keys().filter(part => not upper.has(part))
    == SpecMap.of(lower).keys().filter(part => not SpecMap.of(upper).has(part))
  var stacked = Parts()
  for at, part in parts {
    invariant identical(
      SpecMap.of(stacked),
      appended_parts(SpecMap.of(upper), SpecMap.of(lower), parts[..at]),
    )

    prove parts[..at + 1][..at] == parts[..at]
    value = carry_part(upper, lower, part) else continue
    spec next = SpecMap.of(stacked).with_entry(part, value)
    prove identical(next, appended_parts(SpecMap.of(upper), SpecMap.of(lower), parts[..at + 1]))
    set_part(edit stacked, part, value)
    prove identical(SpecMap.of(stacked), next)
  }

  prove parts == parts_of_either(SpecMap.of(upper), SpecMap.of(lower))
  prove parts[..parts.size] == parts
  prove identical(SpecMap.of(stacked), appended_parts(SpecMap.of(upper), SpecMap.of(lower), parts))
  stacked
}

fn set_part(edit parts: Parts, part: Part, take value: Frozen<Value>) {
  claim identical(SpecMap.of(parts), SpecMap.of(old parts).with_entry(part, old value))

  parts[part] = value
}

fn carry_part(upper: Parts, lower: Parts, part: Part) -> Frozen<Value>? {
  proved require upper.has(part) or lower.has(part)
  claim identical(result, appended_part(SpecMap.of(upper), SpecMap.of(lower), part))

  upper_side = SidePart { file: upper.get(:file), rows: upper.get(:rows), own: upper.get(part) }
  lower_side = SidePart { file: lower.get(:file), rows: lower.get(:rows), own: lower.get(part) }
  stack_part(part, upper_side, lower_side)
}

// The values are shared, so this copies no data.
fn State.parts_at(self, place: Place) -> Parts {
  claim identical(SpecMap.of(result), dataset_at(memory_of(self), place))

  match place {
    :current => @dataset
    :saved(name) => @saved.get(name) else Map()
  }
}

fn State.evaluate(self, work: Work, site: Size, files: Files) -> Frozen<Value> {
  spec expected = value_of(work, memory_of(self), files)
  claim fails == (expected is none)
  claim if succeeds { expected is some(value) and identical(value, result) }

  values = work.reads.map(variable => @get(variable))
  compute(work, values, files) catch e { fail Stopped { site, message: e.message } }
}

fn State.run_block(edit self, block: [Statement], files: Files) {
  claim follows(after_block(block, memory_of(old self), files), fails, self)

  for at, statement in block {
    invariant identical(
      after_block(block[at..], memory_of(self), files),
      after_block(block, memory_of(old self), files),
    )

    @run_statement(statement, files)
  }
}

fn State.run_statement(edit self, statement: Statement, files: Files) {
  claim follows(after_statement(statement, memory_of(old self), files), fails, self)

  site = statement.site
  match statement.kind {
    :step(step) => @set(step, @evaluate(step.work, site, files))
    :branch(test, yes, no) => if @evaluate(test, site, files) is :truth(true) {
      @run_block(yes, files)
    } else {
      @run_block(no, files)
    }
    :repeat(test, body) => @run_loop(test, body, site, files)
    :preserve(body) => {
      before = copy @dataset
      @run_block(body, files)
      @dataset = before
    }
  }
}

fn State.run_loop(edit self, test: Work, body: [Statement], site: Size, files: Files) {
  claim follows(after_loop(test, body, max_passes, memory_of(old self), files), fails, self)

  for pass in 0..max_passes {
    invariant identical(
      after_loop(test, body, max_passes - pass, memory_of(self), files),
      after_loop(test, body, max_passes, memory_of(old self), files),
    )

    if @evaluate(test, site, files) is not :truth(true) { return }
    @run_block(body, files)
  }

  panic("no machine lasts for this many passes")
}
