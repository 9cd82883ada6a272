// Runs a program.
import ./computation { Files, compute }
import ./panel { Panel }
import ./problem { ScriptError }
import ./program { Program, Statement }
import ./variable { Value, Variable }

// A `load` starts `dataset` afresh, while scalars and tables last for the whole run.
pub type State {
  dataset: Map<Variable, Frozen<Value>> = Map(),
  results: Map<Variable, Frozen<Value>> = Map(),
}

pub fn run(script: Program, files: Files) -> State {
  var state = State {}
  for statement in script.body { state.run_statement(statement, files) }
  state
}

// Returns none if no statement that ran added to this table.
pub fn State.output(self, name: Str) -> List<Panel>? {
  if @get(:output(name)) is some(:panels(panels)) { panels } else { none }
}

fn State.get(self, variable: Variable) -> Frozen<Value>? {
  if variable.is_in_dataset() { @dataset.get(variable) } else { @results.get(variable) }
}

fn State.set(edit self, variable: Variable, take value: Frozen<Value>) {
  if variable is :file { @dataset = Map() }
  if variable.is_in_dataset() { @dataset[variable] = value } else { @results[variable] = value }
}

fn State.run_statement(edit self, statement: Statement, files: Files) {
  work = statement.step.work
  value = compute(work, work.reads.map(variable => @get(variable)), files) catch e {
    fail ScriptError { line: statement.line, message: e.message }
  }

  @set(statement.step.target, value)
}
