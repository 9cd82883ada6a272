// Runs a program.
import ./computation { Files, compute }
import ./panel { Panel }
import ./program { Program, Statement }
import ./step { Work }
import ./variable { Value, Variable }

// A `load` starts `dataset` afresh, while scalars and tables last for the whole run.
pub type State {
  dataset: Map<Variable, Frozen<Value>> = Map(),
  results: Map<Variable, Frozen<Value>> = Map(),
}

data Stopped { site: Size, message: Text }

pub fn run(script: Program, files: Files) -> State {
  var state = State {}
  state.run_block(script.body, files) catch e {
    fail script.error_at(script.sites[e.site], e.message)
  }

  state
}

// Returns none if no statement that ran added to this table.
pub fn State.output(self, name: Str) -> List<Panel>? {
  if @get(:output(name)) is some(:panels(panels)) { panels } else { none }
}

fn State.get(self, variable: Variable) -> Frozen<Value>? {
  if variable.is_in_dataset() { @dataset.get(variable) } else { @results.get(variable) }
}

fn State.set(edit self, variable: Variable, take value: Frozen<Value>) {
  if variable is :file { @dataset = Map() }
  if variable.is_in_dataset() { @dataset[variable] = value } else { @results[variable] = value }
}

fn State.evaluate(self, work: Work, site: Size, files: Files) -> Frozen<Value> {
  values = work.reads.map(variable => @get(variable))
  compute(work, values, files) catch e { fail Stopped { site, message: e.message } }
}

fn State.run_block(edit self, block: [Statement], files: Files) {
  for statement in block { @run_statement(statement, files) }
}

fn State.run_statement(edit self, statement: Statement, files: Files) {
  site = statement.site
  match statement.kind {
    :step(step) => @set(step.target, @evaluate(step.work, site, files))
    :branch(test, yes, no) => if @evaluate(test, site, files) is :truth(true) {
      @run_block(yes, files)
    } else {
      @run_block(no, files)
    }
    :repeat(test, body) => while @evaluate(test, site, files) is :truth(true) {
      @run_block(body, files)
    }
    :preserve(body) => {
      before = copy @dataset
      @run_block(body, files)
      @dataset = before
    }
  }
}
