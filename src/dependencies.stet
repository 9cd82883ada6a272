// Builds the graph of what each statement depends on.
import ./program { Program, Statement }
import ./step { Work }
import ./variable { Variable }

// The first vertices are the program's sites. Each of the others is either a join, which stands for
// a variable that has several possible sources, or stands for a variable that no step has set.
pub type Vertex = Size

pub type Graph {
  // A site needs the sources of what it reads (data), and the block that it's in (control).
  pub readonly needs: List<List<Vertex>>,
  pub readonly unset: Map<Variable, Vertex> = Map(),

  // Where each variable's value comes from, at the point that the walk has reached.
  dataset: Map<Variable, Vertex> = Map(),
  results: Map<Variable, Vertex> = Map(),
}

pub fn Graph.new(script: Program) -> Graph {
  var graph = Graph {
    needs: script.sites.map(site => if site.parent is some(parent) { [parent] } else { [] }),
  }

  graph.walk_block(script.body)
  graph
}

// Where a table comes from when the script ends.
pub fn Graph.output_source(self, name: Str) -> Vertex? { @results.get(:output(name)) }

fn Graph.walk_block(edit self, block: [Statement]) {
  for statement in block {
    site = statement.site
    match statement.kind {
      :step(step) => {
        @add_reads(site, step.work)
        if step.target is :file { @dataset = Map() }
        @set_source(step.target, site)
      }
      :branch(test, yes, no) => @walk_branch(site, test, yes, no)
      :repeat(test, body) => @walk_loop(site, test, body)
      :preserve(body) => {
        restored = @changed_by(body).keys().filter(variable => variable.is_in_dataset())
        before = @sources(restored)
        @walk_block(body)
        @set_sources(restored, before)
      }
    }
  }
}

fn Graph.walk_branch(edit self, site: Vertex, test: Work, yes: [Statement], no: [Statement]) {
  @add_reads(site, test)
  changed = @changed_by(yes).union(@changed_by(no)).keys()
  before = @sources(changed)
  @walk_block(yes)
  after_yes = @sources(changed)
  @set_sources(changed, before)
  @walk_block(no)
  for at, after_no in @sources(changed) {
    @set_source(changed[at], @add_vertex([after_yes[at], after_no]))
  }
}

// At the top of a loop, and after it, a variable comes from before the loop or from the last pass.
fn Graph.walk_loop(edit self, site: Vertex, test: Work, body: [Statement]) {
  changed = @changed_by(body).keys()
  joins = @sources(changed).map(before => @add_vertex([before]))
  @set_sources(changed, joins)
  @add_reads(site, test)
  @walk_block(body)
  for at, after_pass in @sources(changed) { @needs[joins[at]].push(after_pass) }
  @set_sources(changed, joins)
}

fn Graph.changed_by(self, block: [Statement]) -> Set<Variable> {
  var changed = Set<Variable>()
  add_targets(edit changed, block)

  // A load unsets the whole dataset.
  if changed.has(:file) { changed.extend(@dataset.keys()) }
  changed
}

fn add_targets(edit targets: Set<Variable>, block: [Statement]) {
  for statement in block {
    match statement.kind {
      :step(step) => targets.add(step.target)
      :branch(_, yes, no) => {
        add_targets(edit targets, yes)
        add_targets(edit targets, no)
      }
      :repeat(_, body) | :preserve(body) => add_targets(edit targets, body)
    }
  }
}

fn Graph.add_reads(edit self, site: Vertex, work: Work) {
  sources = @sources(work.reads)
  @needs[site].append(sources)
}

fn Graph.add_vertex(edit self, take needs: List<Vertex>) -> Vertex {
  @needs.push(needs)
  @needs.size - 1
}

fn Graph.sources(edit self, variables: [Variable]) -> List<Vertex> {
  variables.map(variable => @source(variable))
}

fn Graph.source(edit self, variable: Variable) -> Vertex {
  known = if variable.is_in_dataset() { @dataset.get(variable) } else { @results.get(variable) }
  if (known else @unset.get(variable)) is some(vertex) { return vertex }
  added = @add_vertex([])
  @unset[variable] = added
  added
}

fn Graph.set_sources(edit self, variables: [Variable], vertices: [Vertex]) {
  for at, variable in variables { @set_source(variable, vertices[at]) }
}

fn Graph.set_source(edit self, variable: Variable, vertex: Vertex) {
  if variable.is_in_dataset() { @dataset[variable] = vertex } else { @results[variable] = vertex }
}
