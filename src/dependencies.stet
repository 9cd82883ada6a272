// Builds the graph of what each statement depends on.
import ./program { Program, Statement }
import ./step { Step, Work }
import ./variable { Place, Variable }

// The first vertices are the program's sites. Each of the others is either a join, which stands for
// a variable that has several possible sources, or stands for a variable that no step has set.
pub type Vertex = Size

pub type Graph {
  // A site needs the sources of what it reads (data), and the block that it's in (control).
  pub readonly needs: List<List<Vertex>>,
  pub readonly unset: Map<Variable, Vertex> = Map(),

  // Where each variable's value comes from, at the point that the walk has reached.
  datasets: Map<Place, Map<Variable, Vertex>> = Map(),
  results: Map<Variable, Vertex> = Map(),
}

pub fn Graph.new(script: Program) -> Graph {
  var graph = Graph {
    needs: script.sites.map(site => if site.parent is some(parent) { [parent] } else { [] }),
  }

  graph.walk_block(script.body)
  graph
}

// Where a table comes from when the script ends.
pub fn Graph.output_source(self, name: Str) -> Vertex? { @results.get(:output(name)) }

fn Graph.walk_block(edit self, block: [Statement]) {
  for statement in block {
    site = statement.site
    match statement.kind {
      :step(step) => @walk_step(site, step)
      :branch(test, yes, no) => @walk_branch(site, test, yes, no)
      :repeat(test, body) => @walk_loop(site, test, body)
      :preserve(body) => {
        restored = @changed_by(body).keys().filter(variable => variable.is_in_dataset())
        before = @sources(restored)
        @walk_block(body)
        @set_sources(restored, before)
      }
    }
  }
}

// A part that's carried into another dataset keeps its sources. Whatever reads it there reads the
// file too, and so needs this step.
fn Graph.walk_step(edit self, site: Vertex, step: Step) {
  @add_reads(site, step.work)
  if step.target.replaced_place() is some(place) {
    origins = step.work.action.origins()
    carried = Map.of(@parts_set_in(origins).keys(), part => {
      (copy part, @add_vertex(@sources(origins.map(origin => origin.variable(part)))))
    })

    @datasets[place] = carried
  }

  @set_source(step.target, site)
}

fn Graph.walk_branch(edit self, site: Vertex, test: Work, yes: [Statement], no: [Statement]) {
  @add_reads(site, test)
  changed = @changed_by(yes).union(@changed_by(no)).keys()
  before = @sources(changed)
  @walk_block(yes)
  after_yes = @sources(changed)
  @set_sources(changed, before)
  @walk_block(no)
  for at, after_no in @sources(changed) {
    @set_source(changed[at], @add_vertex([after_yes[at], after_no]))
  }
}

// At the top of a loop, and after it, a variable comes from before the loop or from the last pass.
fn Graph.walk_loop(edit self, site: Vertex, test: Work, body: [Statement]) {
  changed = @changed_by(body).keys()
  joins = @sources(changed).map(before => @add_vertex([before]))
  @set_sources(changed, joins)
  @add_reads(site, test)
  @walk_block(body)
  for at, after_pass in @sources(changed) { @needs[joins[at]].push(after_pass) }
  @set_sources(changed, joins)
}

// The variables that may have another source once this block has run.
fn Graph.changed_by(self, block: [Statement]) -> Set<Variable> {
  var changed = Set<Variable>(), origins = Set<Place>()
  add_targets(edit changed, edit origins, block)

  // A dataset that's replaced loses the parts that it had, and may gain any that the block can
  // reach.
  replaced = changed.filter_map(variable => variable.replaced_place())
  if replaced.is_empty() { return changed }
  var parts = @parts_set_in(replaced + origins.keys())
  for variable in changed {
    if variable.place() is not none { parts.add(variable.part()) }
  }

  for place in replaced {
    for part in parts { changed.add(place.variable(part)) }
  }

  changed
}

fn add_targets(edit targets: Set<Variable>, edit origins: Set<Place>, block: [Statement]) {
  for statement in block {
    match statement.kind {
      :step(step) => {
        targets.add(step.target)
        origins.extend(step.work.action.origins())
      }
      :branch(_, yes, no) => {
        add_targets(edit targets, edit origins, yes)
        add_targets(edit targets, edit origins, no)
      }
      :repeat(_, body) | :preserve(body) => add_targets(edit targets, edit origins, body)
    }
  }
}

fn Graph.parts_set_in(self, places: [Place]) -> Set<Variable> {
  var parts = Set<Variable>()
  for place in places {
    if @datasets.get(place) is some(dataset) { parts.extend(dataset.keys()) }
  }

  parts
}

fn Graph.add_reads(edit self, site: Vertex, work: Work) {
  sources = @sources(work.reads)
  @needs[site].append(sources)
}

fn Graph.add_vertex(edit self, take needs: List<Vertex>) -> Vertex {
  @needs.push(needs)
  @needs.size - 1
}

fn Graph.sources(edit self, variables: [Variable]) -> List<Vertex> {
  variables.map(variable => @source(variable))
}

fn Graph.source(edit self, variable: Variable) -> Vertex {
  known = if variable.place() is some(place) {
    @datasets.get(place)?.get(variable.part())
  } else {
    @results.get(variable)
  }

  if (known else @unset.get(variable)) is some(vertex) { return vertex }
  added = @add_vertex([])
  @unset[variable] = added
  added
}

fn Graph.set_sources(edit self, variables: [Variable], vertices: [Vertex]) {
  for at, variable in variables { @set_source(variable, vertices[at]) }
}

fn Graph.set_source(edit self, variable: Variable, vertex: Vertex) {
  if variable.place() is some(place) {
    @datasets.get_or_insert(place, Map())[variable.part()] = vertex
  } else {
    @results[variable] = vertex
  }
}
