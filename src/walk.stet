// Builds a program's graph, by going through its statements in order.
import ./dependencies { Base, Graph, InheritedPart, LoopTop, Stage, Vertex, data_file, no_file }
import ./program { Program, Statement }
import ./step { Step, Work }
import ./variable { Place, Variable }

type Walk {
  graph: Graph,

  // Where each variable's value comes from, at the point that the walk has reached.
  datasets: Map<Place, Stage> = Map(),
  results: Map<Variable, Vertex> = Map(),

  // The vertices that have been added for these, so that each gets just one.
  vertex_of_unset: Map<Variable, Vertex> = Map(),
  vertex_of_inherited: Map<InheritedPart, Vertex> = Map(),
}

pub fn graph_of(script: Program) -> Graph {
  var walk = Walk.through(script)
  for variable, vertex in walk.results {
    if variable is :output(name) { walk.graph.tables[name] = vertex }
  }

  walk.graph
}

fn Walk.through(script: Program) -> Walk {
  var walk = Walk {
    graph: Graph {
      needs: script.sites.map(site => if site.parent is some(parent) { [parent] } else { [] }),
    },
  }

  // A script that loads nothing still shows which columns it would need.
  walk.datasets[:current] = Stage { base: data_file }
  walk.walk_block(script.body)
  walk
}

fn Walk.walk_block(edit self, block: [Statement]) {
  for statement in block {
    site = statement.site
    match statement.kind {
      :step(step) => @walk_step(site, step)
      :branch(test, yes, no) => @walk_branch(site, test, yes, no)
      :repeat(test, body) => @walk_loop(site, test, body)
      :preserve(body) => {
        restored = Changes(targets_of([body]).filter(variable => variable.is_in_dataset()))
        before = @snapshot(restored)
        @walk_block(body)
        @restore(restored, before)
      }
    }
  }
}

// A part that's carried into another dataset keeps its sources. Whatever reads it there reads the
// file too, and so needs this step.
fn Walk.walk_step(edit self, site: Vertex, step: Step) {
  // A draw may be needed just for the numbers that it uses up, and then the order doesn't matter.
  // So only its column needs that. The site gets the rest from the line's other step.
  if step.work.action is :draw {
    @set_source(step.target, @add_vertex([site] + @sources(step.work.reads)))
    return
  }

  @add_reads(site, step.work)
  if step.target.replaced_place() is some(place) {
    carried = match step.work.action.origins()[..] {
      [] => Stage { base: if step.work.action is :load(_) { data_file } else { no_file } }
      [origin] => @stage_at(origin)
      origins => Stage { base: @add_base(origins.map(origin => @stage_at(origin))) }
    }

    @datasets[place] = carried
  }

  @set_source(step.target, site)
}

fn Walk.walk_branch(edit self, site: Vertex, test: Work, yes: [Statement], no: [Statement]) {
  @add_reads(site, test)
  changed = Changes(targets_of([yes, no]))
  before = @snapshot(changed)
  joins = @add_joins(changed)
  @walk_block(yes)
  @add_to_joins(changed, joins)
  @restore(changed, before)
  @walk_block(no)
  @add_to_joins(changed, joins)
  @go_on_from(changed, joins)
}

// At the top of a loop, and after it, a variable comes from before the loop or from the last pass.
fn Walk.walk_loop(edit self, site: Vertex, test: Work, body: [Statement]) {
  changed = Changes(targets_of([body]))
  joins = @add_joins(changed)
  for at, place in changed.places { @graph.loop_tops[joins.bases[at]] = LoopTop { site, place } }
  @add_to_joins(changed, joins)
  @go_on_from(changed, joins)
  @add_reads(site, test)
  @walk_block(body)
  @add_to_joins(changed, joins)
  @go_on_from(changed, joins)
}

// What may have another source once a block has run: whole datasets, and variables outside those.
data Changes { places: List<Place>, variables: List<Variable> }

// The sources of some Changes, in the same order.
data Snapshot { stages: List<Stage>, vertices: List<Vertex> }

// Where the ways through a block meet, for some Changes, in the same order: a base for each
// dataset, and a join for each variable.
data Joins { bases: List<Base>, vertices: List<Vertex> }

fn Changes.new(targets: Set<Variable>) -> Changes {
  Changes {
    places: targets.filter_map(variable => variable.replaced_place()),
    variables: targets.keys().filter(variable => {
      not (variable.place() is some(place) and targets.has(place.variable(:file)))
    }),
  }
}

fn targets_of(blocks: [[Statement]]) -> Set<Variable> {
  var targets = Set<Variable>()
  for block in blocks { add_targets(edit targets, block) }
  targets
}

fn add_targets(edit targets: Set<Variable>, block: [Statement]) {
  for statement in block {
    match statement.kind {
      :step(step) => targets.add(step.target)
      :branch(_, yes, no) => {
        add_targets(edit targets, yes)
        add_targets(edit targets, no)
      }
      :repeat(_, body) | :preserve(body) => add_targets(edit targets, body)
    }
  }
}

fn Walk.snapshot(edit self, changed: Changes) -> Snapshot {
  stages = changed.places.map(place => @stage_at(place))
  Snapshot { stages, vertices: @sources(changed.variables) }
}

fn Walk.restore(edit self, changed: Changes, sources: Snapshot) {
  for at, place in changed.places { @datasets[place] = sources.stages[at] }
  for at, variable in changed.variables { @set_source(variable, sources.vertices[at]) }
}

// They have no sources yet.
fn Walk.add_joins(edit self, changed: Changes) -> Joins {
  bases = changed.places.map(_ => @add_base([]))
  Joins { bases, vertices: changed.variables.map(_ => @add_vertex([])) }
}

// Gives the joins the sources at the point that the walk has reached.
fn Walk.add_to_joins(edit self, changed: Changes, joins: Joins) {
  Snapshot { stages, vertices } = @snapshot(changed)
  for at, stage in stages { @graph.bases[joins.bases[at]].push(stage) }
  for at, vertex in vertices { @graph.needs[joins.vertices[at]].push(vertex) }
}

// From here on, whatever may have changed comes from its join.
fn Walk.go_on_from(edit self, changed: Changes, joins: Joins) {
  for at, place in changed.places { @datasets[place] = Stage { base: joins.bases[at] } }
  for at, variable in changed.variables { @set_source(variable, joins.vertices[at]) }
}

fn Walk.add_reads(edit self, site: Vertex, work: Work) {
  sources = @sources(work.reads)
  @graph.needs[site].append(sources)
}

fn Walk.add_vertex(edit self, take needs: List<Vertex>) -> Vertex {
  @graph.needs.push(needs)
  @graph.needs.size - 1
}

fn Walk.add_base(edit self, take stages: List<Stage>) -> Base {
  @graph.bases.push(stages)
  @graph.bases.size - 1
}

fn Walk.stage_at(self, place: Place) -> Stage { @datasets.get(place) else Stage { base: no_file } }

fn Walk.sources(edit self, variables: [Variable]) -> List<Vertex> {
  variables.map(variable => @source(variable))
}

fn Walk.source(edit self, variable: Variable) -> Vertex {
  if variable.location() is some((place, part)) {
    if @datasets.get(place)?.parts.get(part) is some(vertex) { return vertex }
    return @inherit(InheritedPart { part, base: @datasets.get(place)?.base else no_file })
  }

  if (@results.get(variable) else @vertex_of_unset.get(variable)) is some(vertex) { return vertex }
  added = @add_vertex([])
  @vertex_of_unset[variable] = added
  added
}

fn Walk.inherit(edit self, take inherited: InheritedPart) -> Vertex {
  if @vertex_of_inherited.get(inherited) is some(vertex) { return vertex }
  added = @add_vertex([])
  @vertex_of_inherited[inherited] = added
  @graph.inherited_parts[added] = inherited
  added
}

fn Walk.set_source(edit self, variable: Variable, vertex: Vertex) {
  if variable.location() is some((place, part)) {
    @datasets.get_or_insert(place, Stage { base: no_file }).parts[part] = vertex
  } else {
    @results[variable] = vertex
  }
}
