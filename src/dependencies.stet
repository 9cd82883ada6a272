// Builds the graph of what each statement depends on.
import ./program { Program, Statement }
import ./step { Step, Work }
import ./variable { Part, Place, Variable }

// The first vertices are the program's sites. Each of the others is either a join, which stands for
// a variable that has several possible sources, or stands for a drawn column, or for a variable
// that no step has set.
pub type Vertex = Size

// Where each part of a dataset comes from. Those that aren't in `parts` are inherited from `base`.
data Stage { parts: Map<Part, Vertex> = Map(), base: Base }

// A position in the graph's `bases`. The first two have no stages behind them.
type Base = Size
const data_file: Base = 0
const no_file: Base = 1  // Under a collapse, or a name that hasn't been saved.

pub type Graph {
  // A site needs the sources of what it reads (data), and the block that it's in (control).
  needs: List<List<Vertex>>,
  unset: Map<Variable, Vertex> = Map(),

  // A base has the stages that meet in it, at an `append` or a block. A part is only traced through
  // those if the table needs it, since a long loop can have thousands of both stages and parts.
  bases: List<List<Stage>> = [[], []],
  inherited: Map<(Part, Base), Vertex> = Map(),
  inherits: Map<Vertex, (Part, Base)> = Map(),
  traced: Map<Part, Set<Base>> = Map(),
  loop_tops: Map<Base, (Size, Place)> = Map(),  // The site of the `while`, and the dataset.

  // Where each variable's value comes from, at the point that the walk has reached.
  datasets: Map<Place, Stage> = Map(),
  results: Map<Variable, Vertex> = Map(),
}

pub fn Graph.new(script: Program) -> Graph {
  var graph = Graph {
    needs: script.sites.map(site => if site.parent is some(parent) { [parent] } else { [] }),
  }

  // A script that loads nothing still shows which columns it would need.
  graph.datasets[:current] = Stage { base: data_file }
  graph.walk_block(script.body)
  graph
}

pub fn Graph.vertex_count(self) -> Size { @needs.size }

// Where a table comes from when the script ends.
pub fn Graph.output_source(self, name: Str) -> Vertex? { @results.get(:output(name)) }

// Returns what a vertex needs, though it may leave out some that an earlier call has returned.
pub fn Graph.follow(edit self, vertex: Vertex) -> List<Vertex> {
  (part, first) = @inherits.get(vertex) else return @needs[vertex]
  edit traced = @traced.get_or_insert(part, Set())
  var sources = List<Vertex>(), waiting: List<Base> = [first]
  while waiting.pop() is some(base) {
    if not traced.add(base) { continue }
    for stage in @bases[base] {
      if stage.parts.get(part) is some(source) {
        sources.push(source)
      } else {
        waiting.push(stage.base)
      }
    }
  }

  sources
}

// The columns that have been followed back to a loaded or appended file.
pub fn Graph.loaded_columns(self) -> List<Text> {
  var names = List<Text>()
  for part, bases in @traced {
    if part is :column(name) and bases.has(data_file) { names.push(name) }
  }

  names.sorted()
}

// For each `while`, the parts of replaced datasets that have been followed through its top.
pub fn Graph.looped(self) -> Map<Size, List<Variable>> {
  var looped = Map<Size, List<Variable>>()
  for part, bases in @traced {
    for base in bases {
      (site, place) = @loop_tops.get(base) else continue
      looped.get_or_insert(site, []).push(place.variable(part))
    }
  }

  looped
}

fn Graph.walk_block(edit self, block: [Statement]) {
  for statement in block {
    site = statement.site
    match statement.kind {
      :step(step) => @walk_step(site, step)
      :branch(test, yes, no) => @walk_branch(site, test, yes, no)
      :repeat(test, body) => @walk_loop(site, test, body)
      :preserve(body) => {
        restored = Changes(targets_of([body]).filter(variable => variable.is_in_dataset()))
        before = @snapshot(restored)
        @walk_block(body)
        @restore(restored, before)
      }
    }
  }
}

// A part that's carried into another dataset keeps its sources. Whatever reads it there reads the
// file too, and so needs this step.
fn Graph.walk_step(edit self, site: Vertex, step: Step) {
  // A draw may be needed just for the numbers that it uses up, and then the order doesn't matter.
  // So only its column needs that. The site gets the rest from the line's other step.
  if step.work.action is :draw {
    @set_source(step.target, @add_vertex([site] + @sources(step.work.reads)))
    return
  }

  @add_reads(site, step.work)
  if step.target.replaced_place() is some(place) {
    carried = match step.work.action.origins()[..] {
      [] => Stage { base: if step.work.action is :load(_) { data_file } else { no_file } }
      [origin] => @stage_at(origin)
      origins => Stage { base: @add_base(origins.map(origin => @stage_at(origin))) }
    }

    @datasets[place] = carried
  }

  @set_source(step.target, site)
}

fn Graph.walk_branch(edit self, site: Vertex, test: Work, yes: [Statement], no: [Statement]) {
  @add_reads(site, test)
  changed = Changes(targets_of([yes, no]))
  before = @snapshot(changed)
  joins = @add_joins(changed)
  @walk_block(yes)
  @add_to_joins(changed, joins)
  @restore(changed, before)
  @walk_block(no)
  @add_to_joins(changed, joins)
  @restore(changed, joins)
}

// At the top of a loop, and after it, a variable comes from before the loop or from the last pass.
fn Graph.walk_loop(edit self, site: Vertex, test: Work, body: [Statement]) {
  changed = Changes(targets_of([body]))
  joins = @add_joins(changed)
  for at, place in changed.places { @loop_tops[joins.stages[at].base] = (site, place) }
  @add_to_joins(changed, joins)
  @restore(changed, joins)
  @add_reads(site, test)
  @walk_block(body)
  @add_to_joins(changed, joins)
  @restore(changed, joins)
}

// What may have another source once a block has run: whole datasets, and variables outside those.
data Changes { places: List<Place>, variables: List<Variable> }

// The sources of some Changes, in the same order.
data Snapshot { stages: List<Stage>, vertices: List<Vertex> }

fn Changes.new(targets: Set<Variable>) -> Changes {
  Changes {
    places: targets.filter_map(variable => variable.replaced_place()),
    variables: targets.keys().filter(variable => {
      not (variable.place() is some(place) and targets.has(place.variable(:file)))
    }),
  }
}

fn targets_of(blocks: [[Statement]]) -> Set<Variable> {
  var targets = Set<Variable>()
  for block in blocks { add_targets(edit targets, block) }
  targets
}

fn add_targets(edit targets: Set<Variable>, block: [Statement]) {
  for statement in block {
    match statement.kind {
      :step(step) => targets.add(step.target)
      :branch(_, yes, no) => {
        add_targets(edit targets, yes)
        add_targets(edit targets, no)
      }
      :repeat(_, body) | :preserve(body) => add_targets(edit targets, body)
    }
  }
}

fn Graph.snapshot(edit self, changed: Changes) -> Snapshot {
  stages = changed.places.map(place => @stage_at(place))
  Snapshot { stages, vertices: @sources(changed.variables) }
}

fn Graph.restore(edit self, changed: Changes, sources: Snapshot) {
  for at, place in changed.places { @datasets[place] = sources.stages[at] }
  for at, variable in changed.variables { @set_source(variable, sources.vertices[at]) }
}

// Returns a new base for each dataset and a new join for each variable, with no sources yet.
fn Graph.add_joins(edit self, changed: Changes) -> Snapshot {
  stages = changed.places.map(_ => Stage { base: @add_base([]) })
  Snapshot { stages, vertices: changed.variables.map(_ => @add_vertex([])) }
}

// Gives the joins the sources at the point that the walk has reached.
fn Graph.add_to_joins(edit self, changed: Changes, joins: Snapshot) {
  Snapshot { stages, vertices } = @snapshot(changed)
  for at, stage in stages { @bases[joins.stages[at].base].push(stage) }
  for at, vertex in vertices { @needs[joins.vertices[at]].push(vertex) }
}

fn Graph.add_reads(edit self, site: Vertex, work: Work) {
  sources = @sources(work.reads)
  @needs[site].append(sources)
}

fn Graph.add_vertex(edit self, take needs: List<Vertex>) -> Vertex {
  @needs.push(needs)
  @needs.size - 1
}

fn Graph.add_base(edit self, take stages: List<Stage>) -> Base {
  @bases.push(stages)
  @bases.size - 1
}

fn Graph.stage_at(self, place: Place) -> Stage { @datasets.get(place) else Stage { base: no_file } }

fn Graph.sources(edit self, variables: [Variable]) -> List<Vertex> {
  variables.map(variable => @source(variable))
}

fn Graph.source(edit self, variable: Variable) -> Vertex {
  if variable.location() is some((place, part)) {
    if @datasets.get(place)?.parts.get(part) is some(vertex) { return vertex }
    return @inherit(part, @datasets.get(place)?.base else no_file)
  }

  if (@results.get(variable) else @unset.get(variable)) is some(vertex) { return vertex }
  added = @add_vertex([])
  @unset[variable] = added
  added
}

fn Graph.inherit(edit self, part: Part, base: Base) -> Vertex {
  key = (copy part, base)
  if @inherited.get(key) is some(vertex) { return vertex }
  added = @add_vertex([])
  @inherited[key] = added
  @inherits[added] = key
  added
}

fn Graph.set_source(edit self, variable: Variable, vertex: Vertex) {
  if variable.location() is some((place, part)) {
    @datasets.get_or_insert(place, Stage { base: no_file }).parts[part] = vertex
  } else {
    @results[variable] = vertex
  }
}
