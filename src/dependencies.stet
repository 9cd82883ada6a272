// Builds the graph of what each statement depends on.
import ./program { Program, Statement }
import ./step { Step, Work }
import ./variable { Part, Place, Variable }

// The first vertices are the program's sites. Each of the others is either a join, which stands for
// a variable that has several possible sources, or stands for a drawn column, or for a variable
// that no step has set.
pub type Vertex = Size

pub type Graph {
  // A site needs the sources of what it reads (data), and the block that it's in (control).
  pub readonly needs: List<List<Vertex>>,
  unset: Map<Variable, Vertex> = Map(),

  // A column that no step has set is taken from its dataset's file, so it has a vertex for each
  // file. That's a data file, or a collapse's keys, or was made from other files.
  file_columns: Map<(Text, Vertex), Vertex> = Map(),
  loads: Set<Vertex> = Set(),
  made_into: Map<Vertex, List<Vertex>> = Map(),

  // Where each variable's value comes from, at the point that the walk has reached.
  datasets: Map<Place, Map<Part, Vertex>> = Map(),
  results: Map<Variable, Vertex> = Map(),
}

pub fn Graph.new(script: Program) -> Graph {
  var graph = Graph {
    needs: script.sites.map(site => if site.parent is some(parent) { [parent] } else { [] }),
  }

  graph.walk_block(script.body)
  graph
}

// Where a table comes from when the script ends.
pub fn Graph.output_source(self, name: Str) -> Vertex? { @results.get(:output(name)) }

// The columns that these vertices may take from a loaded or appended file.
pub fn Graph.loaded_columns(self, is_reached: [Bool]) -> List<Text> {
  // A script that loads nothing still shows which columns it would need.
  var waiting = @loads.keys() + (if @unset.get(:file) is some(nothing) { [nothing] } else { [] })
  var from_data_files = Set<Vertex>()
  while waiting.pop() is some(file) {
    if from_data_files.add(file) and @made_into.get(file) is some(later) { waiting.extend(later) }
  }

  var names = Set<Text>()
  for (name, file), vertex in @file_columns {
    if is_reached[vertex] and from_data_files.has(file) { names.add(name) }
  }

  names.keys().sorted()
}

fn Graph.walk_block(edit self, block: [Statement]) {
  for statement in block {
    site = statement.site
    match statement.kind {
      :step(step) => @walk_step(site, step)
      :branch(test, yes, no) => @walk_branch(site, test, yes, no)
      :repeat(test, body) => @walk_loop(site, test, body)
      :preserve(body) => {
        restored = @changed_by([body]).filter(variable => variable.is_in_dataset())
        before = @sources(restored)
        @walk_block(body)
        @set_sources(restored, before)
      }
    }
  }
}

// A part that's carried into another dataset keeps its sources. Whatever reads it there reads the
// file too, and so needs this step.
fn Graph.walk_step(edit self, site: Vertex, step: Step) {
  // A draw may be needed just for the numbers that it uses up, and then the order doesn't matter.
  // So only its column needs that. The site gets the rest from the line's other step.
  if step.work.action is :draw {
    @set_source(step.target, @add_vertex([site] + @sources(step.work.reads)))
    return
  }

  @add_reads(site, step.work)
  if step.target.replaced_place() is some(place) {
    origins = step.work.action.origins()
    if step.work.action is :load(_) { @loads.add(site) }
    for origin in origins { @note_made_into(@source(origin.variable(:file)), site) }
    carried = Map.of(@parts_set_in(origins).keys(), part => {
      (copy part, @add_vertex(@sources(origins.map(origin => origin.variable(part)))))
    })

    @datasets[place] = carried
  }

  @set_source(step.target, site)
}

fn Graph.walk_branch(edit self, site: Vertex, test: Work, yes: [Statement], no: [Statement]) {
  @add_reads(site, test)
  changed = @changed_by([yes, no])
  before = @sources(changed)
  @walk_block(yes)
  after_yes = @sources(changed)
  @set_sources(changed, before)
  @walk_block(no)
  for at, after_no in @sources(changed) {
    join = @add_vertex([])
    @add_to_join(join, changed[at], after_yes[at])
    @add_to_join(join, changed[at], after_no)
    @set_source(changed[at], join)
  }
}

// At the top of a loop, and after it, a variable comes from before the loop or from the last pass.
fn Graph.walk_loop(edit self, site: Vertex, test: Work, body: [Statement]) {
  changed = @changed_by([body])
  joins = changed.map(_ => @add_vertex([]))
  for at, before in @sources(changed) { @add_to_join(joins[at], changed[at], before) }
  @set_sources(changed, joins)
  @add_reads(site, test)
  @walk_block(body)
  for at, after_pass in @sources(changed) { @add_to_join(joins[at], changed[at], after_pass) }
  @set_sources(changed, joins)
}

fn Graph.add_to_join(edit self, join: Vertex, variable: Variable, source: Vertex) {
  @needs[join].push(source)
  if variable.replaced_place() is not none { @note_made_into(source, join) }
}

fn Graph.note_made_into(edit self, file: Vertex, later: Vertex) {
  @made_into.get_or_insert(file, []).push(later)
}

// The variables that may have another source once any of these blocks has run.
fn Graph.changed_by(self, blocks: [[Statement]]) -> List<Variable> {
  var changed = Set<Variable>(), origins = Set<Place>()
  for block in blocks { add_targets(edit changed, edit origins, block) }

  // A dataset that's replaced loses the parts that it had, and may gain any that the blocks can
  // reach.
  replaced = changed.filter_map(variable => variable.replaced_place())
  if replaced.is_empty() { return changed.keys() }
  var parts = @parts_set_in(replaced + origins.keys())
  for variable in changed {
    if variable.location() is some((_, part)) { parts.add(part) }
  }

  for place in replaced {
    for part in parts { changed.add(place.variable(part)) }
  }

  changed.keys()
}

fn add_targets(edit targets: Set<Variable>, edit origins: Set<Place>, block: [Statement]) {
  for statement in block {
    match statement.kind {
      :step(step) => {
        targets.add(step.target)
        origins.extend(step.work.action.origins())
      }
      :branch(_, yes, no) => {
        add_targets(edit targets, edit origins, yes)
        add_targets(edit targets, edit origins, no)
      }
      :repeat(_, body) | :preserve(body) => add_targets(edit targets, edit origins, body)
    }
  }
}

fn Graph.parts_set_in(self, places: [Place]) -> Set<Part> {
  var parts = Set<Part>()
  for place in places {
    if @datasets.get(place) is some(dataset) { parts.extend(dataset.keys()) }
  }

  parts
}

fn Graph.add_reads(edit self, site: Vertex, work: Work) {
  sources = @sources(work.reads)
  @needs[site].append(sources)
}

fn Graph.add_vertex(edit self, take needs: List<Vertex>) -> Vertex {
  @needs.push(needs)
  @needs.size - 1
}

fn Graph.sources(edit self, variables: [Variable]) -> List<Vertex> {
  variables.map(variable => @source(variable))
}

fn Graph.source(edit self, variable: Variable) -> Vertex {
  location = variable.location()
  known = if location is some((place, part)) {
    @datasets.get(place)?.get(part)
  } else {
    @results.get(variable)
  }

  if (known else @unset.get(variable)) is some(vertex) { return vertex }
  if location is some((place, :column(name))) {
    return @file_column(name, @source(place.variable(:file)))
  }

  added = @add_vertex([])
  @unset[variable] = added
  added
}

fn Graph.file_column(edit self, name: Str, file: Vertex) -> Vertex {
  // Which data file it is makes no difference, and a long script can have very many.
  key = (copy name, if @loads.has(file) { @loads.key_at(0) } else { file })
  if @file_columns.get(key) is some(vertex) { return vertex }
  added = @add_vertex([])
  @file_columns[key] = added
  added
}

fn Graph.set_sources(edit self, variables: [Variable], vertices: [Vertex]) {
  for at, variable in variables { @set_source(variable, vertices[at]) }
}

fn Graph.set_source(edit self, variable: Variable, vertex: Vertex) {
  if variable.location() is some((place, part)) {
    @datasets.get_or_insert(place, Map())[part] = vertex
  } else {
    @results[variable] = vertex
  }
}
