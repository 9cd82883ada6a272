// Chooses what a slice keeps, by following the graph backward from a table.
import ./dependencies { Base, Graph, InheritedPart, Vertex, data_file }
import ./program { Program, Site }
import ./variable { Part, Variable }
import ./walk

// What can be kept or cut in the script's text: one item in the list of a `for`, a `merge` or a
// `collapse`, counting from 0, or else the line itself.
pub data Piece { line: Int, item: Size? = none }

pub data Selection {
  sites: Set<Size>,
  pieces: Set<Piece>,
  // The columns that the slice may take from a loaded or appended file.
  loaded_columns: List<Text>,
  // For the site of each `while`, some variables that are needed at the start of its passes.
  looped: Map<Size, List<Variable>>,
}

// Returns none if no statement adds to this table.
pub fn select(script: Program, output: Str) -> Selection? {
  if not script.table_names.has(output) { return none }
  graph = walk.graph_of(script)
  var search = Search(script.sites, graph)
  search.reach(graph.tables.get(output) else panic("some statement adds to this table"))
  search.finish()
}

// The bases that each part has been traced through.
type Traced = Map<Part, Set<Base>>

type Search {
  sites: [Site],
  graph: read Graph,
  children: List<List<Size>>,
  uses: Map<Piece, List<Size>>,
  is_reached: List<Bool>,
  waiting: List<Vertex> = [],
  traced: Traced = Map(),
  kept_sites: Set<Size> = Set(),
  pieces: Set<Piece> = Set(),
}

fn Search.new(sites: [Site], graph: read Graph) -> Search {
  var children = List.filled(sites.size, List<Size>()), uses = Map<Piece, List<Size>>()
  for at, site in sites {
    if site.parent is some(parent) { children[parent].push(at) }
    uses.get_or_insert(piece_of(site), []).push(at)
  }

  Search { sites, graph, children, uses, is_reached: List.filled(graph.needs.size, false) }
}

// Follows all that's been reached, until nothing more is needed.
fn Search.finish(take self) -> Selection {
  graph = @graph
  while @waiting.pop() is some(vertex) {
    for needed in graph.needs[vertex] { @reach(needed) }
    if graph.inherited_parts.get(vertex) is some(inherited) { @trace(inherited) }
    if vertex < @sites.size { @keep(vertex) }
  }

  Selection {
    sites: @kept_sites,
    pieces: @pieces,
    loaded_columns: loaded_columns(@traced),
    looped: looped_parts(@traced, graph),
  }
}

fn piece_of(site: Site) -> Piece { Piece { line: site.line, item: site.item } }

fn Search.reach(edit self, vertex: Vertex) {
  if @is_reached[vertex] { return }
  @is_reached[vertex] = true
  @waiting.push(vertex)
}

// Reaches each step that may have been the last to set this part, in the stages behind its base.
fn Search.trace(edit self, inherited: InheritedPart) {
  graph = @graph
  edit traced = @traced.get_or_insert(inherited.part, Set())
  var sources = List<Vertex>(), bases: List<Base> = [inherited.base]
  while bases.pop() is some(base) {
    if not traced.add(base) { continue }
    for stage in graph.bases[base] {
      if stage.parts.get(inherited.part) is some(source) {
        sources.push(source)
      } else {
        bases.push(stage.base)
      }
    }
  }

  for source in sources { @reach(source) }
}

// A line that's kept for one pass or call will also run in the others that are kept, even where the
// table has no use for it. It mustn't fail there, so what it needs there has to be kept too.
fn Search.keep(edit self, at: Size) {
  sites = @sites
  @kept_sites.add(at)
  if sites[at].procedure_line is some(line) { @pieces.add(Piece { line }) }
  for child in copy @children[at] {
    if not @is_reached[child] and @pieces.has(piece_of(sites[child])) { @reach(child) }
  }

  piece = piece_of(sites[at])
  if not @pieces.add(piece) { return }
  for other in copy @uses[piece] {
    if sites[other].parent is some(parent) and not @is_reached[parent] { continue }
    @reach(other)
  }
}

// The columns that were traced back to a loaded or appended file.
fn loaded_columns(traced: Traced) -> List<Text> {
  var names = List<Text>()
  for part, bases in traced {
    if part is :column(name) and bases.has(data_file) { names.push(name) }
  }

  names.sorted()
}

// For each `while`, the parts of replaced datasets that were traced through its top.
fn looped_parts(traced: Traced, graph: Graph) -> Map<Size, List<Variable>> {
  var looped = Map<Size, List<Variable>>()
  for part, bases in traced {
    for base in bases {
      top = graph.loop_tops.get(base) else continue
      looped.get_or_insert(top.site, []).push(top.place.variable(part))
    }
  }

  looped
}
