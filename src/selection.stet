// Chooses what a slice keeps, by following the graph backward from a table.
import ./dependencies { Graph, Vertex }
import ./program { Program, Site }
import ./variable { Variable }

// What can be kept or cut in the script's text: one item in the list of a `for`, a `merge` or a
// `collapse`, counting from 0, or else the line itself.
pub data Piece { line: Int, item: Size? = none }

pub data Selection {
  sites: Set<Size>,
  pieces: Set<Piece>,
  // The columns that the slice may take from a loaded or appended file.
  loaded_columns: List<Text>,
  // For the site of each `while`, some variables that are needed at the start of its passes.
  looped: Map<Size, List<Variable>>,
}

// Returns none if no statement adds to this table.
pub fn select(script: Program, output: Str) -> Selection? {
  if not script.table_names.has(output) { return none }
  var graph = Graph(script)
  var search = Search(script.sites, graph.vertex_count())
  search.reach(graph.output_source(output) else panic("some statement adds to this table"))
  while search.waiting.pop() is some(vertex) {
    for needed in graph.follow(vertex) { search.reach(needed) }
    if vertex < script.sites.size { search.keep(vertex) }
  }

  Selection {
    sites: search.kept_sites,
    pieces: search.pieces,
    loaded_columns: graph.loaded_columns(),
    looped: graph.looped(),
  }
}

type Search {
  sites: [Site],
  children: List<List<Size>>,
  uses: Map<Piece, List<Size>>,
  is_reached: List<Bool>,
  waiting: List<Vertex> = [],
  kept_sites: Set<Size> = Set(),
  pieces: Set<Piece> = Set(),
}

fn Search.new(sites: [Site], vertex_count: Size) -> Search {
  var children = List.filled(sites.size, List<Size>()), uses = Map<Piece, List<Size>>()
  for at, site in sites {
    if site.parent is some(parent) { children[parent].push(at) }
    uses.get_or_insert(piece_of(site), []).push(at)
  }

  Search { sites, children, uses, is_reached: List.filled(vertex_count, false) }
}

fn piece_of(site: Site) -> Piece { Piece { line: site.line, item: site.item } }

fn Search.reach(edit self, vertex: Vertex) {
  if @is_reached[vertex] { return }
  @is_reached[vertex] = true
  @waiting.push(vertex)
}

// A line that's kept for one pass or call will also run in the others that are kept, even where the
// table has no use for it. It mustn't fail there, so what it needs there has to be kept too.
fn Search.keep(edit self, at: Size) {
  sites = @sites
  @kept_sites.add(at)
  if sites[at].procedure_line is some(line) { @pieces.add(Piece { line }) }
  for child in copy @children[at] {
    if @pieces.has(piece_of(sites[child])) { @reach(child) }
  }

  if not @pieces.add(piece_of(sites[at])) { return }
  for other in copy @uses[piece_of(sites[at])] {
    if sites[other].parent is some(parent) and not @is_reached[parent] { continue }
    @reach(other)
  }
}
