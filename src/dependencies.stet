// The graph of what each statement depends on. walk.stet builds it, and selection.stet searches it.
import ./variable { Part, Place }

// The first vertices are the program's sites. Each of the others stands for one of these:
// - a join, which is a variable that has several possible sources
// - a drawn column
// - a scalar, a table or the random sequence, before any step has set it
// - an inherited part, which no step has set since its dataset began
pub type Vertex = Size

// Where each part of a dataset comes from. Those that aren't in `parts` are inherited from `base`.
pub data Stage { parts: Map<Part, Vertex> = Map(), base: Base }

// A position in the graph's `bases`. The first two have no stages behind them.
pub type Base = Size
pub const data_file: Base = 0
pub const no_file: Base = 1  // Under a collapse, or a name that hasn't been saved.

pub data InheritedPart { part: Part, base: Base }

// A dataset at the start of each pass of the `while` that has this site.
pub data LoopTop { site: Size, place: Place }

pub data Graph {
  // What each vertex needs. For a site, that's the sources of what it reads (data), and the block
  // that it's in (control).
  needs: List<List<Vertex>>,

  // A base has the stages that meet in it, at an `append` or a block.
  bases: List<List<Stage>> = [[], []],

  // These vertices have nothing in `needs`. The search traces one through the bases only if the
  // table needs it, since a long loop can have thousands of both stages and parts.
  inherited_parts: Map<Vertex, InheritedPart> = Map(),

  loop_tops: Map<Base, LoopTop> = Map(),
  tables: Map<Text, Vertex> = Map(),  // Where each table comes from when the script ends.
}
