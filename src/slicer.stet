// Cuts a script down to one table's own script.
import ./expansion
import ./listing
import ./outline
import ./program { Program }
import ./selection

// `short` is `text` as it's read back, so that what's run is what the editor is given.
pub data Sliced { full: Program, short: Program, text: Text }

pub data NoSuchTable { known: List<Text> }

pub fn cut(script: Str, script_name: Str, output: Str) -> Sliced {
  nodes = outline.parse(script)
  full = expansion.expand(nodes)
  kept = selection.select(full, output) else fail NoSuchTable { known: full.table_names.keys() }
  text = listing.write(nodes, kept, script_name, output)
  short = expansion.parse(text) catch e { panic("the slice can be read back, but: {e.message}") }
  Sliced { full, short, text }
}
