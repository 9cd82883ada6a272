// Cuts a script down to one table's own script.
import ./computation { Files }
import ./equivalence { is_faithful }
import ./expansion
import ./listing
import ./machine
import ./outline
import ./panel { Panel }
import ./program { Program }
import ./selection

// `short` is `text` as it's read back, so that what's run is what the editor is given.
pub data Sliced { output: Text, full: Program, short: Program, text: Text }

pub data NoSuchTable { known: List<Text> }

pub fn cut(script: Str, script_name: Str, output: Str) -> Sliced {
  nodes = outline.parse(script)
  full = expansion.expand(nodes)
  kept = selection.select(full, output) else fail NoSuchTable { known: full.table_names.keys() }
  text = listing.write(nodes, kept, script_name, output)
  short = expansion.parse(text) catch e { panic("the slice can be read back, but: {e.message}") }
  if not is_faithful(full.body, short.body, kept.sites, output) {
    panic("the selection keeps all that the table depends on")
  }

  Sliced { output, full, short, text }
}

pub type Comparison = same(List<Panel>) | never_made | different

// Runs both versions. Fails if the full one does.
pub fn Sliced.compare(self, files: Files) -> Comparison {
  from_full = machine.run(@full, files).output(@output) else return :never_made
  from_short = machine.run(@short, files).output(@output) catch _ { return :different }
  if from_short == from_full { :same(from_full) } else { :different }
}
