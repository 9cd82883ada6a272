// Cuts a script down to one table's own script.
import ./computation { Files }
import ./equivalence { is_faithful, reproduces }
import ./expansion
import ./listing
import ./machine
import ./meaning { after_block, empty_memory }
import ./outline
import ./panel { Panel }
import ./program { Program }
import ./selection

// `short` is `text` as it's read back, so that what's run is what the editor is given.
pub type Sliced {
  pub readonly output: Text,
  pub readonly full: Program,
  pub readonly text: Text,
  short: Program,
}
  claim reproduces(@full.body, @short.body, @output)

pub data NoSuchTable { known: List<Text> }

pub fn cut(script: Str, script_name: Str, output: Str) -> Sliced {
  claim if succeeds { result.output == output }
  claim if succeeds { identical(result.full, expansion.parse(script)) }
  claim if succeeds { identical(result.short, expansion.parse(result.text)) }

  nodes = outline.parse(script)
  full = expansion.expand(nodes)
  kept = selection.select(full, output) else fail NoSuchTable { known: full.table_names.keys() }
  text = listing.write(nodes, kept, script_name, output)
  short = expansion.parse(text) catch e { panic("the slice can be read back, but: {e.message}") }
  if not is_faithful(full.body, short.body, kept.sites, output) {
    panic("the selection keeps all that the table depends on")
  }

  Sliced { output, full, short, text }
}

pub type Comparison = same(List<Frozen<Panel>>) | never_made | different

// Runs both versions. Fails if the full one does.
pub fn Sliced.compare(self, files: Files) -> Comparison {
  claim fails == (after_block(@full.body, empty_memory(), files) is none)
  claim if succeeds { result is not :different }

  compare_runs(@full, @short, @output, files)
}

fn compare_runs(full: Program, short: Program, output: Str, files: Files) -> Comparison {
  from_full = machine.run(full, files).output(output) else return :never_made
  from_short = machine.run(short, files).output(output) catch _ { return :different }
  if from_short == from_full { :same(from_full) } else { :different }
}
