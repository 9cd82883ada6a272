// Cuts a script down to one table's own script.
import ./computation { Files }
import ./equivalence { is_cut_from, is_faithful, reproduces }
import ./expansion
import ./listing { is_excerpt_of }
import ./machine
import ./meaning { after_block, empty_memory, table_made }
import ./outline { code_by_line }
import ./panel { Panel }
import ./program { Program }
import ./selection

// `short` is `text` as it's read back, so that what's run is what the editor is given.
pub type Sliced {
  pub readonly output: Text,
  pub readonly full: Program,
  pub readonly text: Text,
  short: Program,
  origins: List<Int>,  // The author's number for each line of `text` that's below its header.
}
  claim expansion.parse(@text) returns _ and identical(@short, expansion.parse(@text))
  claim reproduces(@full.body, @short.body, @output)
  claim is_cut_from(@short.body, @full.body)

pub data NoSuchTable { known: List<Text> }

pub fn cut(script: Str, script_name: Str, output: Str) -> Sliced {
  claim if succeeds { result.output == output }
  claim if succeeds { identical(result.full, expansion.parse(script)) }
  claim if succeeds {
    any listing.write(entries, _, _, _) returned text {
      text == result.text and is_excerpt_of(code_by_line(script), entries)
    }
  }

  nodes = outline.parse(script)
  full = expansion.expand(nodes)
  kept = selection.select(full, output) else fail NoSuchTable { known: full.table_names.keys() }
  entries = listing.excerpt(nodes, kept.pieces, proof_only(code_by_line(script)))
  text = listing.write(entries, kept.loaded_columns, script_name, output)
  short = expansion.parse(text) catch e { panic("the slice can be read back, but: {e.message}") }
  if not is_faithful(full.body, short.body, kept.sites, output, kept.looped) {
    panic("the selection keeps all that the table depends on")
  }

  Sliced { output, full, short, text, origins: entries.map(entry => entry.line) }
}

pub type Comparison = same(List<Frozen<Panel>>) | never_made | different

// Runs both versions. Fails if the full one does.
pub fn Sliced.compare(self, files: Files) -> Comparison {
  spec from_full = table_made(@full.body, files, @output)
  spec from_short = table_made(@short.body, files, @output)
  claim fails == (after_block(@full.body, empty_memory(), files) is none)
  claim if succeeds { result is not :different }
  claim if succeeds { (result is :never_made) == (from_full is none) }
  claim if succeeds and result is :same(panels) { from_full == panels and from_short == panels }

  // The answers above are also true of a slice that's never run, since it's proved to agree.
  claim if succeeds and result is :same(_) { was_run(@full, files) and was_run(@short, files) }

  compare_runs(@full, @short, @output, files)
}

// Runs just the slice. Returns its table, or none if it never gets there. If it fails, the error
// has the author's line numbers.
pub fn Sliced.run_alone(self, files: Files) -> List<Frozen<Panel>>? {
  claim fails == (after_block(@short.body, empty_memory(), files) is none)
  claim if succeeds { result == table_made(@short.body, files, @output) }

  header_size = @text.lines().size - @origins.size
  short = @short.renumbered(line => @origins[line - header_size - 1])
  machine.run(short, files).output(@output)
}

spec fn was_run(script: Program, files: Files) -> Bool {
  any machine.run(given, supplied) returned _ {
    identical(given, script) and identical(supplied, files)
  }
}

// This takes any two programs, so its claims can't lean on the proof that they agree.
fn compare_runs(full: Program, short: Program, output: Str, files: Files) -> Comparison {
  spec from_full = table_made(full.body, files, output)
  spec from_short = table_made(short.body, files, output)
  claim fails == (after_block(full.body, empty_memory(), files) is none)
  claim if succeeds {
    match result {
      :same(panels) => from_full == panels and from_short == panels
      :never_made => from_full is none
      :different => from_full is not none and from_short != from_full
    }
  }

  expected = machine.run(full, files).output(output) else return :never_made
  actual = machine.run(short, files).output(output) catch _ { return :different }
  if actual == expected { :same(expected) } else { :different }
}
