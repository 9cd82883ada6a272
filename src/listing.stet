// Writes out the lines that a selection keeps, each marked with where it came from.
import printf
import ./outline { Node, has_list, has_measures, is_block_of, is_line_of, is_node_of, last_line }
import ./selection { Piece }

// One line of a slice. `line` is its origin.
pub data Entry { line: Int, code: Text, depth: Int, narrowing: Narrowing? = none }

// How much is left of the list of a `for`, a `merge` or a `collapse`, if some of it was cut.
pub data Narrowing { kept: Size, total: Size }

// Each entry is the author's own line, and they're in the author's order, with none repeated.
pub spec fn is_excerpt_of(source: [Str], entries: [Entry]) -> Bool {
  every at, entry in entries {
    is_entry_of(source, entry) and (at == 0 or entries[at - 1].line < entry.line)
  }
}

// Only a `for`, a `merge` or a `collapse` may differ from the line that it names, and then it says
// so. Only a `collapse` may be left with none of its list.
pub spec fn is_entry_of(source: [Str], entry: Entry) -> Bool {
  narrowing = entry.narrowing else return is_line_of(source, entry.line, entry.code)
  1 <= entry.line <= source.size
    and narrowing.kept < narrowing.total
    and (has_measures(source[entry.line - 1])
      or (has_list(source[entry.line - 1]) and narrowing.kept > 0))
}

// Every slice begins with this, which is how `-o` knows that it may replace one.
pub const slice_opening: Str = "# Table "

// The marks line up, except after lines that are longer than this.
const widest_aligned_line = 72

pub fn write(entries: [Entry], loaded_columns: [Text], script_name: Str, output: Str) -> Text {
  width = entries
      .map(entry => entry.indented().char_count())
      .filter(size => size <= widest_aligned_line)
      .max()
    else 0

  var text = "{slice_opening}{output}, sliced from {printf.replace_control_chars(script_name)}\n"
  if not loaded_columns.is_empty() {
    text.add("# Columns taken from loaded data: {loaded_columns.join(", ")}\n")
  }

  for entry in entries {
    text.add("{entry.indented().pad_end(width)}  # line {entry.line}")
    if entry.narrowing is some(list) { text.add(", keeping {list.kept} of {list.total}") }
    text.add("\n")
  }

  text
}

fn Entry.indented(self) -> Text { "  ".repeat(@depth) + @code }

// Returns the lines that these pieces keep.
pub fn excerpt(script: [Node], pieces: Set<Piece>, source: ProofOnly<[Str]>) -> List<Entry> {
  proved require is_block_of(source, script, 0)
  claim is_excerpt_of(source, result)

  var entries = List<Entry>()
  add_block(edit entries, script, pieces, 0, source, proof_only(0))
  entries
}

spec fn ends_by(entries: [Entry], line: Int) -> Bool {
  entries.size == 0 or entries[entries.size - 1].line <= line
}

// `start` is the number of the line before the block.
fn add_block(
  edit entries: List<Entry>,
  nodes: [Node],
  pieces: Set<Piece>,
  depth: Int,
  source: ProofOnly<[Str]>,
  start: ProofOnly<Int>,
) {
  proved require is_block_of(source, nodes, start)
  proved require is_excerpt_of(source, entries), ends_by(entries, start)
  claim is_excerpt_of(source, entries) and ends_by(entries, last_line(nodes, start))

  for at, node in nodes {
    invariant is_excerpt_of(source, entries) and ends_by(entries, last_line(nodes[..at], start))

    prove is_node_of(source, node)
    entries.push(opening(node, pieces, depth) else continue)
    add_block(edit entries, node.body, pieces, depth + 1, source, proof_only(node.line))
    if node.else_line is some(line)
        and node.else_body.any(inner => opening(inner, pieces, depth + 1) is not none) {
      entries.push(Entry { line, code: "else", depth })
      add_block(edit entries, node.else_body, pieces, depth + 1, source, proof_only(line))
    }

    if node.end_line is some(line) { entries.push(Entry { line, code: "end", depth }) }
  }
}

// Returns a node's own line, or none if the node is cut.
fn opening(node: Node, pieces: Set<Piece>, depth: Int) -> Entry? {
  claim if result is some(entry) {
    entry.line == node.line
      and if entry.narrowing is some(list) {
        list.kept < list.total
          and (node.form is :collapse(some(_))
            or (node.form is :each(some(_)) | :merge(some(_)) and list.kept > 0))
      } else {
        entry.code == node.text
      }
  }

  whole = Entry { line: node.line, code: node.text, depth }
  match node.form {
    :each(some(list)) => narrowed(whole, "for {list.variable} in", list.items, pieces)
    :merge(some(list)) => narrowed(whole, "{list.head}:", list.items, pieces)
    :collapse(some(list)) => narrowed_collapse(whole, list.items, list.keys, pieces)
    else => if pieces.has(Piece { line: node.line }) { whole } else { none }
  }
}

fn kept_items(items: [Text], line: Int, pieces: Set<Piece>) -> List<Text> {
  var kept = List<Text>()
  for item, text in items {
    if pieces.has(Piece { line, item }) { kept.push(text) }
  }

  kept
}

fn narrowed(take whole: Entry, head: Str, items: [Text], pieces: Set<Piece>) -> Entry? {
  kept = kept_items(items, whole.line, pieces)
  if kept.is_empty() { return none }
  if kept.size == items.size { return whole }
  Entry {
    ..whole,
    code: "{head} {with_ranges(kept).join(", ")}",
    narrowing: Narrowing { kept: kept.size, total: items.size },
  }
}

// A collapse still has work to do with no measures, so its line is a piece too.
fn narrowed_collapse(take whole: Entry, items: [Text], keys: Str, pieces: Set<Piece>) -> Entry? {
  if not pieces.has(Piece { line: whole.line }) { return none }
  kept = kept_items(items, whole.line, pieces)
  if kept.size == items.size { return whole }
  measures = if kept.is_empty() { "" } else { "{kept.join(", ")} " }
  Entry {
    ..whole,
    code: "collapse {measures}by {keys}",
    narrowing: Narrowing { kept: kept.size, total: items.size },
  }
}

// Writes each run of consecutive whole numbers as a range.
fn with_ranges(items: [Text]) -> List<Text> {
  var joined = List<Text>(), start = 0
  for at, item in items {
    if items.get(at + 1) is some(next) and follows(item, next) { continue }
    joined.push(if start == at { copy item } else { "{items[start]}..{item}" })
    start = at + 1
  }

  joined
}

// A range wouldn't give back a spelling such as 07, or a number that's too large for an Int.
fn follows(item: Str, next: Str) -> Bool {
  number = item.to_int() else return false
  item == "{number}" and number.checked_add(1) is some(after) and next == "{after}"
}

expect with_ranges(["-1", "0", "1", "3", "a", "07", "8", "9"]) == ["-1..1", "3", "a", "07", "8..9"]
