// Writes out the lines that a selection keeps, each marked with where it came from.
import printf
import ./outline { Node }
import ./selection { Piece, Selection }

data Entry { code: Text, origin: Text }

// The marks line up, except after lines that are longer than this.
const widest_aligned_line = 72

pub fn write(script: [Node], kept: Selection, script_name: Str, output: Str) -> Text {
  var entries = List<Entry>()
  add_block(edit entries, script, kept.pieces, "")
  width = entries
      .map(entry => entry.code.char_count())
      .filter(size => size <= widest_aligned_line)
      .max()
    else 0

  var text = "# Table {output}, sliced from {printf.replace_control_chars(script_name)}\n"
  if not kept.loaded_columns.is_empty() {
    text.add("# Columns taken from loaded data: {kept.loaded_columns.join(", ")}\n")
  }

  for entry in entries {
    text.add("{entry.code.pad_end(width)}  # line {entry.origin}\n")
  }

  text
}

fn add_block(edit entries: List<Entry>, nodes: [Node], pieces: Set<Piece>, indent: Str) {
  for node in nodes {
    entry = opening(node, pieces) else continue
    entries.push(Entry { code: indent + entry.code, origin: entry.origin })
    add_block(edit entries, node.body, pieces, "{indent}  ")
    if node.else_line is some(line)
        and node.else_body.any(inner => opening(inner, pieces) is not none) {
      entries.push(Entry { code: "{indent}else", origin: "{line}" })
      add_block(edit entries, node.else_body, pieces, "{indent}  ")
    }

    if node.end_line is some(line) {
      entries.push(Entry { code: "{indent}end", origin: "{line}" })
    }
  }
}

// Returns a node's own line, or none if the node is cut.
fn opening(node: Node, pieces: Set<Piece>) -> Entry? {
  match node.form {
    :each(name, items) => narrowed(node, "for {name} in", items, pieces)
    :merge(head, items) => narrowed(node, "{head}:", items, pieces)
    :step | :branch(_) | :repeat(_) | :preserve | :procedure(_, _) | :call(_) => if pieces.has(
      Piece { line: node.line }
    ) {
      unchanged(node)
    } else {
      none
    }
  }
}

fn unchanged(node: Node) -> Entry { Entry { code: node.text, origin: "{node.line}" } }

fn narrowed(node: Node, head: Str, items: [Text], pieces: Set<Piece>) -> Entry? {
  var kept = List<Text>()
  for item, text in items {
    if pieces.has(Piece { line: node.line, item }) { kept.push(text) }
  }

  if kept.is_empty() { return none }
  if kept.size == items.size { return unchanged(node) }
  Entry {
    code: "{head} {with_ranges(kept).join(", ")}",
    origin: "{node.line}, keeping {kept.size} of {items.size}",
  }
}

// Writes each run of consecutive whole numbers as a range.
fn with_ranges(items: [Text]) -> List<Text> {
  var joined = List<Text>(), start = 0
  for at, item in items {
    if items.get(at + 1) is some(next) and follows(item, next) { continue }
    joined.push(if start == at { copy item } else { "{items[start]}..{item}" })
    start = at + 1
  }

  joined
}

// A range wouldn't give back a spelling such as 07.
fn follows(item: Str, next: Str) -> Bool {
  item.to_int() is some(number) and item == "{number}" and next == "{i128(number) + 1}"
}

expect with_ranges(["-1", "0", "1", "3", "a", "07", "8", "9"]) == ["-1..1", "3", "a", "07", "8..9"]
