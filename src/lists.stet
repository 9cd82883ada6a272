// The lists that loops, merges, collapses and calls are given, and the placeholders that values
// fill.
import scan { Scanner }
import ./problem { problem }
import ./words

pub data Binding { name: Text, value: Text }

// A line that's been split around its list, so that a slice can write it with fewer items.
pub data Loop { variable: Text, items: List<Text> }
pub data Merge { head: Text, items: List<Text> }  // `head` is all that's before the colon.
pub data Collapse { items: List<Text>, keys: Text }

// Splits at the commas that aren't in quotes.
pub fn split_items(text: Str) -> List<Text> {
  var items = List<Text>(), start = 0, is_quoted = false
  for at, byte in text.bytes {
    if byte == '"' { is_quoted = not is_quoted }
    if byte == ',' and not is_quoted {
      items.push(text[start..at].trim())
      start = at + 1
    }
  }

  items.push(text[start..].trim())
  if items.has("") { fail problem("a value is missing from this list") }
  items
}

pub fn split_loop(text: Str) -> Loop {
  var line = scan.new(text)
  words.expect_keyword(edit line, "for")
  variable = words.read_name(edit line, "the loop's variable")
  words.expect_keyword(edit line, "in")
  Loop { variable, items: loop_items(line.rest) }
}

pub fn split_merge(text: Str) -> Merge {
  if text.cut_last(':') is (head, some(columns)) {
    is_in_file_name = head.count("\"") % 2 == 1 and columns.has('"')
    if not is_in_file_name { return Merge { head, items: split_items(columns) } }
  }

  fail problem("expected `:` and the columns to bring in")
}

// A word may have placeholders in it.
const word_bytes = ascii_set_where(c => c is 'a'..='z' | 'A'..='Z' | '0'..='9' | '_' | '{' | '}')

// Splits what follows `collapse` into its measures, and the keys after its `by`. Returns none if
// that can't be done until the placeholders are filled, or if the line has a mistake.
pub fn split_collapse(text: Str) -> Collapse? {
  var line = scan.new(text), items = List<Text>(), start = 0, depth = 0, is_name_next = false
  while line.skip_to_token() is not none {
    at = line.offset()
    token = next_token(edit line)
    if depth == 0 and token == "," and is_name_next { return none }
    if depth == 0 and token is "," | "by" and not is_name_next {
      items.push(text[start..at].trim())
      if items.has("") { return none }
      if token == "by" { return Collapse { items, keys: line.rest.trim() } }
      start = line.offset()
    }

    if token == "(" { depth += 1 }
    if token == ")" { depth -= 1 }

    // A measure or a scalar can be called `by`, or `as`.
    is_name_next = token is "as" | "$" and not is_name_next
  }

  none
}

// Reads a word, a quoted text or one other character.
fn next_token(edit line: Scanner) -> Str {
  start = line.offset()
  if line.eat("\"") {
    _ = line.eat_until('"')
    _ = line.eat("\"")
  } else if line.eat_while(word_bytes).is_empty() {
    _ = line.next()
  }

  line.text_since(start)
}

// Splits a list, and replaces each range such as 1990..1992 with its numbers.
pub fn loop_items(text: Str) -> List<Text> {
  var items = List<Text>()
  for item in split_items(text) {
    if range_ends(item) is some((first, last)) {
      if first > last { fail problem("the range {item} runs backward") }
      for number in first..=last { items.push("{number}") }
    } else {
      items.push(item)
    }
  }

  items
}

fn range_ends(item: Str) -> (Int, Int)? {
  (first, last) = item.cut_text("..")
  (try first.trim().to_int(), try (try last).trim().to_int())
}

// An item's quotes aren't part of its value. So no value has a quote, and filling a placeholder
// can't change which parts of a line are quoted.
pub fn item_value(item: Str) -> Text {
  value = item.strip_prefix("\"")?.strip_suffix("\"") else item
  if value.has('"') {
    fail problem("quotes have to go around the whole of `{item}`")
  }

  value
}

// Replaces each {name} with its value. A later binding hides an earlier one.
pub fn fill(template: Str, bindings: [Binding]) -> Text {
  var filled = "", rest = template
  while rest.cut('{') is (before, some(opened)) {
    (name, some(after)) = opened.cut('}') else fail problem("a `\{` isn't closed")
    binding = bindings.last_where(bound => bound.name == name)
      else fail problem("`\{{name}}` isn't a loop's variable or a parameter here")
    filled.add(before)
    filled.add(binding.value)
    rest = after
  }

  filled + rest
}
