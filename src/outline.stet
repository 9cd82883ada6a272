// A script as its author wrote it: a tree of lines, without their comments.
part proofs/outline

import scan { Scanner }
import ./lists
import ./problem { ScriptError, problem }
import ./words { eat_keyword, max_nesting }

pub data Node {
  line: Int,
  text: Text,
  form: Form,
  body: List<Node> = [],
  else_line: Int? = none,
  else_body: List<Node> = [],
  end_line: Int? = none,
}

pub type Form =
  | step
  | branch(condition: Text)
  | repeat(condition: Text)
  | preserve
  | procedure(name: Text, parameters: List<Text>)
  | call(target: Text)
  // These hold none if the line can't be split as it's written. It's then read once its
  // placeholders are filled, and is kept or cut whole.
  | each(lists.Loop?)
  | merge(lists.Merge?)
  | collapse(lists.Collapse?)
  // The line is wrong whatever its placeholders hold. In a procedure, that waits for a call.
  | mistake(message: Text, has_body: Bool)

data Line { number: Int, text: Str }

// Whether this is the code on the line with this number. `source` has the code of every line.
pub spec fn is_line_of(source: [Str], number: Int, code: Str) -> Bool {
  1 <= number <= source.size and source[number - 1] == code
}

// The nodes have the source's own lines, in its order, and all of those come after line `start`.
pub spec fn is_block_of(source: [Str], nodes: [Node], start: Int) -> Bool {
  start <= last_line(nodes, start) and every at, node in nodes {
    last_line(nodes[..at], start) < node.line and is_node_of(source, node)
  }
}

pub spec fn is_node_of(source: [Str], node: Node) -> Bool {
  body_end = last_line(node.body, node.line)
  is_line_of(source, node.line, node.text)
    and (if node.form is :each(some(_)) | :merge(some(_)) { has_list(node.text) } else { true })
    and (if node.form is :collapse(some(_)) { has_measures(node.text) } else { true })
    and is_block_of(source, node.body, node.line)
    and match (node.else_line, node.end_line) {
      (none, none) => node.body.size == 0
      (some(_), none) => false
      (none, some(end)) => body_end < end and is_line_of(source, end, "end")
      (some(middle), some(end)) => body_end < middle
        and is_line_of(source, middle, "else")
        and is_block_of(source, node.else_body, middle)
        and last_line(node.else_body, middle) < end
        and is_line_of(source, end, "end")
    }
}

// Whether this is a `for` or a `merge` whose list can be split as it's written.
pub spec fn has_list(code: Str) -> Bool {
  if code.size > Size.max_items() { return false }  // No real line is this long.
  if parse_form(code) returns form { return form is :each(some(_)) | :merge(some(_)) }
  false
}

// The same, for a `collapse` and its measures.
pub spec fn has_measures(code: Str) -> Bool {
  if code.size > Size.max_items() { return false }
  if parse_form(code) returns form { return form is :collapse(some(_)) }
  false
}

// Where these nodes end, or `start` if there are none.
pub spec fn last_line(nodes: [Node], start: Int) -> Int {
  last = nodes.last() else return start
  last.end_line else last.line
}

pub fn parse(script: Str) -> List<Node> {
  claim if succeeds { is_block_of(code_by_line(script), result, 0) }

  check_line_endings(script)
  source = code_by_line(script)
  var lines = code_lines(source)
  nodes = parse_block(edit lines, false, proof_only(source), proof_only(0)) catch TooDeep {} {
    line = if lines.first() is some(next) { next.number } else { source.size }
    fail ScriptError { line, message: words.too_deep().message }
  }

  if lines.first() is some(stray) {
    fail ScriptError { line: stray.number, message: "this `{stray.text}` has no block to close" }
  }

  nodes
}

// An editor starts a new line after a lone CR, so what looks like a statement could be in a
// comment.
fn check_line_endings(script: Str) {
  if script.lines().find_where(line => line.trim_end().has('\r')) is some(index) {
    fail ScriptError { line: index + 1, message: "a line has to end with LF or CR LF, not just CR" }
  }
}

// Returns each line without its comment and indentation. So one that has no code is empty.
pub fn code_by_line(script: Str) -> List<Str> {
  // The claims about origins count lines by this list, so it mustn't skip or move any.
  spec lines = script.trim_prefix("\u{feff}").lines()
  claim result.size == lines.size
  claim every at, line in lines { result[at] == without_comment(line).trim() }

  script.trim_prefix("\u{feff}").lines().map(line => without_comment(line).trim())
}

fn code_lines(source: [Str]) -> Deque<Line> {
  claim if succeeds { are_lines_of(source, result.items(), 0) }

  var lines = Deque<Line>()
  for index, text in source {
    invariant every line in lines.items() { line.number <= index }

    // These lines are copied into the slice, where such a character could hide one from its reader.
    if text.chars.any(c => c != '\t' and c.is_unsafe_to_print()) {
      fail ScriptError { line: index + 1, message: "this line has a control character" }
    }

    if not text.is_empty() { lines.push_back(Line { number: index + 1, text }) }
  }

  lines
}

fn without_comment(line: Str) -> Str {
  claim result == line or line.starts_with("{result}#")

  var is_quoted = false
  for at, byte in line.bytes {
    if byte == '"' { is_quoted = not is_quoted }
    if byte == '#' and not is_quoted { return line[..at] }
  }

  line
}

// Stops before an `else` or an `end`. `start` is the number of the line before the block.
fn parse_block(
  edit lines: Deque<Line>,
  is_in_procedure: Bool,
  source: ProofOnly<[Str]>,
  start: ProofOnly<Int>,
) -> List<Node> {
  max_depth max_nesting
  proved require are_lines_of(source, lines.items(), start)
  claim if succeeds {
    is_block_of(source, result, start)
      and are_lines_of(source, lines.items(), last_line(result, start))
  }

  var nodes = List<Node>()
  while lines.first() is some(next) and next.text is not "else" | "end" {
    invariant are_lines_of(source, lines.items(), last_line(nodes, start))

    line = lines.pop_front() else panic("there's a first line")
    form = parse_form(line.text)
    if form is :mistake(message, _) and not is_in_procedure {
      fail ScriptError { line: line.number, message }
    }

    var node = Node { line: line.number, text: line.text, form }
    if form.has_body() {
      is_inside = is_in_procedure or form is :procedure(_, _)
      node.body = parse_block(edit lines, is_inside, source, proof_only(line.number))
      if form is :branch(_) { node.else_line = eat_line(edit lines, "else") }
      if node.else_line is some(number) {
        node.else_body = parse_block(edit lines, is_inside, source, proof_only(number))
      }

      node.end_line = eat_line(edit lines, "end")
      if node.end_line is none {
        fail ScriptError { line: node.line, message: "this block has no `end`" }
      }
    }

    nodes.push(node)
  }

  nodes
}

// Takes the next line if it's just this word, and returns its number.
fn eat_line(edit lines: Deque<Line>, word: Str) -> Int? {
  if lines.first()?.text == word { lines.pop_front()?.number } else { none }
}

fn Form.has_body(self) -> Bool {
  match self {
    :step | :call(_) | :merge(_) | :collapse(_) => false
    :branch(_) | :repeat(_) | :preserve | :each(_) | :procedure(_, _) => true
    :mistake(_, has_body) => has_body
  }
}

fn parse_form(text: Str) -> Form {
  var line = scan.new(text)
  if eat_keyword(edit line, "if") { return :branch(line.rest) }
  if eat_keyword(edit line, "while") { return :repeat(line.rest) }
  if eat_keyword(edit line, "call") { return :call(line.rest) }
  if eat_keyword(edit line, "proc") {
    return parse_procedure(edit line) catch e { :mistake(e.message, true) }
  }

  // A list that can't be split now may still be right once its placeholders are filled.
  if eat_keyword(edit line, "for") {
    return Form.each(lists.split_loop(text)) catch e {
      if text.has('{') { :each(none) } else { :mistake(e.message, true) }
    }
  }

  if eat_keyword(edit line, "merge") {
    return Form.merge(lists.split_merge(text)) catch e {
      if text.has('{') { :merge(none) } else { :mistake(e.message, false) }
    }
  }

  // Splitting a collapse doesn't explain its mistakes. Those are found when it's read whole.
  if eat_keyword(edit line, "collapse") { return :collapse(lists.split_collapse(line.rest)) }
  if text == "preserve" { :preserve } else { :step }
}

fn parse_procedure(edit line: Scanner) -> Form {
  name = words.read_name(edit line, "a procedure's name")
  words.expect_symbol(edit line, "(")
  parameters = if line.skip_to_token() == ')' {
    []
  } else {
    words.read_names(edit line, "a parameter")
  }

  words.expect_symbol(edit line, ")")
  words.expect_end(edit line)
  if Set.of(parameters).size < parameters.size { fail problem("two parameters have the same name") }
  :procedure(name, parameters)
}
