// A script as its author wrote it: a tree of lines, without their comments.
import scan { Scanner }
import ./lists
import ./problem { ScriptError, problem }
import ./words { eat_keyword, max_nesting }

pub data Node {
  line: Int,
  text: Text,
  form: Form,
  body: List<Node> = [],
  else_line: Int? = none,
  else_body: List<Node> = [],
  end_line: Int? = none,
}

pub type Form =
  | step
  | branch(condition: Text)
  | repeat(condition: Text)
  | preserve
  | each(name: Text, items: List<Text>)
  | procedure(name: Text, parameters: List<Text>)
  | call(target: Text)
  | merge(head: Text, items: List<Text>)

data Line { number: Int, text: Str }

pub fn parse(script: Str) -> List<Node> {
  var lines = code_lines(script)
  nodes = parse_block(edit lines) catch TooDeep {} {
    line = if lines.first() is some(next) { next.number } else { script.lines().size }
    fail ScriptError { line, message: words.too_deep().message }
  }

  if lines.first() is some(stray) {
    fail ScriptError { line: stray.number, message: "this `{stray.text}` has no block to close" }
  }

  nodes
}

fn code_lines(script: Str) -> Deque<Line> {
  var lines = Deque<Line>()
  for index, whole in script.trim_prefix("\u{feff}").lines() {
    text = without_comment(whole).trim()

    // These lines are copied into the slice, where such a character could hide one from its reader.
    if text.chars.any(c => c != '\t' and c.is_unsafe_to_print()) {
      fail ScriptError { line: index + 1, message: "this line has a control character" }
    }

    if not text.is_empty() { lines.push_back(Line { number: index + 1, text }) }
  }

  lines
}

fn without_comment(line: Str) -> Str {
  var is_quoted = false
  for at, byte in line.bytes {
    if byte == '"' { is_quoted = not is_quoted }
    if byte == '#' and not is_quoted { return line[..at] }
  }

  line
}

// Stops before an `else` or an `end`.
fn parse_block(edit lines: Deque<Line>) -> List<Node> {
  max_depth max_nesting

  var nodes = List<Node>()
  while lines.first() is some(next) and next.text is not "else" | "end" {
    line = lines.pop_front() else panic("there's a first line")
    form = parse_form(line.text) catch e {
      fail ScriptError { line: line.number, message: e.message }
    }

    var node = Node { line: line.number, text: line.text, form }
    if form.has_body() {
      node.body = parse_block(edit lines)
      if form is :branch(_) { node.else_line = eat_line(edit lines, "else") }
      if node.else_line is not none { node.else_body = parse_block(edit lines) }
      node.end_line = eat_line(edit lines, "end")
      if node.end_line is none {
        fail ScriptError { line: node.line, message: "this block has no `end`" }
      }
    }

    nodes.push(node)
  }

  nodes
}

// Takes the next line if it's just this word, and returns its number.
fn eat_line(edit lines: Deque<Line>, word: Str) -> Int? {
  if lines.first()?.text == word { lines.pop_front()?.number } else { none }
}

fn Form.has_body(self) -> Bool {
  match self {
    :step | :call(_) | :merge(_, _) => false
    :branch(_) | :repeat(_) | :preserve | :each(_, _) | :procedure(_, _) => true
  }
}

fn parse_form(text: Str) -> Form {
  var line = scan.new(text)
  if eat_keyword(edit line, "if") { return :branch(line.rest) }
  if eat_keyword(edit line, "while") { return :repeat(line.rest) }
  if eat_keyword(edit line, "call") { return :call(line.rest) }
  if eat_keyword(edit line, "for") { return parse_each(edit line) }
  if eat_keyword(edit line, "proc") { return parse_procedure(edit line) }
  if eat_keyword(edit line, "merge") { return parse_merge(text) }
  if text == "preserve" { :preserve } else { :step }
}

fn parse_each(edit line: Scanner) -> Form {
  name = words.read_name(edit line, "the loop's variable")
  words.expect_keyword(edit line, "in")
  :each(name, lists.loop_items(line.rest))
}

fn parse_procedure(edit line: Scanner) -> Form {
  name = words.read_name(edit line, "a procedure's name")
  words.expect_symbol(edit line, "(")
  parameters = if line.skip_to_token() == ')' {
    []
  } else {
    words.read_names(edit line, "a parameter")
  }

  words.expect_symbol(edit line, ")")
  words.expect_end(edit line)
  if Set.of(parameters).size < parameters.size { fail problem("two parameters have the same name") }
  :procedure(name, parameters)
}

fn parse_merge(text: Str) -> Form {
  (head, some(columns)) =
    text.cut_last(':') else fail problem("expected `:` and the columns to bring in")
  :merge(head, lists.split_items(columns))
}
