import ./problem { ScriptError }

test "blocks nest, and comments and blank lines keep the numbering" {
  nodes = parse(
    "\u{feff}# title\r\n\r\nif $a  # why\r\n  load \"#1\" # x\r\nelse\r\n\tpreserve\nend\nend"
  )
  expect nodes == [
    Node {
      line: 3,
      text: "if $a",
      form: :branch(" $a"),
      body: [Node { line: 4, text: `load "#1"`, form: :step }],
      else_line: 5,
      else_body: [Node { line: 6, text: "preserve", form: :preserve, end_line: 7 }],
      end_line: 8,
    },
  ]
}

test "blocks have to match" {
  expect parse("a\nwhile 1\nelse\nend") fails ScriptError {
    line: 2,
    message: "this block has no `end`",
  }

  expect parse("a\nend") fails ScriptError { line: 2, message: "this `end` has no block to close" }
  expect parse("preserve\n".repeat(100_000)) fails ScriptError { line: 501, .. }
}

test "a control character is allowed only in a comment" {
  expect parse("a # \u{1b}[2K").size == 1
  expect parse("load \"\u{1b}[2K\"") fails ScriptError { line: 1, .. }
}

test "a carriage return can't hide a statement in the comment before it" {
  expect parse("load \"a\"\n# Outliers.\rdrop if x > 4\n") fails ScriptError { line: 2, .. }
  expect parse("# Paper\rload \"a\"\rtable t list x\r") fails ScriptError { line: 1, .. }
}
