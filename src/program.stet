// A script in the form that's run.
import ./outline { Node }
import ./problem { Problem, ScriptError }
import ./step { Step, Work }

// `table_names` and `file_names` have those that the script names, whether or not a run gets there.
pub data Program {
  body: List<Statement> = [],
  sites: List<Site> = [],
  table_names: Set<Text> = Set(),
  file_names: Set<Text> = Set(),
}

// `site` is a position in the program's `sites`.
pub data Statement { site: Size, kind: Kind }

pub type Kind =
  | step(Step)
  | branch(Work, List<Statement>, List<Statement>)
  | repeat(Work, List<Statement>)
  | preserve(List<Statement>)

// Where a statement came from.
pub data Site { line: Int }

pub fn parse(text: Str) -> Program { expand(outline.parse(text)) }

pub fn expand(nodes: [Node]) -> Program {
  var expanded = Program {}
  body = expanded.expand_block(nodes)
  Program { ..expanded, body }
}

pub fn Program.error_at(self, site: Size, message: Str) -> ScriptError {
  ScriptError { line: @sites[site].line, message }
}

fn Program.expand_block(edit self, nodes: [Node]) -> List<Statement> {
  var block = List<Statement>()
  for node in nodes {
    site = @sites.size
    @sites.push(Site { line: node.line })
    kind = @expand_node(node) catch Problem(e) { fail @error_at(site, e.message) }
    block.push(Statement { site, kind })
  }

  block
}

fn Program.expand_node(edit self, node: Node) -> Kind {
  match node.form {
    :step => @noted(step.parse(node.text))
    :branch(condition) =>
      :branch(step.parse_test(condition), @expand_block(node.body), @expand_block(node.else_body))
    :repeat(condition) => :repeat(step.parse_test(condition), @expand_block(node.body))
    :preserve => :preserve(@expand_block(node.body))
  }
}

// Records the table or the file that a step names.
fn Program.noted(edit self, take parsed: Step) -> Kind {
  if parsed.target is :output(name) { @table_names.add(name) }
  if parsed.work.action is :load(name) { @file_names.add(name) }
  :step(parsed)
}
