// Turns an outline into a program, by unrolling each `for` and copying in the body of each call.
// After that, every statement names its columns outright.
import scan
import ./lists { Binding, Collapse, Loop, Merge, fill, item_value }
import ./outline { Node }
import ./problem { Problem, ScriptError, problem }
import ./program { Kind, Program, Site, Statement }
import ./step { Step }
import ./step_parser { CollapseSteps }
import ./words { max_nesting }

// `procedures` has the position in `script` of each one that's been defined so far.
type Expander { script: [Node], procedures: Map<Text, Int> = Map(), expanded: Program = Program {} }

pub fn parse(text: Str) -> Program { expand(outline.parse(text)) }

pub fn expand(script: [Node]) -> Program {
  var expander = Expander { script }, body = List<Statement>()
  for at, node in script {
    if node.form is :procedure(name, _) {
      if expander.procedures.has(name) {
        fail ScriptError { line: node.line, message: "`{name}` is already defined" }
      }

      expander.procedures[name] = at
    } else {
      statements = expander.expand_block(script[at..at + 1], none, []) catch TooDeep {} {
        fail ScriptError { line: node.line, message: words.too_deep().message }
      }

      body.append(statements)
    }
  }

  Program { ..expander.expanded, body }
}

fn Expander.expand_block(
  edit self,
  nodes: [Node],
  parent: Size?,
  bindings: [Binding],
) -> List<Statement> {
  max_depth max_nesting

  var block = List<Statement>()
  for node in nodes {
    place = Site { line: node.line, parent }
    statements = @expand_node(node, place, bindings) catch Problem(e) {
      fail @expanded.error_at(place, e.message)
    }

    block.append(statements)
  }

  block
}

fn Expander.expand_node(
  edit self,
  node: Node,
  place: Site,
  bindings: [Binding],
) -> List<Statement> {
  match node.form {
    :step | :merge(none) | :collapse(none) => {
      steps = step_parser.parse(fill(node.text, bindings))
      site = @add_site(place)
      steps.map(parsed => Statement { site, kind: @noted(parsed) })
    }
    :branch(condition) => {
      test = step_parser.parse_test(fill(condition, bindings))
      site = @add_site(place)
      yes = @expand_block(node.body, site, bindings)
      no = @expand_block(node.else_body, site, bindings)
      [Statement { site, kind: :branch(test, yes, no) }]
    }
    :repeat(condition) => {
      test = step_parser.parse_test(fill(condition, bindings))
      site = @add_site(place)
      [Statement { site, kind: :repeat(test, @expand_block(node.body, site, bindings)) }]
    }
    :preserve => {
      site = @add_site(place)
      [Statement { site, kind: :preserve(@expand_block(node.body, site, bindings)) }]
    }
    :each(none) => {
      list = lists.split_loop(fill(node.text, bindings))
      list.items.flat_map(value => @expand_pass(list.variable, value, node.body, place, bindings))
    }
    :each(some(list)) => @expand_each(list, node.body, place, bindings)
    :merge(some(list)) => @expand_merge(list, place, bindings)
    :collapse(some(list)) => @expand_collapse(list, place, bindings)
    :call(target) => @expand_call(fill(target, bindings), place)
    :procedure(_, _) => fail problem("a procedure can't be defined inside a block")
    :mistake(message, _) => fail ScriptError { line: node.line, message }
  }
}

fn Expander.expand_each(
  edit self,
  list: Loop,
  body: [Node],
  place: Site,
  bindings: [Binding],
) -> List<Statement> {
  var passes = List<Statement>()
  for item, template in list.items {
    // A placeholder may stand for a whole list.
    for value in lists.loop_items(fill(template, bindings)) {
      passes.append(@expand_pass(list.variable, value, body, Site { ..place, item }, bindings))
    }
  }

  passes
}

fn Expander.expand_pass(
  edit self,
  name: Str,
  value: Str,
  body: [Node],
  place: Site,
  bindings: [Binding],
) -> List<Statement> {
  site = @add_site(Site { ..place, context: "{name} = {value}" })
  @expand_block(body, site, bindings + [Binding { name, value: item_value(value) }])
}

fn Expander.expand_merge(
  edit self,
  list: Merge,
  place: Site,
  bindings: [Binding],
) -> List<Statement> {
  head = fill(list.head, bindings)
  var steps = List<Statement>()
  for item, template in list.items {
    for parsed in step_parser.parse_merge(head, fill(template, bindings)) {
      steps.push(Statement { site: @add_site(Site { ..place, item }), kind: @noted(parsed) })
    }
  }

  steps
}

fn Expander.expand_collapse(
  edit self,
  list: Collapse,
  place: Site,
  bindings: [Binding],
) -> List<Statement> {
  items = list.items.map(item => fill(item, bindings))
  keys = fill(list.keys, bindings)
  collapse = CollapseSteps(items.map(item => step_parser.parse_collapse_item(item)), keys)
  site = @add_site(place)
  var steps: List<Statement> = [Statement { site, kind: :step(collapse.start) }]
  for item, measures in collapse.by_item {
    inner = @add_site(Site { line: place.line, parent: site, item })
    for measure in measures { steps.push(Statement { site: inner, kind: :step(measure) }) }
  }

  steps + [Statement { site, kind: :step(collapse.finish) }]
}

fn Expander.expand_call(edit self, target: Str, place: Site) -> List<Statement> {
  (name, arguments) = parse_call(target)
  script = @script

  // A procedure can't call itself or a later one, so the copying always ends.
  some(at) = @procedures.get(name) else fail undefined(name)
  procedure = script[at]
  if procedure.end_line is some(end) and end > place.line { fail undefined(name) }

  :procedure(_, parameters) = procedure.form else panic("`procedures` leads only to procedures")
  if arguments.size != parameters.size {
    fail problem("`{name}` takes {parameters.size.with_noun("argument", "arguments")}")
  }

  context = "in {name}({arguments.join(", ")})"
  site = @add_site(Site { ..place, context, procedure_line: procedure.line })
  bindings = List.filled_by(parameters.size, position => {
    Binding { name: parameters[position], value: item_value(arguments[position]) }
  })

  @expand_block(procedure.body, site, bindings)
}

fn undefined(name: Str) -> Problem { problem("no procedure `{name}` ends above this line") }

fn parse_call(target: Str) -> (Text, List<Text>) {
  var line = scan.new(target)
  name = words.read_name(edit line, "a procedure's name")
  words.expect_symbol(edit line, "(")
  inside = line.rest.strip_suffix(")") else fail problem("expected `)` at the end of the line")
  (name, if inside.is_blank() { [] } else { lists.split_items(inside) })
}

fn Expander.add_site(edit self, take site: Site) -> Size {
  @expanded.sites.push(site)
  @expanded.sites.size - 1
}

// Records the table or the file that a step names.
fn Expander.noted(edit self, take parsed: Step) -> Kind {
  if parsed.target is :output(name) { @expanded.table_names.add(name) }
  if parsed.work.action is :load(name) { @expanded.file_names.add(name) }
  if parsed.work.action is :bring(lookup) and lookup.source is :file(name) {
    @expanded.file_names.add(name)
  }

  :step(parsed)
}
