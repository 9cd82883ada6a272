// Reads a statement, once its placeholders are filled, as the steps that carry it out.
import scan { Scanner }
import ./expression { Expression }
import ./lists
import ./problem { problem }
import ./step { Action, Content, Lookup, Measure, PanelRequest, SortKey, Source, Step, Work }
import ./variable { Variable }
import ./words { eat_keyword, expect_keyword, expect_symbol, expected, read_name }

// A statement that takes several steps puts its data together under this saved name, which no
// script can write.
const scratch = ""

// The steps of one line are kept or cut together.
pub fn parse(text: Str) -> List<Step> {
  var line = scan.new(text)
  if eat_keyword(edit line, "collapse") { return parse_collapse(edit line) }
  if eat_keyword(edit line, "merge") {
    // The whole list is one item. It's spaced evenly, since a message may quote the rest of it.
    merge = lists.split_merge(text)
    return parse_merge(merge.head, merge.items.join(", "))
  }

  actions = if eat_keyword(edit line, "append") {
    parse_append(edit line)
  } else if eat_keyword(edit line, "draw") {
    parse_draw(edit line)
  } else {
    [parse_action(edit line)]
  }

  words.expect_end(edit line)
  actions.map(((target, action)) => Step { target, work: Work(action) })
}

// Parses the condition of an `if` or a `while`.
pub fn parse_test(text: Str) -> Work {
  var line = scan.new(text)
  condition = expression.parse(edit line)
  words.expect_end(edit line)
  Work(:test(condition))
}

// Parses what's before the colon of a `merge`, and one item of its list, which may have several
// columns. Each is brought in by a step of its own, so that a slice can do without the others.
pub fn parse_merge(head: Str, column_list: Str) -> List<Step> {
  var line = scan.new(head)
  expect_keyword(edit line, "merge")
  source = parse_source(edit line)
  expect_keyword(edit line, "on")
  keys = parse_columns(edit line)
  words.expect_end(edit line)

  parse_column_list(column_list).map(column => {
    check_new_column(column)
    if keys.has(column) {
      fail problem("`{column}` is a key, so it can't be brought in too")
    }

    Step { target: :column(column), work: Work(:bring(Lookup { source, keys, column })) }
  })
}

// The new dataset is put together on the side, so that every measure sees the data as it was. Each
// measure is a step of its own, so that a slice can do without the others.
pub data CollapseSteps { start: Step, by_item: List<List<Step>>, finish: Step }

// `items` has the measures that each item of the list stands for, and `key_list` follows the `by`.
pub fn CollapseSteps.new(items: [List<Measure>], key_list: Str) -> CollapseSteps {
  keys = parse_column_list(key_list)
  check_distinct(keys + items.flat_map(measures => measures.map(measure => copy measure.label)))
  CollapseSteps {
    start: Step { target: :saved(scratch, :file), work: Work(:group_keys(keys)) },
    by_item: items.map(measures => measures.map(measure => Step {
      target: :saved(scratch, :column(measure.label)),
      work: Work(:measure(measure.expression, keys)),
    })),
    finish: Step { target: :file, work: Work(:copy_of(:saved(scratch))) },
  }
}

// An item that was a placeholder may stand for any number of measures, or none.
pub fn parse_collapse_item(text: Str) -> List<Measure> {
  if text.is_blank() { return [] }
  var line = scan.new(text)
  measures = parse_named_measures(edit line)
  words.expect_end(edit line)
  measures
}

// In a collapse that's kept or cut whole, all the measures are one item.
fn parse_collapse(edit line: Scanner) -> List<Step> {
  var measures = List<Measure>()
  if not eat_keyword(edit line, "by") {
    measures = parse_named_measures(edit line)
    expect_keyword(edit line, "by")
  }

  steps = CollapseSteps([measures], line.rest)
  [steps.start] + steps.by_item[0] + [steps.finish]
}

fn parse_named_measures(edit line: Scanner) -> List<Measure> {
  var measures = List<Measure>()
  loop {
    measured = expression.parse(edit line)
    if not eat_keyword(edit line, "as") {
      fail problem("each measure of a collapse needs `as` and a name")
    }

    label = read_name(edit line, "a column's name")
    check_new_column(label)
    measures.push(Measure { label, expression: measured })
    if not line.eat_token(",") { return measures }
  }
}

fn check_distinct(names: [Text]) {
  var seen = Set<Text>()
  for name in names {
    if not seen.add(name) {
      fail problem("`{name}` is repeated among this collapse's keys and measures")
    }
  }
}

fn parse_action(edit line: Scanner) -> (Variable, Action) {
  if eat_keyword(edit line, "load") {
    match parse_source(edit line) {
      :file(name) => (:file, :load(name))
      :saved(name) => (:file, :copy_of(:saved(name)))
    }
  } else if eat_keyword(edit line, "save") {
    (:saved(read_name(edit line, "a name for the data"), :file), :copy_of(:current))
  } else if eat_keyword(edit line, "derive") {
    name = read_name(edit line, "a column's name")
    check_new_column(name)
    (:column(name), :derive(parse_assigned(edit line), parse_grouping(edit line)))
  } else if eat_keyword(edit line, "replace") {
    name = read_name(edit line, "a column's name")
    value = parse_assigned(edit line)
    replaced = Expression.choose(parse_if(edit line), value, :column(name))
    (:column(name), :derive(replaced, parse_grouping(edit line)))
  } else if eat_keyword(edit line, "let") {
    expect_symbol(edit line, "$")
    (:scalar(read_name(edit line, "a scalar's name")), :scalar(parse_assigned(edit line)))
  } else if eat_keyword(edit line, "seed") {
    (:sequence, :seed(expression.parse(edit line)))
  } else if eat_keyword(edit line, "keep") {
    (:rows, :keep(parse_if(edit line), parse_grouping(edit line)))
  } else if eat_keyword(edit line, "drop") {
    // Unlike `not`, this keeps a row whose condition is missing.
    is_kept = Expression.choose(parse_if(edit line), :number("0"), :number("1"))
    (:rows, :keep(is_kept, parse_grouping(edit line)))
  } else if eat_keyword(edit line, "sort") {
    expect_keyword(edit line, "by")
    (:order, :sort(parse_sort_keys(edit line)))
  } else if eat_keyword(edit line, "table") {
    request = parse_panel(edit line)
    (:output(request.output), :add_panel(request))
  } else {
    fail expected(edit line, "a statement")
  }
}

fn parse_append(edit line: Scanner) -> List<(Variable, Action)> {
  match parse_source(edit line) {
    :file(name) => [(:saved(scratch, :file), :load(name)), (:file, :append(scratch))]
    :saved(name) => [(:file, :append(name))]
  }
}

fn parse_draw(edit line: Scanner) -> List<(Variable, Action)> {
  name = read_name(edit line, "a column's name")
  check_new_column(name)
  [(:column(name), :draw), (:sequence, :advance)]
}

fn parse_source(edit line: Scanner) -> Source {
  if line.skip_to_token() == '"' { return :file(words.read_quoted(edit line, "a file's name")) }

  // Such a word is a file's name that has lost its quotes.
  if line.rest.words().first() is some(word) and (word.has('.') or word.has('/')) {
    fail expected(edit line, "a file's name in quotes")
  }

  :saved(read_name(edit line, "a file's name in quotes or a saved name"))
}

// An expression would never read such a column, since it takes these words for its own.
fn check_new_column(name: Str) {
  if name is "missing" | "not" {
    fail problem("`{name}` has a meaning of its own, so a column can't be given that name")
  }
}

fn parse_assigned(edit line: Scanner) -> Expression {
  expect_symbol(edit line, "=")
  expression.parse(edit line)
}

fn parse_if(edit line: Scanner) -> Expression {
  expect_keyword(edit line, "if")
  expression.parse(edit line)
}

fn parse_columns(edit line: Scanner) -> List<Text> {
  words.read_names(edit line, "a column's name")
}

fn parse_column_list(text: Str) -> List<Text> {
  var line = scan.new(text)
  columns = parse_columns(edit line)
  words.expect_end(edit line)
  columns
}

fn parse_grouping(edit line: Scanner) -> List<Text> {
  if eat_keyword(edit line, "by") { parse_columns(edit line) } else { [] }
}

fn parse_sort_keys(edit line: Scanner) -> List<SortKey> {
  var keys = List<SortKey>()
  loop {
    column = read_name(edit line, "a column's name")
    keys.push(SortKey { column, is_descending: eat_keyword(edit line, "desc") })
    if not line.eat_token(",") { return keys }
  }
}

fn parse_panel(edit line: Scanner) -> PanelRequest {
  output = read_name(edit line, "a table's name")
  has_caption = line.skip_to_token() == '"'
  caption = if has_caption { words.read_quoted(edit line, "a caption") } else { copy line.rest }
  content: Content = if eat_keyword(edit line, "summarize") {
    :summarize(parse_measures(edit line), parse_grouping(edit line))
  } else if eat_keyword(edit line, "list") {
    :list(parse_columns(edit line))
  } else if eat_keyword(edit line, "regress") {
    outcome = read_name(edit line, "a column's name")
    expect_keyword(edit line, "on")
    :regress(outcome, parse_columns(edit line))
  } else {
    fail expected(edit line, "`summarize`, `list` or `regress`")
  }

  PanelRequest { output, caption, content }
}

fn parse_measures(edit line: Scanner) -> List<Measure> {
  var measures = List<Measure>()
  loop {
    start = line.offset()
    measured = expression.parse(edit line)
    var label = copy line.text_since(start).trim()
    if eat_keyword(edit line, "as") { label = read_name(edit line, "a heading") }
    measures.push(Measure { label, expression: measured })
    if not line.eat_token(",") { return measures }
  }
}
