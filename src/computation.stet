// Carries out one action. Its result depends on nothing but its inputs and the data files.
import ./appending { Side }
import ./column { Column, missing, normalized }
import ./dataset { Dataset }
import ./evaluation { Scope, as_numbers, is_true }
import ./expression { Expression }
import ./matching { Key, SameKey, match_rows }
import ./needs { can_bring, can_evaluate, can_make }
import ./order { Order, Positions }
import ./panel { Panel, Series, Table }
import ./problem { Problem, problem }
import ./regression
import ./sequence { Sequence }
import ./step { Content, Lookup, Measure, PanelRequest, SortKey, Work }
import ./stored
import ./variable { Inputs, Place, Value }

// The files that a script names. One that can't be read only matters if the script gets to it.
pub type Files = Map<Text, DataFile>
pub type DataFile = readable(Frozen<Dataset>) | unreadable(Text)

// `values` has the value of each variable in `work.reads`.
pub fn compute(work: Work, values: [Frozen<Value>?], files: Files) -> Frozen<Value> {
  // A `save`, or a `load` of saved data, passes the file on as it is.
  claim if succeeds and work.action is :copy_of(place) {
    work.reads.find(place.variable(:file)) is some(at) and identical(values[at], result)
  }

  inputs = Inputs(work.reads, values)
  value: Value = match work.action {
    :load(name) => :file(open(name, files))
    :copy_of(place) => :file(inputs.file(place))
    :append(name) =>
      :file(Frozen.of(appending.stack_files(side(inputs, :current), side(inputs, :saved(name)))))
    :bring(lookup) => :column(stored.whole(bring(lookup, inputs, files)))
    :derive(formula, group_by) => :column(stored.whole(derive(formula, group_by, inputs)))
    :group_keys(keys) => :file(Frozen.of(group_keys(keys, inputs)))
    :measure(formula, keys) =>
      :column(stored.whole(Scope(inputs, keys).evaluate(formula, :per_group)))
    :scalar(formula) => :scalar(Scope(inputs, []).evaluate(formula, :per_group))
    :seed(formula) => :sequence(Sequence(Scope(inputs, []).evaluate(formula, :per_group)))
    :draw => :column(stored.whole(draw(inputs)))
    :advance => :sequence(inputs.sequence().after(inputs.rows().size))
    :test(condition) => :truth(holds(condition, inputs))
    :keep(condition, group_by) => :rows(keep(condition, group_by, inputs))
    :sort(keys) => :order(Order.sorted(Frozen.of(sort(keys, inputs))))
    :add_panel(request) => :panels(Frozen.of(add_panel(request, inputs)))
  }

  Frozen.of(value)
}

fn open(name: Str, files: Files) -> Frozen<Dataset> {
  match files.get(name) else panic("every file that the script names was looked for") {
    :readable(contents) => contents
    :unreadable(reason) => fail problem("can't read \"{name}\": {reason}")
  }
}

fn side(inputs: Inputs, place: Place) -> Side {
  proved require inputs.has(place.variable(:file)), inputs.has(place.variable(:rows))

  Side(inputs.file(place).value, inputs.get(place.variable(:rows)))
}

fn bring(lookup: Lookup, inputs: Inputs, files: Files) -> Column {
  proved require can_bring(inputs, lookup)

  match lookup.source {
    :file(name) => {
      other = open(name, files)
      bring_from(lookup, inputs, column => {
        found = other.columns.get(column) else fail problem("\"{name}\" has no column `{column}`")
        found.values(column)
      }) catch SameKey(twins) {
        fail problem(
          "rows {twins.first + 1} and {twins.second + 1} of the merged file have the same key"
        )
      }
    }
    :saved(name) => {
      rows = inputs.rows(:saved(name))

      // A merge doesn't read the order, so it can't say where the two rows now stand.
      bring_from(
        lookup,
        inputs,
        column => Frozen.of(inputs.column(column, :saved(name)).pick(rows)),
      ) catch SameKey(_) {
        fail problem("two rows of `{name}` have the same key")
      }
    }
  }
}

fn bring_from(
  lookup: Lookup,
  inputs: Inputs,
  their_column: fn(Str) -> Frozen<Column> fails Problem,
) -> Column {
  proved require inputs.has_columns(lookup.keys)

  rows = inputs.rows()
  matches = match_rows(lookup.keys.map(name => {
    Key { name, ours: inputs.column(name).pick(rows), theirs: their_column(name).value }
  }))

  values = their_column(lookup.column).gather(rows.size, at => matches[at])
  spread(values, rows, inputs)
}

fn derive(formula: Expression, group_by: [Text], inputs: Inputs) -> Column {
  proved require inputs.has_columns(group_by), can_evaluate(inputs, formula)

  scope = Scope(inputs, group_by)
  spread(scope.evaluate(formula, :per_row), scope.rows, inputs)
}

// A stored column has a place for each row of the file, and is missing in the dropped ones.
fn spread(values: Column, rows: [Int], inputs: Inputs) -> Column {
  proved require inputs.has(:file)

  var positions = List<Int?>.filled(inputs.file().row_count, none)
  for at, row in rows { positions[row] = at }
  values.gather(positions.size, row => positions[row])
}

fn draw(inputs: Inputs) -> Column {
  proved require inputs.has(:rows), inputs.has(:order), inputs.has(:sequence)

  row_count = inputs.file().row_count
  :numbers(inputs.sequence().draw(row_count, inputs.rows(), inputs.order()))
}

// The order can't decide whether a draw succeeds.
pub proof fn draws_in_any_order(
  work: Work,
  a: [Frozen<Value>?],
  b: [Frozen<Value>?],
  files: Files,
) {
  require work.action is :draw, a.size == work.reads.size, b.size == work.reads.size
  require every at, variable in work.reads { variable is :order or identical(a[at], b[at]) }
  claim if compute(work, a, files) returns _ { compute(work, b, files) returns _ }
}

fn group_keys(keys: [Text], inputs: Inputs) -> Dataset {
  proved require inputs.has_columns(keys)

  scope = Scope(inputs, keys)
  columns = Map.of(keys, name => (copy name, stored.whole(scope.key_values(name))))
  Dataset { row_count: scope.groups.size, columns }
}

fn holds(condition: Expression, inputs: Inputs) -> Bool {
  proved require can_evaluate(inputs, condition)

  answer = Scope(inputs, []).evaluate(condition, :per_group)
  if answer.is_missing(0) {
    fail problem("this condition is missing, so it's neither true nor false")
  }

  is_true(as_numbers(answer)[0])
}

fn keep(condition: Expression, group_by: [Text], inputs: Inputs) -> List<Int> {
  proved require inputs.has_columns(group_by), can_evaluate(inputs, condition)

  scope = Scope(inputs, group_by)
  tests = scope.evaluate(condition, :per_row)
  var kept = List<Int>()
  for at, test in as_numbers(tests) {
    if is_true(test) { kept.push(scope.rows[at]) }
  }

  kept
}

fn sort(keys: [SortKey], inputs: Inputs) -> Positions {
  proved require inputs.has(:file), inputs.has(:order)
  proved require every key in keys { inputs.has(:column(key.column)) }

  var order = inputs.order()
  for key in reverse keys {
    inputs.column(key.column).sort_rows(edit order, key.is_descending)
  }

  order
}

fn add_panel(request: PanelRequest, inputs: Inputs) -> Table {
  proved require inputs.has(:output(request.output)), can_make(inputs, request.content)

  // The new panel goes after all that the table had.
  claim if succeeds {
    result.last.caption == request.caption
      and if inputs.get(:output(request.output)) is some(:panels(had)) {
        result.earlier == had
      } else {
        result.earlier is none
      }
  }

  panel =
    Frozen.of(Panel { caption: request.caption, columns: panel_columns(request.content, inputs) })
  some(:panels(earlier)) = inputs.get(:output(request.output))
    else return Table { earlier: none, last: panel }
  Table { earlier, last: panel }
}

fn panel_columns(content: Content, inputs: Inputs) -> List<Series> {
  proved require can_make(inputs, content)

  match content {
    :summarize(measures, group_by) => summarize(measures, group_by, inputs)
    :list(names) => {
      scope = Scope(inputs, [])
      rows = scope.ordered_groups()[0].map(member => scope.rows[member])
      names.map(name => Series(name, inputs.column(name).pick(rows)))
    }
    :regress(outcome, regressors) => regress(outcome, regressors, inputs)
  }
}

fn summarize(measures: [Measure], group_by: [Text], inputs: Inputs) -> List<Series> {
  proved require if group_by.size > 0 { inputs.has_columns(group_by) }
  proved require every measure in measures { can_evaluate(inputs, measure.expression) }

  scope = Scope(inputs, group_by)
  var columns = group_by.map(name => Series(name, scope.key_values(name)))
  for measure in measures {
    columns.push(Series(measure.label, scope.evaluate(measure.expression, :per_group)))
  }

  columns
}

fn regress(outcome: Text, regressors: [Text], inputs: Inputs) -> List<Series> {
  proved require inputs.has(:column(outcome)), inputs.has_columns(regressors)

  var rows = inputs.rows()
  for name in [outcome] + regressors {
    values = inputs.column(name)
    if values is :texts(_) {
      fail problem("`{name}` holds text, so it can't be in a regression")
    }

    rows.retain(row => not values.is_missing(row))
  }

  ys = numbers_at(inputs.column(outcome).value, rows)
  xs = regressors.map(name => numbers_at(inputs.column(name).value, rows))
  fit = regression.fit(ys, xs) catch e {
    fail problem(match e {
      :too_few_rows => "too few complete rows for this regression: {rows.size}"
      :collinear(at) =>
        "`{regressors[at]}` is collinear with the constant and the columns before it"
    })
  }

  estimates = fit.estimates + [F64(rows.size), fit.r_squared]
  [
    Series("term", :texts(regressors + ["(constant)", "(rows)", "(R squared)"])),
    Series("estimate", :numbers(estimates.map(normalized))),
    Series("std_error", :numbers(fit.standard_errors.map(normalized) + [missing, missing])),
  ]
}

fn numbers_at(values: Column, rows: [Int]) -> List<F64> {
  numbers = as_numbers(values)
  rows.map(row => numbers[row])
}
