// Evaluates an expression for all the rows, or all the groups of rows, at once.
import ./column { Column, group_rows, missing, normalized }
import ./expression { Arithmetic, Binary, Comparison, Expression, Summary, Unary, Window }
import ./needs { can_evaluate }
import ./problem { problem }
import ./statistics
import ./variable { Inputs }

// The rows that a step works on. A group lists positions in `rows`, in the file's order. Sums are
// taken in that order, so that a sort can't change even their last bit.
pub type Scope {
  pub readonly inputs: Inputs,
  pub readonly rows: List<Int>,
  pub readonly groups: List<List<Int>>,
}

pub type Level = per_row | per_group

pub fn Scope.new(inputs: Inputs, group_by: [Text]) -> Scope {
  proved require if group_by.size > 0 { inputs.has_columns(group_by) }

  // A step that uses only scalars doesn't read the data, and may come before any is loaded.
  rows = if inputs.variables.has(:rows) { inputs.rows() } else { [] }
  keys = group_by.map(name => inputs.column(name).pick(rows))
  Scope { inputs, groups: group_rows(keys, rows.size), rows }
}

pub fn Scope.evaluate(self, expression: Expression, level: Level) -> Column {
  proved require can_evaluate(@inputs, expression)

  // Otherwise there would seem to be no rows, and count() would quietly be 0.
  proved require if level is :per_row { @inputs.has(:rows) }

  count = if level is :per_row { @rows.size } else { @groups.size }
  match expression {
    :number(digits) =>
      :numbers(List.filled(count, digits.to_float() else panic("the parser checked the digits")))
    :missing => {
      if level is :per_row { @check_not_column("missing") }
      :numbers(List.filled(count, missing))
    }
    :text(text) => :texts(List.filled(count, text))
    :scalar(name) => @inputs.scalar(name).gather(count, _ => 0)
    :column(name) => {
      require_rows(name, level)
      @inputs.column(name).pick(@rows)
    }
    :unary(operator, x) => {
      if operator is :invert and level is :per_row { @check_not_column("not") }
      apply_unary(operator, @evaluate(x, level))
    }
    :binary(operator, x, y) => apply_binary(operator, @evaluate(x, level), @evaluate(y, level))
    :choose(condition, x, y) =>
      choose(@evaluate(condition, level), @evaluate(x, level), @evaluate(y, level))
    :summary(summary, x) => @at_level(@summarize(summary, @evaluate(x, :per_row)), level)
    :quantile(x, share) =>
      @at_level(@quantiles(@evaluate(x, :per_row), @evaluate(share, :per_group)), level)
    :window(window, x) => {
      require_rows(window.name, level)
      @slide(window, @evaluate(x, :per_row))
    }
  }
}

// Returns each group's value of a column that the rows are grouped by.
pub fn Scope.key_values(self, name: Str) -> Column {
  proved require @inputs.has(:file), @inputs.has(:column(name))

  @inputs.column(name).pick(@groups.map(members => @rows[members[0]]))
}

// A script can't give a column such a name, but a data file can.
fn Scope.check_not_column(self, word: Str) {
  proved require @inputs.has(:file)

  if @inputs.file().columns.has(word) {
    fail problem("`{word}` is unclear here, since the loaded file has a column of that name")
  }
}

fn require_rows(name: Str, level: Level) {
  if level is :per_group {
    fail problem("`{name}` has a value for each row, so it needs a summary such as mean()")
  }
}

// Gives each row its group's value, if it's rows that are wanted.
fn Scope.at_level(self, take per_group: Column, level: Level) -> Column {
  if level is :per_group { return per_group }
  var group_of = List.filled(@rows.size, 0)
  for group, members in @groups {
    for member in members { group_of[member] = group }
  }

  per_group.pick(group_of)
}

// Returns the groups with their members in the order that the script has sorted them into.
pub fn Scope.ordered_groups(self) -> List<List<Int>> {
  proved require @inputs.has(:file), @inputs.has(:order)

  order = @inputs.order()
  var rank = List.filled(order.size, 0)
  for at, row in order { rank[row] = at }
  @groups.map(members => members.sorted_by(member => rank[@rows[member]]))
}

fn Scope.summarize(self, summary: Summary, x: Column) -> Column {
  proved require if summary is :first | :last { @inputs.has(:file) and @inputs.has(:order) }

  match summary {
    :count => :numbers(@groups.map(members => F64(members.count(at => not x.is_missing(at)))))
    :sum => @reduce(x, (_, values) => statistics.sum(values))
    :mean => @reduce(x, (_, values) => statistics.mean(values))
    :sd => @reduce(x, (_, values) => statistics.standard_deviation(values))
    :min => @reduce(x, (_, values) => values.min_by(value => value) else missing)
    :max => @reduce(x, (_, values) => values.max_by(value => value) else missing)
    :first | :last => {
      groups = @ordered_groups()
      x.gather(groups.size, at => if summary is :first {
        groups[at].first()
      } else {
        groups[at].last()
      })
    }
  }
}

fn Scope.quantiles(self, x: Column, shares: Column) -> Column {
  group_shares = as_numbers(shares)
  if not group_shares.all(share => 0.0 <= share <= 1.0) {
    fail problem("a quantile has to be from 0 to 1")
  }

  @reduce(x, (group, values) => statistics.quantile(values, group_shares[group]))
}

// Calls `summary` with each group's position and those of its values that aren't missing.
fn Scope.reduce(self, x: Column, summary: fn(Int, [F64]) -> F64) -> Column {
  values = as_numbers(x)
  :numbers(List.filled_by(@groups.size, group => {
    known = @groups[group].map(member => values[member]).filter(value => not value.is_nan())
    normalized(summary(group, known))
  }))
}

fn Scope.slide(self, window: Window, x: Column) -> Column {
  proved require @inputs.has(:file), @inputs.has(:order)

  match window {
    :lag => @shifted(x, -1)
    :lead => @shifted(x, 1)
    :running_sum => @running_sums(as_numbers(x))
  }
}

fn Scope.shifted(self, x: Column, offset: Int) -> Column {
  proved require @inputs.has(:file), @inputs.has(:order)

  var sources = List<Int?>.filled(@rows.size, none)
  for members in @ordered_groups() {
    for at, member in members { sources[member] = members.get(at + offset) }
  }

  x.gather(sources.size, at => sources[at])
}

fn Scope.running_sums(self, values: [F64]) -> Column {
  proved require @inputs.has(:file), @inputs.has(:order)

  var sums = List.filled(@rows.size, 0.0)
  for members in @ordered_groups() {
    var total = 0.0
    for member in members {
      if not values[member].is_nan() { total += values[member] }
      sums[member] = normalized(total)
    }
  }

  :numbers(sums)
}

pub fn as_numbers(column: Column) -> [F64] {
  :numbers(values) = column else fail problem("expected a number, but found text")
  values
}

// A missing value is neither true nor false.
pub fn is_true(value: F64) -> Bool { value != 0.0 and not value.is_nan() }

fn from_bool(holds: Bool) -> F64 {
  if holds { 1.0 } else { 0.0 }
}

fn apply_unary(operator: Unary, x: Column) -> Column {
  match operator {
    :is_missing => :numbers(List.filled_by(x.row_count(), at => from_bool(x.is_missing(at))))
    :negate => map_known(x, value => -value)
    :invert => map_known(x, value => from_bool(value == 0.0))
    :log => map_known(x, value => value.ln())
    :exp => map_known(x, value => value.exp())
    :sqrt => map_known(x, value => value.sqrt())
    :abs => map_known(x, value => value.abs())
    :floor => map_known(x, value => value.floor())
    :round => map_known(x, value => value.round())
  }
}

fn map_known(x: Column, f: fn(F64) -> F64) -> Column {
  :numbers(as_numbers(x).map(value => if value.is_nan() { missing } else { normalized(f(value)) }))
}

fn apply_binary(operator: Binary, x: Column, y: Column) -> Column {
  if operator is :comparison(comparison) and x is :texts(left) and y is :texts(right) {
    return :numbers(List.filled_by(left.size, at => {
      from_bool(compares(comparison, left[at] < right[at], left[at] == right[at]))
    }))
  }

  xs = as_numbers(x)
  ys = as_numbers(y)
  :numbers(List.filled_by(xs.size, at => combine(operator, xs[at], ys[at])))
}

fn combine(operator: Binary, x: F64, y: F64) -> F64 {
  match operator {
    :both if x == 0.0 or y == 0.0 => 0.0
    :either if is_true(x) or is_true(y) => 1.0
    _ if x.is_nan() or y.is_nan() => missing
    :both => 1.0
    :either => 0.0
    :comparison(comparison) => from_bool(compares(comparison, x < y, x == y))
    :arithmetic(arithmetic) => normalized(calculate(arithmetic, x, y))
  }
}

fn compares(comparison: Comparison, is_below: Bool, is_equal: Bool) -> Bool {
  match comparison {
    :equal => is_equal
    :unequal => not is_equal
    :at_most => is_below or is_equal
    :at_least => not is_below
    :below => is_below
    :above => not is_below and not is_equal
  }
}

fn calculate(arithmetic: Arithmetic, x: F64, y: F64) -> F64 {
  match arithmetic {
    :add => x + y
    :subtract => x - y
    :multiply => x * y
    :divide => x / y
    :remainder => x.floor_mod(y)
    :pow => x.pow(y)
    :least => x.min_ignoring_nan(y)
    :greatest => x.max_ignoring_nan(y)
  }
}

fn choose(condition: Column, x: Column, y: Column) -> Column {
  tests = as_numbers(condition)
  match (x, y) {
    (:numbers(xs), :numbers(ys)) => :numbers(interleave(tests, xs, ys))
    (:texts(xs), :texts(ys)) => :texts(interleave(tests, xs, ys))
    else => fail problem("a column can't hold both numbers and text")
  }
}

fn interleave<T: Copy>(tests: [F64], xs: [T], ys: [T]) -> List<T> {
  List.filled_by(tests.size, at => if is_true(tests[at]) { copy xs[at] } else { copy ys[at] })
}
