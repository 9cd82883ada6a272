import scan
import server/scenarios { CommandResult, run_command }
import ./command { with_script }
import ./dataset
import ./expression
import ./step_parser
import ./variable { Value, Variable }

const people = "x,team\n4,a\n,b\n99,a\n1,b\n-2,a\n"

// Evaluates for rows 0, 1, 3 and 4 of `people`, after a sort that has reversed them.
fn shown(text: Str, group_by: List<Text> = [], level: Level = :per_row) -> Text {
  var variables: List<Variable> = [
    :file,
    :rows,
    :order,
    :scalar("k"),
    :column("x"),
    :column("team"),
  ]
  var values: List<Frozen<Value>?> = [
    Frozen.of(Value.file(Frozen.of(dataset.parse(people)))),
    Frozen.of(Value.rows([0, 1, 3, 4])),
    Frozen.of(Value.order(:sorted(Frozen.of([4, 3, 2, 1, 0])))),
    Frozen.of(Value.scalar(:numbers([10.0]))),
    none,
    none,
  ]

  // As in a real run, whatever else the expression mentions is listed, though it isn't set.
  work = step_parser.parse_test(text) catch e { return e.message }
  for variable in work.reads { variables.push_unique(variable) }
  values.grow_to(variables.size, none)

  var line = scan.new(text)
  scope = Scope(Inputs(variables, values), group_by)
  result = scope.evaluate(expression.parse(edit line), level) catch e { return e.message }
  match result {
    :numbers(numbers) => numbers.map(x => if x.is_nan() { "." } else { "{x}" }).join(" ")
    :texts(texts) => texts.join(" ")
  }
}

test "arithmetic passes missing values on, and makes one of what's undefined" {
  expect shown("x * $k - 1") == "39 . 9 -21"
  expect shown("1 / (x - 1) + 0 * x % 3") == "0.3333333333333333 . . -0.3333333333333333"
  expect shown("x % 3") == "1 . 1 1" and shown("x % 0") == ". . . ."
  expect shown("sqrt(x)") == "2 . 1 ." and shown("exp(log(x - x + 1))") == "1 . 1 1"
  expect shown("pow(x, 0)") == "1 . 1 1" and shown("abs(x)") == "4 . 1 2"
  expect shown("floor(x / 4)") == "1 . 0 -1" and shown("round(x / 4)") == "1 . 0 -1"
  expect shown("least(x, 2)") == "2 . 1 -2" and shown("greatest(x, 2)") == "4 . 2 2"
}

test "least and greatest compare negative numbers too" with scenarios {
  script = """
    load "w.csv"
    derive high = greatest(x, -3)
    derive low = least(x, -3)
    table t list x, high, low
    """
  with_script(script, [("w.csv", "x\n-5\n-1\nNA\n4\n")], () => {
    expect run_command("run paper --data data") == CommandResult {
      stdout: """
        Table t: list x, high, low
         x  high  low
        -5    -3   -5
        -1    -1   -3
         .     .    .
         4     4   -3

        """,
    }
  })
}

test "comparisons" {
  expect shown("x < 1") == "0 . 0 1" and shown("x <= 1") == "0 . 1 1"
  expect shown("x > 1") == "1 . 0 0" and shown("x >= 1") == "1 . 1 0"
  expect shown("x == 1") == "0 . 1 0" and shown("x != 1") == "1 . 0 1"
  expect shown(`team == "a"`) == "1 0 0 1" and shown(`team > "a"`) == "0 1 1 0"
  expect shown(`team < "b"`) == "1 0 0 1" and shown(`team >= "b"`) == "0 1 1 0"
}

test "a condition is missing only if the missing value could decide it" {
  expect shown("x > 1 and 0") == "0 0 0 0" and shown("x > 1 and 1") == "1 . 0 0"
  expect shown("x > 1 or 1") == "1 1 1 1" and shown("x > 1 or 0") == "1 . 0 0"
  expect shown("not x > 1") == "0 . 1 1" and shown("is_missing(x)") == "0 1 0 0"
  expect shown(`choose(x > 1, "high", team)`) == "high b b a"
}

test "summaries skip missing values and dropped rows" {
  expect shown("x - mean(x)") == "3 . 0 -3"
  expect shown("sum(x)", ["team"]) == "2 1 1 2"
  expect shown("count()", ["team"], :per_group) == "2 2"
  expect shown("count(x)", ["team"], :per_group) == "2 1"
  expect shown("sd(x)", [], :per_group) == "3" and shown("sd(x)", ["x"], :per_group) == ". . . ."
  expect shown("max(x) - min(x)", [], :per_group) == "6"
  expect shown("median(x)", ["team"], :per_group) == "1 1"
  expect shown("quantile(x, 0.75) * 10 + quantile(x, 1)", [], :per_group) == "29"
}

test "a sum that's too large is missing" {
  expect shown("sum(1e308)", [], :per_group) == "."
  expect shown("is_missing(running_sum(1e308))") == "1 1 1 0"
}

test "some functions follow the sorted order" {
  expect shown("row()") == "4 3 2 1" and shown("row()", ["team"]) == "2 2 1 1"
  expect shown("lag(x)") == ". 1 -2 ." and shown("lead(x)", ["team"]) == ". . . 4"
  expect shown("running_sum(x)") == "3 -1 -1 -2"
  expect shown("first(x) * 10 + last(x)", [], :per_group) == "-16"
}

test "mistakes are explained" {
  expect shown("1 + x1") == "there's no column `x1`"
  expect shown("team + 1") == "expected a number, but found text"
  expect shown("choose(x, x, team)") == "a column can't hold both numbers and text"
  expect shown("quantile(x, 99)") == "a quantile has to be from 0 to 1"
  expect shown("x", [], :per_group)
    == "`x` has a value for each row, so it needs a summary such as mean()"
}
