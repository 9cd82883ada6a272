import ./samples { table_after }

test "a collapse has the rows that summarize would give, in that order" {
  before = each("", "sort by wage desc", "drop if id == 2", "keep if 0")
  request = "mean(wage) as pay, count() as n, last(id) as id, first(region) as home by age, firm"
  expect table_after([before, "collapse {request}", "table t list age, firm, pay, n, id, home"])
    == table_after([before, "table t summarize {request}"])
}

test "a collapse keeps every digit" {
  expect table_after([
    "collapse sum(wage) / 7 as x by region",
    "table t summarize first(x) == 75 / 7 as a, last(x) == 30 / 7 as b",
  ]) == "a b / 1 1"
}

test "every measure is worked out from the data before the collapse" {
  expect table_after([
    "collapse mean(wage) as wage, max(wage) as age, max(age) as top by region",
    "table t list region, wage, age, top",
  ]) == "region wage age top / north 25 40 45 / south 15 20 30"
}

test "only the keys and the named columns remain" {
  expect table_after(["collapse by firm", "table t list firm"]) == "firm / 10 / 20 / 30"
  gone = each("wage", "x", "n")
  expect table_after([
    "derive x = 1",
    "preserve\ncollapse count() as n by id\nend",
    "collapse sum(x) as total by firm",
    "table t list {gone}",
  ]) == "line 7: there's no column `{gone}`"
}

test "a collapse leaves saved data alone, and can follow another" {
  expect table_after([
    "save s",
    "collapse count() as n by region, firm",
    "collapse max(n) as wage by region",
    "append s",
    "table t summarize sum(wage), count()",
  ]) == "sum(wage) count() / 108 7"
}

test "a collapse's mistakes are found before the script runs" {
  repeated = "is repeated among this collapse's keys and measures"
  (rest, message) = each(
    ("mean(wage) as pay", "expected `by` at the end of the line"),
    ("mean(wage) as pay by", "expected a column's name at the end of the line"),
    ("mean(wage) by firm", "each measure of a collapse needs `as` and a name"),
    ("count() as n, mean(wage) by firm", "each measure of a collapse needs `as` and a name"),
    ("count() as n, sum(age) as n by firm", "`n` {repeated}"),
    ("count() as firm by firm", "`firm` {repeated}"),
    ("by firm, age, firm", "`firm` {repeated}"),
    ("count() as n by firm age", "expected the end of the line at `age`"),
    (
      "1 as missing by firm",
      "`missing` has a meaning of its own, so a column can't be given that name",
    ),
  )
  expect table_after(["if 0", "collapse {rest}", "end"]) == "line 3: {message}"
}

test "a measure needs one value for each group" {
  expect table_after(["collapse wage as pay by firm"])
    == "line 2: `wage` has a value for each row, so it needs a summary such as mean()"
}
