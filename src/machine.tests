import ./samples { table_after }

test "if runs one of its branches" {
  limit = each(10, 30)
  expect table_after([
    "if mean(wage) > {limit}",
    "  table t summarize 1 as high",
    "else",
    "  table t summarize 2 as low",
    "end",
  ]) == if limit == 10 { "high / 1" } else { "low / 2" }
}

test "while tests its condition before each pass" {
  trim: List<Str> = [
    "while max(wage) > 25",
    "  drop if wage == max(wage)",
    "end",
    "table t list wage",
  ]
  expect table_after(trim) == "wage / 5 / 20 / 10"
  expect table_after(["while 0", "  table t list wage", "end"]) == "no table"
}

test "preserve puts the data back, but not scalars or tables" {
  expect table_after([
    "preserve",
    "  sort by wage desc",
    "  keep if wage > 25",
    "  derive wage = 0",
    "  table t list id",
    `  load "firms.csv"`,
    "  let $firms = count()",
    "end",
    "table t summarize first(id), sum(wage), $firms",
  ]) == "id / 5 / 3 / first(id) sum(wage) $firms / 1 105 4"
}

test "a missing condition is an error, and one inside a block has its own line" {
  expect table_after(["if log(0)", "end"])
    == "line 2: this condition is missing, so it's neither true nor false"
  expect table_after(["if 1", "keep if tall", "end"]) == "line 3: there's no column `tall`"
  expect table_after(["if 0", "keep", "end"]) == "line 3: expected `if` at the end of the line"
}
