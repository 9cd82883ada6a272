import ./samples { table_after }

test "the numbers are SplitMix64's, to the last bit" {
  expect Sequence(:numbers([1234567.0])).draw(1, [0], [0])
    == [F64(6457827717110365317 >> 11) / 9007199254740992.0]
}

test "the least and the greatest bits give numbers from 0 to just below 1" {
  expect fraction(0) == 0.0
  expect fraction(u64.max_value()) == 1.0 - F64.epsilon() / 2.0
}

test "the remaining rows get the next numbers, in the current order" {
  expect table_after([
    "seed 1234567", "sort by wage desc", "drop if id == 3", "draw u", "table t list id, u",
  ]) == "id u / 5 0.350080 / 2 0.173644 / 4 0.532207 / 1 0.249008"
}

test "a draw goes on from the last one, whatever has been done to the data" {
  between = each(
    "",
    `load "workers.csv"`,
    "load all",
    "save two\nload two",
    "preserve\nkeep if 0\ndraw v\nend",
    "append all",
    "collapse by id",
  )
  expect table_after([
    "save all",
    "seed 1234567",
    "keep if id <= 2",
    "draw u",
    between,
    "draw u",
    "table t summarize first(u) as u",
  ]) == "u / 0.532207"
}

test "a seed and a draw work in any block, and outlast it" {
  (opening, closing) = each(
    ("preserve", "end"),
    ("if 1", "end"),
    ("for i in 1", "end"),
    ("let $go = 1\nwhile $go", "let $go = 0\nend"),
    ("proc p()", "end\ncall p()"),
  )
  expect table_after([
    "seed 5",
    opening,
    "seed 1234567",
    "keep if id <= 2",
    "draw u",
    closing,
    "draw u",
    "table t summarize first(u) as u",
  ]) == "u / 0.532207"
}

test "a seed is any single value that's a whole number in range" {
  value = each("0", "-0", "0.0", "count() - 5", "min(wage) - first(wage)")
  expect table_after(["seed 9", "seed {value}", "draw u", "table t summarize first(u) as u"])
    == "u / 0.883311"
  expect table_after(["seed 2147483647", "draw u", "table t summarize first(u) as u"])
    == "u / 0.382724"
}

test "any other seed is an error" {
  value =
    each("-1", "-0.5", "0.5", "2147483646.5", "2147483648", "1e300", "missing", "1 / 0", `"1"`)
  expect table_after(["seed {value}"])
    == "line 2: a seed has to be a whole number from 0 to 2147483647"
  expect table_after(["seed id"])
    == "line 2: `id` has a value for each row, so it needs a summary such as mean()"
}

test "a draw needs a seed that this run has reached, even if no rows are left" {
  before = each("", "keep if 0")
  expect table_after([before, "if 0", "seed 1", "end", "draw u", "seed 1"])
    == "line 6: this run hasn't reached a `seed` yet"
}

test "a draw replaces a column of any kind, and leaves the others alone" {
  before = each("", `derive u = "a"`, "derive u = 1\nsave s\nderive u = \"a\"\nappend s")
  expect table_after([
    before,
    "keep if row() == 1",
    "seed 0",
    "draw u",
    "table t list id, firm, region, age, wage, u",
  ]) == "id firm region age wage u / 1 10 north 17 5 0.883311"
}
