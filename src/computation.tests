import ./samples { table_after }

test "derive overwrites a column, and replace changes only the rows where its condition is true" {
  expect table_after([
    "derive wage = wage * 2",
    "replace wage = 0 if age < 40",
    "table t list wage",
  ]) == "wage / 0 / 0 / 60 / 20 / 0"
}

test "a row whose condition is missing is neither kept by keep nor dropped by drop" {
  expect table_after(["keep if age >= 18", "table t list id"]) == "id / 2 / 3 / 5"
  expect table_after(["drop if age < 18", "table t list id"]) == "id / 2 / 3 / 4 / 5"
}

test "an earlier sort breaks the ties of a later one" {
  expect table_after(["sort by wage desc", "drop if id == 3", "sort by age", "table t list id"])
    == "id / 1 / 5 / 2 / 4"
  expect table_after(["sort by region desc, wage", "table t list id"]) == "id / 4 / 2 / 1 / 3 / 5"
}

test "the best paid of each region" {
  expect table_after([
    "sort by wage desc",
    "keep if row() == 1 by region",
    "table t list region, id",
  ]) == "region id / north 5 / south 2"
}

test "each table statement adds a panel" {
  expect table_after([
    "table t summarize count() as n, mean(wage) by region",
    "keep if 0",
    "table t summarize count(), mean(wage)",
  ]) == "region n mean(wage) / north 3 25 / south 2 15 / count() mean(wage) / 0 ."
}

test "a regression uses the complete rows that are left" {
  expect table_after(["drop if id == 1", "derive y = wage + id / 7", "table t regress y on age"])
    == "term estimate std_error / age -0.00476190 1.17944 / (constant) 30.6429 42.1146 / (rows) 3 . / (R squared) 0.0000163004 ."
  expect table_after(["table t regress wage on region"])
    == "line 2: `region` holds text, so it can't be in a regression"
  expect table_after(["derive twice = 2 * id", "table t regress wage on id, twice"])
    == "line 3: `twice` is collinear with the constant and the columns before it"
}

test "a load forgets columns, drops and sorts, but not scalars" {
  lines: List<Str> = [
    "let $top = max(wage)",
    "derive size = 1",
    "keep if 0",
    "sort by id",
    `load "firms.csv"`,
  ]
  expect table_after(lines + ["table t summarize first(size), $top"]) == "first(size) $top / 200 40"
  expect table_after(lines + ["table t list wage"]) == "line 7: there's no column `wage`"
}

test "mistakes are explained" {
  expect table_after(["let $a = $b"]) == "line 2: `$b` hasn't been set"
  expect table_after([`load "gone.csv"`]) == `line 2: can't read "gone.csv": no such file or folder`
  expect table_after(["keep if region"]) == "line 2: expected a number, but found text"
}

test "a column that doesn't vary has no spread to scale by, or to regress on" {
  lines: List<Str> = [`derive rate = choose(region == "north", 0.1, 0.5)`]
  expect table_after(lines + ["table t summarize sd(rate), sum(rate < mean(rate)) as n by region"])
    == "region sd(rate) n / north 0 0 / south 0 0"
  expect table_after(
    lines + ["derive within = rate - mean(rate) by region", "table t regress wage on within"]
  ) == "line 4: `within` is collinear with the constant and the columns before it"
}

test "a column called missing isn't quietly taken for the missing value" {
  expect table_after(["derive missing = is_missing(age)", "drop if missing", "table t list id"])
    == "line 2: `missing` has a meaning of its own, so a column can't be given that name"
}
