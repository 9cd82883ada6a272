import ./samples { table_after }

test "a merge brings columns by key, and leaves unmatched rows missing" {
  expect table_after([
    "sort by wage desc",
    "drop if id == 2",
    "replace firm = missing if id == 5",
    `merge "firms.csv" on firm: sector, size`,
    "table t list id, sector, size",
  ]) == "id sector size / 5 . . / 3 retail 200 / 4 . . / 1 mining 100"
}

test "every key has to match" {
  expect table_after([
    "derive size = 200",
    `merge "firms.csv" on firm, size: sector`,
    "table t list sector",
  ]) == "sector / . / . / retail / . / retail"
}

test "a merge that's unclear is refused" {
  expect table_after([`merge "workers.csv" on firm: age`])
    == "line 2: rows 1 and 2 of the merged file have the same key"
  expect table_after([`merge "firms.csv" on firm: firm, size`])
    == "line 2: `firm` is a key, so it can't be brought in too"
  expect table_after([`merge "firms.csv" on id: size`])
    == `line 2: "firms.csv" has no column ` + "`id`"
  expect table_after(["derive firm = region", `merge "firms.csv" on firm: size`])
    == "line 3: `firm` holds numbers on one side of this merge and text on the other"
  expect table_after([`merge "firms.csv" on firm`])
    == "line 2: expected `:` and the columns to bring in"
}

test "a merge from saved data sees its derived columns, and only its remaining rows" {
  expect table_after([
    "preserve",
    "  sort by wage desc",
    "  keep if row() == 1 by firm",
    "  derive top = wage * 2",
    "  drop if firm == 30",
    "  save best",
    "end",
    "merge best on firm: top, age",
    "table t list id, top, age",
  ]) == "id top age / 1 40 30 / 2 40 30 / 3 80 30 / 4 . . / 5 80 30"
}

test "a merge from saved data that's unclear is refused" {
  expect table_after(["merge s on id: age"]) == "line 2: no data has been saved as `s`"
  expect table_after(["save s", "merge s on id: size"]) == "line 3: `s` has no column `size`"
  expect table_after(["save s", "merge s on firm: age"])
    == "line 3: two rows of `s` have the same key"
}
