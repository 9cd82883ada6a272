import ./samples { table_after }

test "a save keeps the columns, the rows and the order, and leaves the current data alone" {
  saving: List<Str> = ["derive x = id * 2", "drop if id == 3", "sort by wage desc", "save s"]
  later = each(
    "",
    "derive x = 0\nkeep if id == 1\nload s",
    "load \"firms.csv\"\nsave other\nload s",
    "load s\nsort by id\nreplace x = 0 if 1\nload s",
    "if 0\nkeep if 0\nsave s\nend\nload s",
  )
  expect table_after(saving + [later, "table t list id, x"]) == "id x / 5 10 / 2 4 / 4 8 / 1 2"
}

test "loading saved data forgets all that's been done since" {
  lines: List<Str> = ["save s", "derive x = 1", "sort by wage", "drop if id == 1", "load s"]
  expect table_after(lines + ["table t list id"]) == "id / 1 / 2 / 3 / 4 / 5"
  expect table_after(lines + ["table t list x"]) == "line 7: there's no column `x`"
}

test "saving a name again replaces all of it, even from inside a preserve" {
  lines: List<Str> = [
    "derive x = 1",
    "keep if id == 1",
    "save s",
    "preserve",
    `  load "firms.csv"`,
    "  save s",
    "end",
    "load s",
  ]
  expect table_after(lines + ["table t summarize count()"]) == "count() / 4"
  expect table_after(lines + ["table t list x"]) == "line 10: there's no column `x`"
}

test "a saved name is apart from those of columns, scalars, tables and files" {
  expect table_after([
    "let $t = 2",
    "derive t = 3",
    "save t",
    "load t",
    "table t summarize $t * max(t) as t",
  ]) == "t / 6"
  expect table_after(["save wage", "load wage", "table t summarize max(wage)"]) == "max(wage) / 40"
  expect table_after(["load workers"]) == "line 2: no data has been saved as `workers`"
}

test "saved data can be called seed or draw" {
  name = each("seed", "draw")
  expect table_after(["save {name}", "load {name}", "append {name}", "table t summarize count()"])
    == "count() / 10"
}

test "a name is unknown until this run has saved it" {
  expect table_after(["if 0", "save s", "end", "load s"]) == "line 5: no data has been saved as `s`"
  expect table_after(["load s", "save s"]) == "line 2: no data has been saved as `s`"
}
