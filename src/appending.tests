import server/scenarios { CommandResult, run_command }
import ./command { agreed, failure, with_script }
import ./samples { table_after }

test "a column that one side lacks is missing there, whether it was loaded or derived" {
  expect table_after([
    "keep if id < 3",
    "derive size = id * 7",
    "derive note = region",
    `append "firms.csv"`,
    "table t list id, firm, size, sector, note",
  ])
    == "id firm size sector note / 1 10 7 . north / 2 10 14 . south / . 20 200 retail . "
      + "/ . 10 100 mining . / . . 7 none . / . . 8 none ."
  expect table_after([`append "firms.csv"`, "table t list tall"])
    == "line 3: there's no column `tall`"
}

test "each side keeps its own drops and order, and a later sort's ties keep that order" {
  lines: List<Str> = [
    "sort by wage desc",
    "drop if id == 3",
    "save s",
    "sort by age",
    "keep if firm == 10",
    "append s",
  ]
  expect table_after(lines + ["table t list id"]) == "id / 1 / 2 / 5 / 2 / 4 / 1"
  expect table_after(lines + ["sort by firm", "table t list id"]) == "id / 1 / 2 / 2 / 1 / 5 / 4"
  expect table_after(lines + ["load s", "table t list id"]) == "id / 5 / 2 / 4 / 1"
}

// Which of the ones are lost to rounding depends on the order that these are added in.
test "a sort on either side doesn't change even the last bit of a sum" {
  (before_save, after_save) = (each("", "sort by x"), each("", "sort by x desc"))
  expect table_after([
    "derive x = choose(id == 1, 1e16, choose(id == 3, -1e16, 1))",
    before_save,
    "save s",
    after_save,
    "append s",
    "table t summarize sum(x)",
  ]) == "sum(x) / 6"
}

// The saved data has text in x. The current data has numbers, in the rows with an odd id.
const two_kinds: List<Str> = ["derive x = region", "save s", "derive x = id / (id % 2)"]

test "a missing value fits with numbers or text, and dropped rows don't count" {
  expect table_after(two_kinds + ["keep if id == 2", "append s", "table t list x"])
    == "x / . / north / south / north / south / north"
  expect table_after(
    two_kinds + ["keep if 0", "append s", `table t summarize sum(x == "north") as n`]
  ) == "n / 3"
  expect table_after(["save s", `derive wage = ""`, "append s", "table t summarize sum(wage)"])
    == "sum(wage) / 105"
}

test "a column that's missing throughout holds text if it did on either side" {
  (first, second) = each((`""`, "missing"), ("missing", `""`))
  expect table_after([
    "derive x = {first}",
    "save s",
    "derive x = {second}",
    "append s",
    `table t summarize sum(x == "") as n`,
  ]) == "n / 10"
}

test "however a mixed column is read, and whatever has run since, that's an error" {
  since = each("", "keep if row() == 1", "save m\nload m", "keep if 0\nappend s")
  reading = each(
    "table t list x",
    "table t summarize count(x)",
    "table t summarize count() by x",
    "table t regress id on x",
    "sort by x",
    "drop if is_missing(x)",
    "replace x = 1 if 1",
    "merge s on x: age",
    "save m\nmerge m on id, wage: x\ntable t list id",
  )
  unique = "derive id = row()"
  expect table_after(two_kinds + ["append s", unique, since, reading])
    .ends_with(": `x` can't be read, since an append put both numbers and text in it")
}

test "a mixed column does no harm if it isn't read, and can be replaced" {
  mixing = two_kinds + ["append s"]
  expect table_after(mixing + ["append s", "table t summarize count()"]) == "count() / 15"
  expect table_after(mixing + ["derive x = 2", "table t summarize sum(x)"]) == "sum(x) / 20"
  expect table_after(mixing + ["merge s on id: x", "table t summarize count(x)"]) == "count(x) / 10"
}

test "what's appended has to be there" {
  expect table_after(["append s"]) == "line 2: no data has been saved as `s`"
  expect table_after([`append "gone.csv"`])
    == `line 2: can't read "gone.csv": no such file or folder`
}

test "dropped rows aren't carried through an append, so they can't pile up" {
  expect table_after([
    "for i in 1..100",
    "  save s",
    "  append s",
    "  keep if row() <= 5",
    "end",
    "table t summarize sum(wage)",
  ]) == "sum(wage) / 105"
}

test "an append puts each part in its own order, and matches columns by name" with scenarios {
  script = """
    load "a.csv"
    sort by wage desc
    drop if id == 1
    save first_wave
    append "b.csv"
    append first_wave
    table t list id, wage, job, hours
    """
  first = "id,wage,job\n1,10,\n2,20,\n3,30,\n"
  second = "hours,job,id\n40,cook,5\n20,nurse,4\n"
  with_script(script, [("a.csv", first), ("b.csv", second)], () => {
    expect run_command("run paper --data data") == CommandResult {
      stdout: """
        Table t: list id, wage, job, hours
        id  wage  job    hours
         3    30  .          .
         2    20  .          .
         5     .  cook      40
         4     .  nurse     20
         3    30  .          .
         2    20  .          .

        """,
    }
  })
}

test "a slice may leave mixed a column that it never reads" with scenarios {
  script = """
    load "a.csv"
    derive region = choose(region == "north", 1, 2)
    sort by id desc
    append "b.csv"
    table regions summarize count() by region
    table pay summarize mean(wage)
    """
  first = "id,region,wage\n1,north,10\n2,south,20\n"
  second = "id,region,wage\n3,7,60\n"
  with_script(script, [("a.csv", first), ("b.csv", second)], () => {
    expect run_command("slice paper pay --data data") == CommandResult {
      stdout: """
        # Table pay, sliced from paper
        # Columns taken from loaded data: wage
        load "a.csv"                    # line 1
        append "b.csv"                  # line 4
        table pay summarize mean(wage)  # line 6

        """,
      stderr: agreed("""
        Table pay: summarize mean(wage)
        mean(wage)
                30

        """),
    }
  })
}

test "reading a column that an append has mixed is an error" with scenarios {
  script = """
    load "a.csv"
    append "b.csv"
    table pay summarize mean(wage)
    table t summarize count() by region
    """
  first = "id,region,wage\n1,north,10\n2,south,20\n"
  second = "id,region,wage\n3,7,60\n"
  with_script(script, [("a.csv", first), ("b.csv", second)], () => {
    expect run_command("run paper --data data") == failure(
      1,
      "paper:4: `region` can't be read, since an append put both numbers and text in it",
    )
  })
}

test "stacked data can be dropped from, sorted and stacked again" with scenarios {
  script = """
    load "a.csv"
    sort by id desc
    save first_wave
    load "b.csv"
    append first_wave
    drop if id == 2 or id == 4
    save both
    sort by id
    append both
    drop if row() == 4
    table t list id, name
    """
  with_script(script, [("a.csv", "id\n1\n2\n3\n"), ("b.csv", "id,name\n5,e\n4,d\n6,f\n")], () => {
    expect run_command("run paper --data data") == CommandResult {
      stdout: """
        Table t: list id, name
        id  name
         1  .
         3  .
         5  e
         5  e
         6  f
         3  .
         1  .

        """,
    }
  })
}
