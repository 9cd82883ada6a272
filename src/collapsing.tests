import server/scenarios { CommandResult, run_command }
import ./command { agreed, with_script }
import ./samples { table_after }
import ./slicer

test "a collapse has the rows that summarize would give, in that order" {
  before = each("", "sort by wage desc", "drop if id == 2", "keep if 0")
  request = "mean(wage) as pay, count() as n, last(id) as id, first(region) as home by age, firm"
  expect table_after([before, "collapse {request}", "table t list age, firm, pay, n, id, home"])
    == table_after([before, "table t summarize {request}"])
}

test "a collapse keeps every digit" {
  expect table_after([
    "collapse sum(wage) / 7 as x by region",
    "table t summarize first(x) == 75 / 7 as a, last(x) == 30 / 7 as b",
  ]) == "a b / 1 1"
}

test "every measure is worked out from the data before the collapse" {
  expect table_after([
    "collapse mean(wage) as wage, max(wage) as age, max(age) as top by region",
    "table t list region, wage, age, top",
  ]) == "region wage age top / north 25 40 45 / south 15 20 30"
}

test "only the keys and the named columns remain" {
  expect table_after(["collapse by firm", "table t list firm"]) == "firm / 10 / 20 / 30"
  gone = each("wage", "x", "n")
  expect table_after([
    "derive x = 1",
    "preserve\ncollapse count() as n by id\nend",
    "collapse sum(x) as total by firm",
    "table t list {gone}",
  ]) == "line 7: there's no column `{gone}`"
}

test "a collapse leaves saved data alone, and can follow another" {
  expect table_after([
    "save s",
    "collapse count() as n by region, firm",
    "collapse max(n) as wage by region",
    "append s",
    "table t summarize sum(wage), count()",
  ]) == "sum(wage) count() / 108 7"
}

test "a collapse's mistakes are found before the script runs" {
  repeated = "is repeated among this collapse's keys and measures"
  (rest, message) = each(
    ("mean(wage) as pay", "expected `by` at the end of the line"),
    ("mean(wage) as pay by", "expected a column's name at the end of the line"),
    ("mean(wage) by firm", "each measure of a collapse needs `as` and a name"),
    ("count() as n, mean(wage) by firm", "each measure of a collapse needs `as` and a name"),
    ("count() as n, sum(age) as n by firm", "`n` {repeated}"),
    ("count() as firm by firm", "`firm` {repeated}"),
    ("by firm, age, firm", "`firm` {repeated}"),
    ("count() as n by firm age", "expected the end of the line at `age`"),
    (
      "1 as missing by firm",
      "`missing` has a meaning of its own, so a column can't be given that name",
    ),
  )
  expect table_after(["if 0", "collapse {rest}", "end"]) == "line 3: {message}"
}

test "a measure needs one value for each group" {
  expect table_after(["collapse wage as pay by firm"])
    == "line 2: `wage` has a value for each row, so it needs a summary such as mean()"
}

// Returns the collapse's line in the slice, with its mark. The script may use `{m}` for this text.
fn shortened(line: Str, listed: Str, placeholder: Str = "") -> Text {
  script = "proc p(m)\nload \"a\"\n{line}\ntable t list {listed}\nend\ncall p(\"{placeholder}\")"
  slice = slicer.cut(script, "s", "t").text
  found = slice.lines().first_where(text => text.contains("# line 3")) else return "cut"
  found.words().list().join(" ")
}

test "a collapse is shortened to the measures that are needed" {
  line = "collapse sum(x) as a,max(x) as b, min(x) as c by g,h"
  expect shortened(line, "c, a")
    == "collapse sum(x) as a, min(x) as c by g,h # line 3, keeping 2 of 3"
  expect shortened(line, "g") == "collapse by g,h # line 3, keeping 0 of 3"
  expect shortened(line, "a, b, c") == "{line} # line 3"
  expect shortened("collapse by g", "g") == "collapse by g # line 3"
}

test "a comma or a `by` that's inside a measure doesn't end it" {
  (measure, name) = each(
    ("quantile(pow(x, 2), 0.5) as q", "q"),
    (`sum(x == "a), by é") as q`, "q"),
    ("mean(by) as by", "by"),
    ("mean(as) as as", "as"),
    ("$by + $ by + $as as by_g", "by_g"),
    (`1 as {m}by`, "by"),
  )
  for line in ["collapse {measure}, 2 as other by g", "collapse 2 as other, {measure} by g"] {
    expect shortened(line, name) == "collapse {measure} by g # line 3, keeping 1 of 2"
    expect shortened(line, "other") == "collapse 2 as other by g # line 3, keeping 1 of 2"
  }

  expect shortened("collapse 1 as a by by, as", "by")
    == "collapse by by, as # line 3, keeping 0 of 1"
}

test "a placeholder can stand for several measures or none, or for the `by`" {
  line = `collapse {m}, 3 as c by g`
  expect shortened(line, "a", "1 as a, 2 as b") == `collapse {m} by g # line 3, keeping 1 of 2`
  expect shortened(line, "c", "1 as a, 2 as b") == "collapse 3 as c by g # line 3, keeping 1 of 2"
  expect shortened(`collapse {m} by g`, "g") == "collapse by g # line 3, keeping 0 of 1"
  expect shortened(`collapse 1 as a, 2 as b {m}`, "a", "by g")
    == `collapse 1 as a, 2 as b {m} # line 3`
  expect table_after([`for m in "by firm"`, `collapse count() as n {m}`, "end", "table t list n"])
    == "n / 2 / 2 / 1"
}

test "a measure that's kept for one pass gets what it needs in the others that are kept" {
  script = `
    for v in a, b
      load "w"
      derive x_{v} = 1
      derive y_{v} = 1
      collapse sum(x_{v}) as x, sum(y_{v}) as y by g
      save {v}
    end
    merge a on g: x
    table t list x
    `
  slice = slicer.cut(script, "s", "t").text
  expect slice.contains(`collapse sum(x_{v}) as x by g`) and not slice.contains("y_")
}

test "a collapse has summarize's rows, and can be saved and merged back" with scenarios {
  script = """
    load "p.csv"
    preserve
      collapse mean(wage) as wage, max(wage) as top, count() as n by state
      table states list state, wage, top, n
      drop if state == "TX"
      save states
    end
    merge states on state: top, n
    table people list id, wage, top, n
    """
  people = "id,state,wage\n1,NY,10\n2,CA,20\n3,NY,35\n4,,50\n5,CA,NA\n6,TX,7\n"
  with_script(script, [("p.csv", people)], () => {
    expect run_command("run paper --data data") == CommandResult {
      stdout: """
        Table states: list state, wage, top, n
        state     wage  top  n
        CA          20   20  2
        NY     22.5000   35  2
        TX           7    7  1
        .           50   50  1

        Table people: list id, wage, top, n
        id  wage  top  n
         1    10   35  2
         2    20   20  2
         3    35   35  2
         4    50    .  .
         5     .   20  2
         6     7    .  .

        """,
    }
  })
}

test "a slice follows a column through a save, a collapse and a merge" with scenarios {
  script = """
    load "people.csv"
    drop if age < 18
    derive pay = wage * hours
    derive senior = tenure > 10
    sort by tenure
    save adults
    collapse sum(senior) as old, mean(pay) as usual, count() as n by state
    save states
    load "firms.csv"
    save firms
    load adults
    merge states on state: usual, old
    derive gap = pay - usual
    table gaps summarize max(gap)
    """
  people =
    "state,age,wage,hours,tenure\nNY,30,10,40,12\nNY,17,1,1,0\nNY,50,20,40,3\nCA,40,30,10,5\n"
  with_script(script, [("people.csv", people), ("firms.csv", "firm,size\n1,5\n")], () => {
    expect run_command("slice paper gaps --data data") == CommandResult {
      stdout: """
        # Table gaps, sliced from paper
        # Columns taken from loaded data: age, hours, state, wage
        load "people.csv"                     # line 1
        drop if age < 18                      # line 2
        derive pay = wage * hours             # line 3
        save adults                           # line 6
        collapse mean(pay) as usual by state  # line 7, keeping 1 of 3
        save states                           # line 8
        load adults                           # line 11
        merge states on state: usual          # line 12, keeping 1 of 2
        derive gap = pay - usual              # line 13
        table gaps summarize max(gap)         # line 14

        """,
      stderr: agreed("""
        Table gaps: summarize max(gap)
        max(gap)
             200

        """),
    }
  })
}

test "a collapse whose rows alone matter keeps none of its measures" with scenarios {
  script = `
    for y in 1..2
      load "wave{y}.csv"
      sort by month
      derive high = wage > 50
      drop if hours == 0
      save wave{y}
    end
    load wave1
    append wave2
    keep if row() == count() by id
    collapse mean(wage) as pay, sum(high) as high by firm
    table firms summarize count()
    `
  wave1 = "id,month,firm,wage,hours\n1,9,7,60,40\n1,2,8,40,40\n2,5,9,30,40\n"
  wave2 = "id,month,firm,wage,hours\n2,8,7,35,40\n2,1,6,35,40\n3,4,5,70,0\n"
  with_script(script, [("wave1.csv", wave1), ("wave2.csv", wave2)], () => {
    expect run_command("slice paper firms --data data") == CommandResult {
      stdout: `
        # Table firms, sliced from paper
        # Columns taken from loaded data: firm, hours, id, month
        for y in 1..2                   # line 1
          load "wave{y}.csv"            # line 2
          sort by month                 # line 3
          drop if hours == 0            # line 5
          save wave{y}                  # line 6
        end                             # line 7
        load wave1                      # line 8
        append wave2                    # line 9
        keep if row() == count() by id  # line 10
        collapse by firm                # line 11, keeping 0 of 2
        table firms summarize count()   # line 12

        `,
      stderr: agreed("""
        Table firms: summarize count()
        count()
              1

        """),
    }
  })
}
