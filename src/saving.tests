import server/scenarios { CommandResult, run_command }
import ./command { agreed, failure, not_compared, with_script }
import ./samples { table_after }

test "a save keeps the columns, the rows and the order, and leaves the current data alone" {
  saving: List<Str> = ["derive x = id * 2", "drop if id == 3", "sort by wage desc", "save s"]
  later = each(
    "",
    "derive x = 0\nkeep if id == 1\nload s",
    "load \"firms.csv\"\nsave other\nload s",
    "load s\nsort by id\nreplace x = 0 if 1\nload s",
    "if 0\nkeep if 0\nsave s\nend\nload s",
  )
  expect table_after(saving + [later, "table t list id, x"]) == "id x / 5 10 / 2 4 / 4 8 / 1 2"
}

test "loading saved data forgets all that's been done since" {
  lines: List<Str> = ["save s", "derive x = 1", "sort by wage", "drop if id == 1", "load s"]
  expect table_after(lines + ["table t list id"]) == "id / 1 / 2 / 3 / 4 / 5"
  expect table_after(lines + ["table t list x"]) == "line 7: there's no column `x`"
}

test "saving a name again replaces all of it, even from inside a preserve" {
  lines: List<Str> = [
    "derive x = 1",
    "keep if id == 1",
    "save s",
    "preserve",
    `  load "firms.csv"`,
    "  save s",
    "end",
    "load s",
  ]
  expect table_after(lines + ["table t summarize count()"]) == "count() / 4"
  expect table_after(lines + ["table t list x"]) == "line 10: there's no column `x`"
}

test "a saved name is apart from those of columns, scalars, tables and files" {
  expect table_after([
    "let $t = 2",
    "derive t = 3",
    "save t",
    "load t",
    "table t summarize $t * max(t) as t",
  ]) == "t / 6"
  expect table_after(["save wage", "load wage", "table t summarize max(wage)"]) == "max(wage) / 40"
  expect table_after(["load workers"]) == "line 2: no data has been saved as `workers`"
}

test "saved data can be called seed or draw" {
  name = each("seed", "draw")
  expect table_after(["save {name}", "load {name}", "append {name}", "table t summarize count()"])
    == "count() / 10"
}

test "a name is unknown until this run has saved it" {
  expect table_after(["if 0", "save s", "end", "load s"]) == "line 5: no data has been saved as `s`"
  expect table_after(["load s", "save s"]) == "line 2: no data has been saved as `s`"
}

test "a saved dataset comes back as it was at its latest save" with scenarios {
  script = """
    load "w.csv"
    save paid
    preserve
      drop if wage < 10
      sort by wage desc
      derive twice = wage * 2
      save paid
    end
    derive wage = 0
    table now list id, wage
    load paid
    replace twice = 1 if id == 2
    keep if id > 1
    sort by id desc
    load paid
    table later list id, wage, twice
    """
  rows = "id,wage\n1,12\n2,30\n3,8\n4,20\n"
  with_script(script, [("w.csv", rows)], () => {
    expect run_command("run paper --data data") == CommandResult {
      stdout: """
        Table now: list id, wage
        id  wage
         1     0
         2     0
         3     0
         4     0

        Table later: list id, wage, twice
        id  wage  twice
         2    30     60
         4    20     40
         1    12     24

        """,
    }
  })
}

test "a saved stage that the table doesn't use can lack its file" with scenarios {
  script = `
    for f in restricted, public
      load "{f}.csv"
      keep if age >= 18
      save {f}
    end
    load restricted
    table taxes summarize mean(tax)
    load public
    table pay summarize mean(wage)
    `
  public = "age,wage\n17,5\n30,10\n40,20\n"
  with_script(script, [("public.csv", public)], () => {
    expect run_command("slice paper pay --data data") == CommandResult {
      exit_code: 5,
      stdout: `
        # Table pay, sliced from paper
        # Columns taken from loaded data: age, wage
        for f in public                 # line 1, keeping 1 of 2
          load "{f}.csv"                # line 2
          keep if age >= 18             # line 3
          save {f}                      # line 4
        end                             # line 5
        load public                     # line 8
        table pay summarize mean(wage)  # line 9

        `,
      stderr: not_compared(
        "Table pay: summarize mean(wage)\nmean(wage)\n        15\n",
        `paper:2: can't read "restricted.csv": no such file or folder (f = restricted)`,
      ),
    }
  })
}

test "a stage can't begin before any data has been loaded" with scenarios {
  line =
    each("save s", "append w", `append "workers.csv"`, "collapse by id", "collapse 1 as x by id")
  script = "preserve\nload \"workers.csv\"\nsave w\nend\n{line}"
  with_script(script, [], () => {
    expect run_command("run paper --data data") == failure(1, "paper:5: no data has been loaded")
  })
}

test "a column is followed through saves that hand it from pass to pass" with scenarios {
  script = """
    load "w.csv"
    derive x = wage
    derive junk = age
    save older
    derive x = hours
    save newer
    let $n = 0
    while $n < 3
      let $n = $n + 1
      load older
      table t "Pass" summarize sum(x) as total
      load newer
      save older
      if $n == 1
        derive x = tenure
      else
        sort by age
      end
      save newer
    end
    """
  with_script(script, [("w.csv", "age,wage,hours,tenure\n50,100,40,3\n30,200,35,4\n")], () => {
    panels = ["  300", "   75", "    7"].map(total => "Table t: Pass\ntotal\n{total}\n")
    expect run_command("slice paper t --data data") == CommandResult {
      stdout: """
        # Table t, sliced from paper
        # Columns taken from loaded data: hours, tenure, wage
        load "w.csv"                                # line 1
        derive x = wage                             # line 2
        save older                                  # line 4
        derive x = hours                            # line 5
        save newer                                  # line 6
        let $n = 0                                  # line 7
        while $n < 3                                # line 8
          let $n = $n + 1                           # line 9
          load older                                # line 10
          table t "Pass" summarize sum(x) as total  # line 11
          load newer                                # line 12
          save older                                # line 13
          if $n == 1                                # line 14
            derive x = tenure                       # line 15
          end                                       # line 18
          save newer                                # line 19
        end                                         # line 20

        """,
      stderr: agreed(panels.join("\n")),
    }
  })
}
