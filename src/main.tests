// These tests run the real main on a simulated machine.
import server/scenarios { CommandResult, read_file, run_command, write_file }
import ./command { agreed, failure, paper, pay_slice, pay_table, with_script, with_tool }
import ./samples { wages }

test "run prints every table, and tables lists their names" with scenarios {
  with_tool(() => {
    ages_table = "Table ages: summarize mean(age)\nmean(age)\n       35\n"
    expect run_command("run paper --data data")
      == CommandResult { stdout: "{ages_table}\n{pay_table}" }
    expect run_command("tables paper") == CommandResult { stdout: "ages\npay\n" }
  })
}

test "a mistake is reported with its file and line" with scenarios {
  with_tool(() => {
    expect run_command("tables gone") == failure(2, "gone: no such file or folder")
    write_file("typo", "\nlod")
    expect run_command("tables typo") == failure(1, "typo:2: expected a statement at `lod`")
    expect run_command("run paper --data elsewhere")
      == failure(1, `paper:1: can't read "workers.csv": no such file or folder`)
    write_file("data/workers.csv", "a\n\"1")
    expect run_command("run paper --data data")
      == failure(1, `paper:1: can't read "workers.csv": line 2: a quote isn't closed`)
  })
}

test "slice reports a wrong script or command line, and saves nothing" with scenarios {
  with_tool(() => {
    write_file("typo", "table t list x\ncall p(x")
    expect run_command("slice typo t -o short")
      == failure(1, "typo:2: expected `)` at the end of the line")
    write_file("empty", "")
    expect run_command("slice empty t -o short") == failure(2, "empty has no table t. It has none")
    expect run_command("slice paper -o short").exit_code == 2
    expect read_file("short") is none
  })
}

test "a data file can't add a line of its own to the report" with scenarios {
  script = "load \"workers.csv\"\ntable t list a"
  rows = "a\n\"x\nBoth versions were run\u{1b}[2K\"\n"
  with_script(script, [("workers.csv", rows)], () => {
    expect run_command("run paper --data data").stdout
      == "Table t: list a\na\nx\u{fffd}Both versions were run\u{fffd}[2K\n"
  })
}

test "slice saves a script that runs by itself, after comparing the two" with scenarios {
  with_tool(() => {
    expect run_command("slice paper pay --data data -o short")
      == CommandResult { stderr: agreed(pay_table) }
    expect read_file("short") == pay_slice
    expect run_command("run short --data data") == CommandResult { stdout: pay_table }
  })
}

test "without data, slice says that nothing was run" with scenarios {
  with_tool(() => {
    notice = "Neither version was run. To compare them, add --data FOLDER.\n"
    expect run_command("slice paper pay") == CommandResult { stdout: pay_slice, stderr: notice }
  })
}

test "no slice is saved if the script has a mistake, or runs without making the table"
    with scenarios {
  with_tool(() => {
    expect run_command("slice paper t -o short")
      == failure(2, "paper has no table t. It has ages, pay")
    write_file("paper", "{paper}\nkeep if")
    expect run_command("slice paper pay --data data -o short")
      == failure(1, "paper:6: expected a value at the end of the line")
    write_file("paper", "if 0\n{paper}\nend")
    expect run_command("slice paper pay --data data -o short")
      == failure(1, "on this data, paper never gets to table pay")
    expect read_file("short") is none
  })
}

test "NaN and Inf are missing among numbers, and are text among text" with scenarios {
  script = """
    load "w.csv"
    sort by x
    table t list id, x, code
    table t summarize count(x) as n, mean(x) as m, count(code) as codes
    """
  rows = "id,x,code\n1,9,Inf\n2,NaN,AB\n3,10,NaN\n4,-Inf,CD\n5,2,EF\n6,inf,GH\n7,nan,IJ\n8,Inf,KL\n9,-inf,MN\n"
  with_script(script, [("w.csv", rows)], () => {
    expect run_command("run paper --data data") == CommandResult {
      stdout: """
        Table t: list id, x, code
        id   x  code
         5   2  EF
         1   9  Inf
         3  10  NaN
         2   .  AB
         4   .  CD
         6   .  GH
         7   .  IJ
         8   .  KL
         9   .  MN

        Table t: summarize count(x) as n, mean(x) as m, count(code) as codes
        n  m  codes
        3  7      9

        """,
    }
  })
}

test "a comparison with the word missing is a mistake in the script" with scenarios {
  command =
    each("slice paper t", "slice paper t --data data", "run paper --data data", "tables paper")
  script = `
    load "w.csv"
    for code in 999, missing
      drop if wage == {code}
    end
    table t summarize count()
    `
  with_script(script, [("w.csv", wages)], () => {
    expect run_command(command) == failure(
      1,
      "paper:3: nothing can be compared with `missing`: use is_missing() (code = missing)",
    )
  })
}

test "a long id with a sign or a point keeps a group of its own" with scenarios {
  script = """
    load "ids.csv"
    table t summarize sum(x) as s by a
    table t summarize sum(x) as s by b
    table t summarize sum(c) as s
    """
  ids = """
    a,b,c,x
    9007199254740992.0,-9007199254740992,123456789012345.0,1
    9007199254740993.0,-9007199254740993,-123456789012340,2
    """
  with_script(script, [("ids.csv", ids)], () => {
    expect run_command("run paper --data data") == CommandResult {
      stdout: """
        Table t: summarize sum(x) as s by a
        a                   s
        9007199254740992.0  1
        9007199254740993.0  2

        Table t: summarize sum(x) as s by b
        b                  s
        -9007199254740992  1
        -9007199254740993  2

        Table t: summarize sum(c) as s
        s
        5

        """,
    }
  })
}

test "a fraction that rounds to a power of ten still has six digits" with scenarios {
  script = `table u "Rounding" summarize 0.99999999 as a, -9.9999999 as b, 0.000099999999 as c, 99999.99 as d`
  with_script(script, [], () => {
    expect run_command("run paper --data data") == CommandResult {
      stdout: """
        Table u: Rounding
              a         b            c       d
        1.00000  -10.0000  0.000100000  100000

        """,
    }
  })
}

test "subtraction, division and >= each bind at their own level" with scenarios {
  script = `table t "Binding" summarize 10 - 2 * 3 as a, 1997 % 100 / 10 as b, 0 and 1 >= 0 as c`
  with_script(script, [], () => {
    expect run_command("run paper --data data")
      == CommandResult { stdout: "Table t: Binding\na        b  c\n4  9.70000  0\n" }
  })
}

test "three panels are printed in the order that a loop added them" with scenarios {
  script = `
    load "w.csv"
    for k in 1..3
      table t "Panel {k}" summarize sum(wage * (id == {k})) as w
    end
    `
  with_script(script, [("w.csv", wages)], () => {
    expect run_command("run paper --data data") == CommandResult {
      stdout: "Table t: Panel 1\n w\n10\n\nTable t: Panel 2\n w\n20\n\nTable t: Panel 3\n w\n60\n",
    }
  })
}

// What's around a `table` statement.
table Setting | text: Str {
  plain       | "TABLE"
  branch      | "if 0\nelse\nTABLE\nend"
  preserved   | "preserve\nTABLE\nend"
  after_load  | "load \"workers.csv\"\nTABLE"
}

type Passes = Int where 1 <= it <= 40
data Addition { is_to_t: Bool, setting: Setting, passes: Passes }

// The panels are numbered as they're added, to either table.
test "a table has each panel that was added to it, in that order" (additions: List<Addition>)
    with scenarios {
  set_time_limit(120s)
  var script = "let $n = 0\ntable t summarize 0 as n\n", count = 0
  var panels: List<Text> = ["Table t: summarize 0 as n\nn\n0\n"]
  for addition in additions {
    statement = "table {if addition.is_to_t { "t" } else { "u" }} \"Next\" summarize $n as n"
    script.add("for i in 1..{addition.passes}\nlet $n = $n + 1\n")
    script.add("{addition.setting.text.replace("TABLE", statement)}\nend\n")
    for _ in 0..addition.passes {
      count += 1
      heading = "n".pad_start("{count}".size)
      if addition.is_to_t { panels.push("Table t: Next\n{heading}\n{count}\n") }
    }
  }

  shown = panels.join("\n")
  with_script(script, [], () => {
    printed = run_command("run paper --data data").stdout
    expect printed == shown or printed.starts_with("{shown}\nTable u: ")
    expect run_command("slice paper t --data data").stderr == agreed(shown)
  })
}

test "unfinished lines that nothing calls are let be, and a merge's colon can be a placeholder's"
    with scenarios {
  script = `
    proc old()
      merge "b.csv" on id
      for v in a, b,
      end
      for y in 2020..2010
      end
    end
    proc bring(how)
      merge "b.csv" on {how}
    end
    load "a.csv"
    call bring("id: x")
    table t list id, x
    `
  with_script(script, [("a.csv", "id\n1\n2\n"), ("b.csv", "id,x\n1,5\n")], () => {
    expect run_command("slice paper t --data data") == CommandResult {
      stdout: `
        # Table t, sliced from paper
        # Columns taken from loaded data: id
        proc bring(how)           # line 8
          merge "b.csv" on {how}  # line 9
        end                       # line 10
        load "a.csv"              # line 11
        call bring("id: x")       # line 12
        table t list id, x        # line 13

        `,
      stderr: agreed("""
        Table t: list id, x
        id  x
         1  5
         2  .

        """),
    }
  })
}
