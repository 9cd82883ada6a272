// These tests run the real main on a simulated machine.
import server/scenarios { CommandResult, read_file, run_command, write_file }
import ./command { agreed, failure, paper, pay_slice, pay_table, with_script, with_tool }
import ./samples { times, wages }

test "run prints every table, and tables lists their names" with scenarios {
  with_tool(() => {
    ages_table = "Table ages: summarize mean(age)\nmean(age)\n       35\n"
    expect run_command("run paper --data data")
      == CommandResult { stdout: "{ages_table}\n{pay_table}" }
    expect run_command("tables paper") == CommandResult { stdout: "ages\npay\n" }
  })
}

test "a mistake is reported with its file and line" with scenarios {
  with_tool(() => {
    expect run_command("tables gone") == failure(2, "gone: no such file or folder")
    write_file("typo", "\nlod")
    expect run_command("tables typo") == failure(1, "typo:2: expected a statement at `lod`")
    expect run_command("run paper --data elsewhere")
      == failure(1, `paper:1: can't read "workers.csv": no such file or folder`)
    write_file("data/workers.csv", "a\n\"1")
    expect run_command("run paper --data data")
      == failure(1, `paper:1: can't read "workers.csv": line 2: a quote isn't closed`)
  })
}

test "slice reports a wrong script or command line, and saves nothing" with scenarios {
  with_tool(() => {
    write_file("typo", "table t list x\ncall p(x")
    expect run_command("slice typo t -o short")
      == failure(1, "typo:2: expected `)` at the end of the line")
    write_file("empty", "")
    expect run_command("slice empty t -o short") == failure(2, "empty has no table t. It has none")
    expect run_command("slice paper -o short").exit_code == 2
    expect read_file("short") is none
  })
}

test "a data file can't add a line of its own to the report" with scenarios {
  script = "load \"workers.csv\"\ntable t list a"
  rows = "a\n\"x\nBoth versions were run\u{1b}[2K\"\n"
  with_script(script, [("workers.csv", rows)], () => {
    expect run_command("run paper --data data").stdout
      == "Table t: list a\na\nx\u{fffd}Both versions were run\u{fffd}[2K\n"
  })
}

test "slice saves a script that runs by itself, after comparing the two" with scenarios {
  with_tool(() => {
    expect run_command("slice paper pay --data data -o short")
      == CommandResult { stderr: agreed(pay_table) }
    expect read_file("short") == pay_slice
    expect run_command("run short --data data") == CommandResult { stdout: pay_table }
  })
}

test "without data, slice says that nothing was run" with scenarios {
  with_tool(() => {
    notice = "Neither version was run. To compare them, add --data FOLDER.\n"
    expect run_command("slice paper pay") == CommandResult { stdout: pay_slice, stderr: notice }
  })
}

test "no slice is saved if the script has a mistake, or runs without making the table"
    with scenarios {
  with_tool(() => {
    expect run_command("slice paper t -o short")
      == failure(2, "paper has no table t. It has ages, pay")
    write_file("paper", "{paper}\nkeep if")
    expect run_command("slice paper pay --data data -o short")
      == failure(1, "paper:6: expected a value at the end of the line")
    write_file("paper", "if 0\n{paper}\nend")
    expect run_command("slice paper pay --data data -o short")
      == failure(1, "on this data, paper never gets to table pay")
    expect read_file("short") is none
  })
}

test "NaN and Inf are missing among numbers, and are text among text" with scenarios {
  script = """
    load "w.csv"
    sort by x
    table t list id, x, code
    table t summarize count(x) as n, mean(x) as m, count(code) as codes
    """
  rows = "id,x,code\n1,9,Inf\n2,NaN,AB\n3,10,NaN\n4,-Inf,CD\n5,2,EF\n6,inf,GH\n7,nan,IJ\n8,Inf,KL\n9,-inf,MN\n"
  with_script(script, [("w.csv", rows)], () => {
    expect run_command("run paper --data data") == CommandResult {
      stdout: """
        Table t: list id, x, code
        id   x  code
         5   2  EF
         1   9  Inf
         3  10  NaN
         2   .  AB
         4   .  CD
         6   .  GH
         7   .  IJ
         8   .  KL
         9   .  MN

        Table t: summarize count(x) as n, mean(x) as m, count(code) as codes
        n  m  codes
        3  7      9

        """,
    }
  })
}

test "a comparison with the word missing is a mistake in the script" with scenarios {
  command =
    each("slice paper t", "slice paper t --data data", "run paper --data data", "tables paper")
  script = `
    load "w.csv"
    for code in 999, missing
      drop if wage == {code}
    end
    table t summarize count()
    `
  with_script(script, [("w.csv", wages)], () => {
    expect run_command(command) == failure(
      1,
      "paper:3: nothing can be compared with `missing`: use is_missing() (code = missing)",
    )
  })
}

test "a long id with a sign or a point keeps a group of its own" with scenarios {
  script = """
    load "ids.csv"
    table t summarize sum(x) as s by a
    table t summarize sum(x) as s by b
    table t summarize sum(c) as s
    """
  ids = """
    a,b,c,x
    9007199254740992.0,-9007199254740992,123456789012345.0,1
    9007199254740993.0,-9007199254740993,-123456789012340,2
    """
  with_script(script, [("ids.csv", ids)], () => {
    expect run_command("run paper --data data") == CommandResult {
      stdout: """
        Table t: summarize sum(x) as s by a
        a                   s
        9007199254740992.0  1
        9007199254740993.0  2

        Table t: summarize sum(x) as s by b
        b                  s
        -9007199254740992  1
        -9007199254740993  2

        Table t: summarize sum(c) as s
        s
        5

        """,
    }
  })
}

test "a fraction that rounds to a power of ten still has six digits" with scenarios {
  script = `table u "Rounding" summarize 0.99999999 as a, -9.9999999 as b, 0.000099999999 as c, 99999.99 as d`
  with_script(script, [], () => {
    expect run_command("run paper --data data") == CommandResult {
      stdout: """
        Table u: Rounding
              a         b            c       d
        1.00000  -10.0000  0.000100000  100000

        """,
    }
  })
}

test "subtraction, division and >= each bind at their own level" with scenarios {
  script = `table t "Binding" summarize 10 - 2 * 3 as a, 1997 % 100 / 10 as b, 0 and 1 >= 0 as c`
  with_script(script, [], () => {
    expect run_command("run paper --data data")
      == CommandResult { stdout: "Table t: Binding\na        b  c\n4  9.70000  0\n" }
  })
}

test "three panels are printed in the order that a loop added them" with scenarios {
  script = `
    load "w.csv"
    for k in 1..3
      table t "Panel {k}" summarize sum(wage * (id == {k})) as w
    end
    `
  with_script(script, [("w.csv", wages)], () => {
    expect run_command("run paper --data data") == CommandResult {
      stdout: "Table t: Panel 1\n w\n10\n\nTable t: Panel 2\n w\n20\n\nTable t: Panel 3\n w\n60\n",
    }
  })
}

// What's around a `table` statement.
table Setting | text: Str {
  plain       | "TABLE"
  branch      | "if 0\nelse\nTABLE\nend"
  preserved   | "preserve\nTABLE\nend"
  after_load  | "load \"workers.csv\"\nTABLE"
}

type Passes = Int where 1 <= it <= 40
data Addition { is_to_t: Bool, setting: Setting, passes: Passes }

// The panels are numbered as they're added, to either table.
test "a table has each panel that was added to it, in that order" (additions: List<Addition>)
    with scenarios {
  set_time_limit(120s)
  var script = "let $n = 0\ntable t summarize 0 as n\n", count = 0
  var panels: List<Text> = ["Table t: summarize 0 as n\nn\n0\n"]
  for addition in additions {
    statement = "table {if addition.is_to_t { "t" } else { "u" }} \"Next\" summarize $n as n"
    script.add("for i in 1..{addition.passes}\nlet $n = $n + 1\n")
    script.add("{addition.setting.text.replace("TABLE", statement)}\nend\n")
    for _ in 0..addition.passes {
      count += 1
      heading = "n".pad_start("{count}".size)
      if addition.is_to_t { panels.push("Table t: Next\n{heading}\n{count}\n") }
    }
  }

  shown = panels.join("\n")
  with_script(script, [], () => {
    printed = run_command("run paper --data data").stdout
    expect printed == shown or printed.starts_with("{shown}\nTable u: ")
    expect run_command("slice paper t --data data").stderr == agreed(shown)
  })
}

test "a calendar year and its square aren't collinear" with scenarios {
  script = "load \"y.csv\"\nderive year2 = year * year\ntable t regress y on year, year2"
  years = "year,y\n2001,3\n2002,1\n2003,4\n2004,1\n2005,5\n2006,9\n"
  with_script(script, [("y.csv", years)], () => {
    expect run_command("run paper --data data") == CommandResult {
      stdout: """
        Table t: regress y on year, year2
        term         estimate  std_error
        year         -2431.71    1157.31
        year2        0.607143   0.288822
        (constant)    2434848    1159336
        (rows)              6          .
        (R squared)  0.791609          .

        """,
    }
  })
}

test "two Unix times are fitted, but not with their difference" with scenarios {
  script = "load \"v.csv\"\ntable t regress y on start, stop"
  with_script(script, [("v.csv", times)], () => {
    expect run_command("run paper --data data") == CommandResult {
      stdout: """
        Table t: regress y on start, stop
        term           estimate  std_error
        start         0.0111740  0.0525239
        stop         -0.0109797  0.0531547
        (constant)      -330230    3768379
        (rows)                5          .
        (R squared)   0.0326848          .

        """,
    }

    write_file(
      "paper",
      "load \"v.csv\"\nderive secs = stop - start\ntable t regress y on start, stop, secs",
    )
    message = "paper:3: `secs` is collinear with the constant and the columns before it"
    expect run_command("slice paper t --data data")
      == failure(1, "{message}. The slice alone fails too: {message}")
  })
}

const five_workers = "id,age,wage\n1,34,20\n2,17,8\n3,51,31\n4,28,14\n5,45,26\n"

test "a draw picks a random subsample" with scenarios {
  script = """
    seed 1234567
    load "w.csv"
    draw u
    table numbers list id, u
    keep if u < 0.5
    table sample list id, wage
    """
  with_script(script, [("w.csv", five_workers)], () => {
    expect run_command("run paper --data data") == CommandResult {
      stdout: """
        Table numbers: list id, u
        id         u
         1  0.350080
         2  0.173644
         3  0.532207
         4  0.249008
         5  0.889529

        Table sample: list id, wage
        id  wage
         1    20
         2     8
         4    14

        """,
    }
  })
}

test "draws follow the current order, and a seed starts them afresh" with scenarios {
  script = """
    load "w.csv"
    drop if age < 18
    sort by wage desc
    seed 0
    draw u
    draw wage
    seed count() - 4
    draw seed
    seed 2147483647
    draw draw
    table t list id, u, wage, seed, draw
    """
  with_script(script, [("w.csv", five_workers)], () => {
    expect run_command("run paper --data data") == CommandResult {
      stdout: """
        Table t: list id, u, wage, seed, draw
        id          u      wage       seed       draw
         3   0.883311  0.106347   0.883311   0.382724
         5   0.431528  0.327326   0.431528  0.0370249
         1  0.0264338  0.173868  0.0264338   0.395369
         4   0.970882  0.771547   0.970882   0.871871

        """,
    }
  })
}

test "the sequence is no part of a dataset" with scenarios {
  script = """
    seed 42
    load "w.csv"
    save all
    preserve
      keep if age > 40
      draw u
      table older list id, u
    end
    keep if age > 99
    draw u
    load all
    draw u
    table everyone list id, u
    """
  with_script(script, [("w.csv", five_workers)], () => {
    expect run_command("run paper --data data") == CommandResult {
      stdout: """
        Table older: list id, u
        id         u
         3  0.741565
         5  0.159910

        Table everyone: list id, u
        id          u
         1   0.278601
         2   0.344191
         3  0.0380302
         4   0.868228
         5   0.218405

        """,
    }
  })
}

test "a bad seed, or a draw with no seed or no data, is reported with its line" with scenarios {
  (script, message) = each(
    (
      "load \"w.csv\"\nif count() > 100\n  seed 1\nend\ndraw u\ntable t list id, u\n",
      "5: this run hasn't reached a `seed` yet",
    ),
    (
      "load \"w.csv\"\ntable t list id\nseed mean(wage)\ndraw u\ntable t list u\n",
      "3: a seed has to be a whole number from 0 to 2147483647",
    ),
    ("seed 1\ndraw u\n", "2: no data has been loaded"),
  )
  with_script(script, [("w.csv", five_workers)], () => {
    expect run_command("run paper --data data") == failure(1, "paper:{message}")
  })
}

test "a slice has just the seeds and draws that its table needs" with scenarios {
  script = """
    load "w.csv"
    derive log_wage = log(wage)
    seed 2027
    draw u
    derive placebo = u < 0.5
    table placebo summarize mean(wage), count() by placebo
    draw noise
    table noisy summarize mean(log_wage + noise)
    table pay summarize mean(log_wage)
    """
  with_script(script, [("w.csv", five_workers)], () => {
    placebo = run_command("slice paper placebo --data data")
    expect placebo.exit_code == 0 and placebo.stderr.ends_with(agreed(""))
    expect placebo.stdout == """
      # Table placebo, sliced from paper
      # Columns taken from loaded data: wage
      load "w.csv"                                            # line 1
      seed 2027                                               # line 3
      draw u                                                  # line 4
      derive placebo = u < 0.5                                # line 5
      table placebo summarize mean(wage), count() by placebo  # line 6

      """

    pay = run_command("slice paper pay --data data")
    expect pay.exit_code == 0 and pay.stderr.ends_with(agreed(""))
    expect pay.stdout == """
      # Table pay, sliced from paper
      # Columns taken from loaded data: wage
      load "w.csv"                        # line 1
      derive log_wage = log(wage)         # line 2
      table pay summarize mean(log_wage)  # line 9

      """
  })
}

test "a pass that has its own seed is sliced without the others" with scenarios {
  script = `
    load "w.csv"
    let $base = 100
    for r in 1..3
      seed $base + {r}
      draw u
      table trial{r} summarize sum(wage * (u < 0.5)) as treated
    end
    `
  with_script(script, [("w.csv", five_workers)], () => {
    trial2 = run_command("slice paper trial2 --data data")
    expect trial2.exit_code == 0 and trial2.stderr.ends_with(agreed(""))
    expect trial2.stdout == `
      # Table trial2, sliced from paper
      # Columns taken from loaded data: wage
      load "w.csv"                                                 # line 1
      let $base = 100                                              # line 2
      for r in 2                                                   # line 3, keeping 1 of 3
        seed $base + {r}                                           # line 4
        draw u                                                     # line 5
        table trial{r} summarize sum(wage * (u < 0.5)) as treated  # line 6
      end                                                          # line 7

      `
  })
}

test "unfinished lines that nothing calls are let be, and a merge's colon can be a placeholder's"
    with scenarios {
  script = `
    proc old()
      merge "b.csv" on id
      for v in a, b,
      end
      for y in 2020..2010
      end
    end
    proc bring(how)
      merge "b.csv" on {how}
    end
    load "a.csv"
    call bring("id: x")
    table t list id, x
    `
  with_script(script, [("a.csv", "id\n1\n2\n"), ("b.csv", "id,x\n1,5\n")], () => {
    expect run_command("slice paper t --data data") == CommandResult {
      stdout: `
        # Table t, sliced from paper
        # Columns taken from loaded data: id
        proc bring(how)           # line 8
          merge "b.csv" on {how}  # line 9
        end                       # line 10
        load "a.csv"              # line 11
        call bring("id: x")       # line 12
        table t list id, x        # line 13

        `,
      stderr: agreed("""
        Table t: list id, x
        id  x
         1  5
         2  .

        """),
    }
  })
}
