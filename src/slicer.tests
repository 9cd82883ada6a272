import server/scenarios { CommandResult, run_command }
import ./command { agreed, with_script }
import ./panel
import ./problem { ScriptError }
import ./samples

const paper = `
  # Prepare the data.
  proc unused()
    keep if 0
  end
  proc logged(v)
      derive log_{v} = log({v})   # natural
      derive square_{v} = {v} * {v}
  end
  load "workers.csv"
  merge "firms.csv" on firm: sector, size
  for v in age, wage, size
    call logged({v})
  end
  if count() > 3
    drop if age < 18
  else
    derive few = 1
  end
  for year in 1990..1995
    table t{year} summarize $rate
    if {year} > 1990
      let $rate = 1
    end
  end
  table pay regress log_wage on log_size
  `

test "the slice has the kept lines, with narrower lists and their origins" {
  expect cut(paper, "paper", "pay").text == `
    # Table pay, sliced from paper
    # Columns taken from loaded data: age, firm, wage
    proc logged(v)                          # line 5
      derive log_{v} = log({v})             # line 6
    end                                     # line 8
    load "workers.csv"                      # line 9
    merge "firms.csv" on firm: size         # line 10, keeping 1 of 2
    for v in wage, size                     # line 11, keeping 2 of 3
      call logged({v})                      # line 12
    end                                     # line 13
    if count() > 3                          # line 14
      drop if age < 18                      # line 15
    end                                     # line 18
    table pay regress log_wage on log_size  # line 25

    `
}

test "a range is narrowed to the passes that matter" {
  expect cut(paper, "paper", "t1992").text
    .contains("for year in 1990..1992           # line 19, keeping 3 of 6\n")
}

test "an else is kept even if all that's before it is cut" {
  expect cut("if 0\nlet $a = 1\nelse\ntable t list a\nend", "two\nlines", "t").text == """
    # Table t, sliced from two\u{fffd}lines
    # Columns taken from loaded data: a
    if 0              # line 1
    else              # line 3
      table t list a  # line 4
    end               # line 5

    """
}

test "a kept call keeps its procedure, even if none of that one's lines matter" {
  script = "proc a()\ntable t summarize 1\nend\nproc b()\nend\nfor p in a, b\ncall \{p}()\ntable t summarize 2\nend"
  expect cut(script, "s", "t").text.contains("proc b()")
}

test "an unknown table is refused" {
  expect cut("table a list x\ntable b list x", "s", "c") fails NoSuchTable { known: ["a", "b"] }
}

test "a comparison notices a slice that fails, or that's off in the last bit" {
  sliced = cut("table t summarize 0.1 + 0.2 as x", "s", "t")
  expect sliced.compare(samples.files()) is :same(_)
  wrong = each("table t summarize 0.3 as x", "table t summarize $x", "")
  captioned = wrong.replace("table t", `table t "summarize 0.1 + 0.2 as x"`)
  expect compare_runs(sliced.full, expansion.parse(captioned), "t", samples.files()) == :different
}

test "a comparison gives the full script's table, unless that script never gets to it" {
  script = "load \"workers.csv\"\nif count() > 5\ntable t list id\nend\ntable u summarize max(age)"
  expect cut(script, "s", "t").compare(samples.files()) == :never_made
  expect cut(script, "s", "u").compare(samples.files()) is :same(panels)
    and panel.render("u", panels) == "Table u: summarize max(age)\nmax(age)\n      45\n"
}

test "a list isn't shortened to a range that's too large to be read back" {
  ids = "9223372036854775807, 9223372036854775808"
  script = "for i in {ids}, 5\nlet $a\{i} = 1\nend\ntable t summarize $a9223372036854775807 + $a9223372036854775808"
  expect cut(script, "s", "t").text.contains("for i in {ids} ")
}

test "a slice that's run alone makes its table, or never gets to it" {
  script = "load \"gone.csv\"\nload \"workers.csv\"\nif count() > 5\ntable t list id\nend\ntable u summarize max(age)"
  expect cut(script, "s", "u").compare(samples.files()) fails ScriptError { line: 1, .. }
  expect cut(script, "s", "t").run_alone(samples.files()) is none
  expect cut(script, "s", "u").run_alone(samples.files()) is some(panels)
    and panel.render("u", panels) == "Table u: summarize max(age)\nmax(age)\n      45\n"
}

test "a slice that fails alone gives the author's lines, for the statement and for each call" {
  // The header has a second line only if the slice takes a column from loaded data.
  (operand, reason) =
    each(("$gone", "`$gone` hasn't been set"), ("sum(x)", "no data has been loaded"))
  script = `
    # A comment and a blank line.

    let $unread = 1
    proc inner(v)
      let $unread = 2
      let $k = {v}
    end
    proc outer(v)
      call inner({v})
    end
    for v in 1, OPERAND
      let $unread = 3
      call outer({v})
    end
    table t summarize $k
    `.replace("OPERAND", operand)
  message =
    "{reason} (in inner({operand}) from line 9; in outer({operand}) from line 13; v = {operand})"
  expect cut(script, "s", "t").run_alone(samples.files()) fails ScriptError { line: 6, message }
}

test "a merge or a for whose list can't be found without its placeholders is kept or cut whole" {
  script = `
    proc p(how, loop)
      merge "firms.csv" on {how}
      for {loop}
        derive x{v} = {v}
      end
    end
    load "workers.csv"
    call p("firm: sector, size", "v in 1..3")
    table t summarize sum(size)
    table u summarize sum(x2)
    `
  (merged, looped) = (cut(script, "s", "t"), cut(script, "s", "u"))
  expect merged.text.contains(`merge "firms.csv" on {how}  `) and not merged.text.contains("for ")
  expect looped.text.contains(`for {loop}  `) and not looped.text.contains("merge")
  for sliced in [merged, looped] {
    expect not sliced.text.contains("keeping") and sliced.compare(samples.files()) is :same(_)
  }
}

test "a for and a collapse that are kept whole get all that their lists need" with scenarios {
  script = `
    proc gather(loop, how)
      for {loop}
        append "wave{y}.csv"
      end
      collapse {how}
    end
    load "wave1.csv"
    for k in 1..5
      derive w{k} = wage * {k}
    end
    call gather("y in 2..3", "sum(w2) as a, sum(w3) as b by g")
    table t list g, a
    `
  waves: List<(Str, Str)> = [
    ("wave1.csv", "g,wage\n1,70\n2,90\n"),
    ("wave2.csv", "g,w2\n1,1\n"),
    ("wave3.csv", "g,w2\n2,3\n"),
  ]

  with_script(script, waves, () => {
    expect run_command("slice paper t --data data") == CommandResult {
      stdout: `
        # Table t, sliced from paper
        # Columns taken from loaded data: g, w2, w3, wage
        proc gather(loop, how)                                       # line 1
          for {loop}                                                 # line 2
            append "wave{y}.csv"                                     # line 3
          end                                                        # line 4
          collapse {how}                                             # line 5
        end                                                          # line 6
        load "wave1.csv"                                             # line 7
        for k in 2..3                                                # line 8, keeping 2 of 5
          derive w{k} = wage * {k}                                   # line 9
        end                                                          # line 10
        call gather("y in 2..3", "sum(w2) as a, sum(w3) as b by g")  # line 11
        table t list g, a                                            # line 12

        `,
      stderr: agreed("Table t: list g, a\ng    a\n1  141\n2  183\n"),
    }
  })
}
