// What `slice --data` does when the full script fails.
import server/scenarios { CommandResult, read_file, run_command, write_file }
import ./command { failure, not_compared, paper, pay_table, with_script, with_tool }
import ./samples { wages }

test "a table that doesn't use a restricted file still gets its slice" with scenarios {
  script = """
    load "w.csv"
    merge "restricted.csv" on id: tax
    drop if wage > 50
    table taxes summarize mean(tax)
    table pay summarize mean(wage)
    """
  with_script(script, [("w.csv", wages)], () => {
    reason = `paper:2: can't read "restricted.csv": no such file or folder`
    expect run_command("slice paper pay --data data") == CommandResult {
      exit_code: 5,
      stdout: """
        # Table pay, sliced from paper
        # Columns taken from loaded data: wage
        load "w.csv"                    # line 1
        drop if wage > 50               # line 3
        table pay summarize mean(wage)  # line 5

        """,
      stderr: not_compared("Table pay: summarize mean(wage)\nmean(wage)\n        15\n", reason),
    }

    expect run_command("run paper --data data") == failure(1, reason)
  })
}

test "however the full script fails, the table that's shown is the saved slice's" with scenarios {
  (line, reason) = each(
    ("keep if tall", "there's no column `tall`"),
    (`load "damaged.csv"`, `can't read "damaged.csv": line 2: a quote isn't closed`),
    (
      `load "../secret.csv"`,
      `can't read "../secret.csv": it has to be a path inside the data folder`,
    ),
    ("let $k = log(0) + $j", "`$j` hasn't been set"),
  )

  // The failure comes before the table is begun, between its two panels, or after it's finished.
  at = each(0, 5, 6)
  with_tool(() => {
    var lines = paper.lines().map(text => copy text) + ["table pay list id"]
    lines.insert(at, "preserve\nload \"workers.csv\"\n{line}\nend")
    write_file("paper", lines.join("\n"))
    write_file("data/damaged.csv", "a\n\"1")
    write_file("short", "# Table old, sliced from paper\n")
    shown = "{pay_table}\nTable pay: list id\nid\n 2\n 3\n 4\n 5\n"
    expect run_command("slice paper pay --data data -o short")
      == CommandResult { exit_code: 5, stderr: not_compared(shown, "paper:{at + 3}: {reason}") }

    expect run_command("run short --data data") == CommandResult { stdout: shown }
  })
}

test "if the slice can't make the table either, both failures are given and nothing is written"
    with scenarios {
  (ending, outcome) = each(
    (
      "derive y = log(salary)\ntable pay summarize mean(y)",
      "fails too: paper:6: there's no column `salary`",
    ),
    ("if count() > 3\ntable pay list id\nend", "never gets to table pay"),
  )
  out = each("", " -o short")
  script = """
    load "restricted.csv"
    table taxes summarize mean(tax)

    load "w.csv"
    derive junk = 1
    {ending}
    """
  with_script(script, [("w.csv", wages)], () => {
    first = `paper:1: can't read "restricted.csv": no such file or folder`
    expect run_command("slice paper pay --data data{out}")
      == failure(1, "{first}. The slice alone {outcome}")
    expect read_file("short") is none
  })
}
