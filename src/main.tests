// The three commands, on a simple script. A test that runs them for the sake of some other subject,
// such as `-o` or regressions, is in that subject's file.
import server/scenarios { CommandResult, read_file, run_command, write_file }
import ./command { agreed, failure, paper, pay_slice, pay_table, with_tool }

test "run prints every table, and tables lists their names" with scenarios {
  with_tool(() => {
    ages_table = "Table ages: summarize mean(age)\nmean(age)\n       35\n"
    expect run_command("run paper --data data")
      == CommandResult { stdout: "{ages_table}\n{pay_table}" }
    expect run_command("tables paper") == CommandResult { stdout: "ages\npay\n" }
  })
}

test "a mistake is reported with its file and line" with scenarios {
  with_tool(() => {
    expect run_command("tables gone") == failure(2, "gone: no such file or folder")
    write_file("typo", "\nlod")
    expect run_command("tables typo") == failure(1, "typo:2: expected a statement at `lod`")
    expect run_command("run paper --data elsewhere")
      == failure(1, `paper:1: can't read "workers.csv": no such file or folder`)
    write_file("data/workers.csv", "a\n\"1")
    expect run_command("run paper --data data")
      == failure(1, `paper:1: can't read "workers.csv": line 2: a quote isn't closed`)
  })
}

test "slice reports a wrong script or command line, and saves nothing" with scenarios {
  with_tool(() => {
    write_file("typo", "table t list x\ncall p(x")
    expect run_command("slice typo t -o short")
      == failure(1, "typo:2: expected `)` at the end of the line")
    write_file("empty", "")
    expect run_command("slice empty t -o short") == failure(2, "empty has no table t. It has none")
    expect run_command("slice paper -o short").exit_code == 2
    expect read_file("short") is none
  })
}

test "slice saves a script that runs by itself, after comparing the two" with scenarios {
  with_tool(() => {
    expect run_command("slice paper pay --data data -o short")
      == CommandResult { stderr: agreed(pay_table) }
    expect read_file("short") == pay_slice
    expect run_command("run short --data data") == CommandResult { stdout: pay_table }
  })
}

test "without data, slice says that nothing was run" with scenarios {
  with_tool(() => {
    notice = "Neither version was run. To compare them, add --data FOLDER.\n"
    expect run_command("slice paper pay") == CommandResult { stdout: pay_slice, stderr: notice }
  })
}

test "no slice is saved if the script has a mistake, or runs without making the table"
    with scenarios {
  with_tool(() => {
    expect run_command("slice paper t -o short")
      == failure(2, "paper has no table t. It has ages, pay")
    write_file("paper", "{paper}\nkeep if")
    expect run_command("slice paper pay --data data -o short")
      == failure(1, "paper:6: expected a value at the end of the line")
    write_file("paper", "if 0\n{paper}\nend")
    expect run_command("slice paper pay --data data -o short")
      == failure(1, "on this data, paper never gets to table pay")
    expect read_file("short") is none
  })
}
