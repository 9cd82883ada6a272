// These tests run the real main on a simulated machine.
import server/scenarios { CommandResult, run_command, write_file }
import ./samples

const paper = """
  load "workers.csv"
  derive double = wage * 2
  drop if age < 18
  table ages summarize mean(age)
  table pay summarize mean(wage) by region
  """

const pay_table = """
  Table pay: summarize mean(wage) by region
  region  mean(wage)
  north           35
  south           15

  """

fn with_tool(scene: fn()) {
  files: List<(Str, [u8])> = [
    ("paper", paper.bytes),
    ("data/workers.csv", samples.workers.bytes),
    ("secret.csv", "a\n1\n".bytes),
  ]

  scenarios.run(main, autostart: false, files: files, scene)
}

fn failure(exit_code: u8, message: Str) -> CommandResult {
  CommandResult { exit_code, stderr: "onetable: {message}\n" }
}

test "run prints every table, and tables lists their names" with scenarios {
  with_tool(() => {
    ages_table = "Table ages: summarize mean(age)\nmean(age)\n       35\n"
    expect run_command("run paper --data data")
      == CommandResult { stdout: "{ages_table}\n{pay_table}" }
    expect run_command("tables paper") == CommandResult { stdout: "ages\npay\n" }
  })
}

test "a mistake is reported with its file and line" with scenarios {
  with_tool(() => {
    expect run_command("tables gone") == failure(2, "gone: no such file or folder")
    write_file("typo", "\nlod")
    expect run_command("tables typo") == failure(1, "typo:2: expected a statement at `lod`")
    expect run_command("run paper --data elsewhere")
      == failure(1, `paper:1: can't read "workers.csv": no such file or folder`)
    write_file("data/workers.csv", "a\n\"1")
    expect run_command("run paper --data data")
      == failure(1, `paper:1: can't read "workers.csv": line 2: a quote isn't closed`)
  })
}

test "a script can't read outside the data folder" with scenarios {
  name = each("../secret.csv", "/secret.csv", "")
  with_tool(() => {
    write_file("spy", "load \"{name}\"\ntable t list a")
    expect run_command("run spy --data data")
      == failure(1, "spy:1: can't read \"{name}\": it has to be a path inside the data folder")
  })
}
