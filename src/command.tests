// Helpers for the tests that run the real main on a simulated machine.
import server/scenarios { CommandResult, write_file }
import ./main
import ./samples

pub const paper = """
  load "workers.csv"
  derive double = wage * 2
  drop if age < 18
  table ages summarize mean(age)
  table pay summarize mean(wage) by region
  """

pub const pay_table = """
  Table pay: summarize mean(wage) by region
  region  mean(wage)
  north           35
  south           15

  """

pub const pay_slice = """
  # Table pay, sliced from paper
  # Columns taken from loaded data: age, region, wage
  load "workers.csv"                        # line 1
  drop if age < 18                          # line 3
  table pay summarize mean(wage) by region  # line 5

  """

// The machine has the script `paper`, its data in data/, and a file that's outside that folder.
pub fn with_tool(scene: fn()) {
  files: List<(Str, [u8])> = [
    ("paper", paper.bytes),
    ("data/workers.csv", samples.workers.bytes),
    ("secret.csv", "a\n1\n".bytes),
  ]

  scenarios.run(main.main, autostart: false, files: files, scene)
}

// The same, but `paper` holds this script, and data/ has these files too, each a name and its CSV.
pub fn with_script(script: Str, data_files: [(Str, Str)], scene: fn()) {
  with_tool(() => {
    write_file("paper", script)
    for (name, text) in data_files { write_file("data/{name}", text) }
    scene()
  })
}

pub fn failure(exit_code: u8, message: Str) -> CommandResult {
  CommandResult { exit_code, stderr: "onetable: {message}\n" }
}

// The report on a slice whose two versions both made this table.
pub fn agreed(shown: Str) -> Text {
  "{shown}\nBoth versions were run, and they make exactly this table.\n"
}

// The report on a slice that made this table alone, after the full script failed for this reason.
pub fn not_compared(shown: Str, reason: Str) -> Text {
  verdict = "Only the slice ran, so the two versions weren't compared."
  "{shown}\nThe full script failed: {reason}\n{verdict}\n"
}
