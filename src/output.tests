// Where `-o` saves a slice, and which files it refuses to replace.
import file_details
import sim
import server/scenarios { CommandResult, read_file, read_file_bytes, run_command, write_file }
import ./command { failure, paper, pay_slice, with_script, with_tool }
import ./samples { times }

test "the slice never overwrites an input" with scenarios {
  out = each("./paper", "data/workers.csv")
  with_tool(() => {
    expect run_command("slice paper pay --data data -o {out}")
      == failure(2, "{out} is an input, so it can't be overwritten")
    expect read_file("paper") == paper and read_file("data/workers.csv") == samples.workers
  })
}

test "without data, the slice is saved too, but not over the script" with scenarios {
  with_tool(() => {
    expect run_command("slice paper pay -o paper")
      == failure(2, "paper is an input, so it can't be overwritten")
    expect run_command("slice paper pay -o short").exit_code == 0
    expect read_file("paper") == paper and read_file("short") == pay_slice
  })
}

test "a file is an input even if it's only merged or appended, or only the full script names it"
    with scenarios {
  line =
    each(`merge "firms.csv" on firm: size`, `append "firms.csv"`, "if 0\nload \"firms.csv\"\nend")
  script = "{paper}\n{line}"
  with_script(script, [("firms.csv", samples.firms)], () => {
    expect run_command("slice paper pay --data data -o data/firms.csv")
      == failure(2, "data/firms.csv is an input, so it can't be overwritten")
    expect read_file("data/firms.csv") == samples.firms
  })
}

test "an empty file that the script names stays empty" with scenarios {
  script = "load \"w.csv\"\ntable t list id\nappend \"late.csv\""
  with_script(script, [("w.csv", "id\n1\n"), ("late.csv", "")], () => {
    expect run_command("slice paper t --data data -o data/late.csv")
      == failure(2, "data/late.csv is an input, so it can't be overwritten")
    expect read_file("data/late.csv") == ""
  })
}

fn not_a_slice(out: Str) -> CommandResult {
  failure(2, "{out} isn't empty or a slice, so it can't be overwritten")
}

test "a data file isn't overwritten, however the script names it, with or without --data"
    with scenarios {
  (naming, option) = each(
    (`load "../data/v.csv"`, " --data data"),
    (`load "/here/data/v.csv"`, " --data data"),
    ("proc unused()\nload \"v.csv\"\nend", " --data data"),
    (`load "v.csv"`, ""),
  )
  script = "{naming}\nload \"w.csv\"\ntable t list id\n"
  with_script(script, [("v.csv", times), ("w.csv", "id\n7\n")], () => {
    expect run_command("slice paper t{option} -o data/v.csv") == not_a_slice("data/v.csv")
    expect read_file("data/v.csv") == times
  })
}

table Opening | text: Str {
  nothing     | ""
  header      | "# Table "
  cut_short   | "# Table"
  lower_case  | "# table "
  second_line | "\n# Table "
  marked      | "\u{feff}# Table "
}

// The script never names this file, so only what it holds can save it.
test "whatever a file holds, it's replaced if it's empty or a slice, and otherwise left as it is" (
  opening: Opening,
  rest: List<u8>,
  has_data: Bool,
) with scenarios {
  contents = concat([opening.text, rest])
  with_tool(() => {
    write_file("old", contents)
    outcome = run_command("slice paper pay -o old{if has_data { " --data data" } else { "" }}")
    if contents.is_empty() or contents.starts_with("# Table ") {
      expect outcome.exit_code == 0 and read_file("old") == pay_slice
    } else {
      expect outcome == not_a_slice("old") and read_file_bytes("old") == contents
    }
  })
}

test "a file that can't be read is left as it is" with scenarios {
  contents = each("", pay_slice, times)
  with_tool(() => {
    write_file("locked", contents)
    file_details.chmod("locked", 0o200)
    outcome = run_command("slice paper pay -o locked")
    expect outcome.exit_code == 2 and outcome.stderr.contains("locked: access is denied")
    file_details.chmod("locked", 0o600)
    expect read_file("locked") == contents
  })
}

test "a file that appears while the data is being read isn't overwritten" with scenarios {
  with_tool(() => {
    names = List.filled_by(100, at => "{at}.csv")
    for name in names { write_file("data/{name}", times) }
    write_file("paper", names.map(name => "load \"{name}\"\n").join("") + "table t list y")
    (outcome, _) = sim.pause_at_file_operation(
      50,
      1m,
      () => run_command("slice paper t --data data -o late"),
      _ => write_file("late", times),
    )

    expect outcome == not_a_slice("late") and read_file("late") == times
  })
}

test "the slice replaces an earlier one, unless that's the script or a file that it names"
    with scenarios {
  with_tool(() => {
    write_file("data/short", "# Table old, sliced from paper\n")
    expect run_command("slice paper pay --data data -o data/short").exit_code == 0
    expect read_file("data/short") == pay_slice
    expect run_command("slice data/short pay -o data/short")
      == failure(2, "data/short is an input, so it can't be overwritten")
    write_file("paper", "{paper}\nload \"short\"")
    expect run_command("slice paper pay --data data -o data/short")
      == failure(2, "data/short is an input, so it can't be overwritten")
    expect read_file("data/short") == pay_slice
  })
}

test "a slice that can't be saved isn't reported as a success" with scenarios {
  with_tool(() => {
    expect run_command("slice paper pay --data data -o gone/short")
      == failure(3, "can't write the output: gone/short: no such file or folder")
  })
}

test "a slice that only ran alone still can't overwrite an input, or be lost quietly"
    with scenarios {
  script = "{paper}\nload \"firms.csv\"\nkeep if tall"
  with_script(script, [("firms.csv", samples.firms)], () => {
    expect run_command("slice paper pay --data data -o data/firms.csv")
      == failure(2, "data/firms.csv is an input, so it can't be overwritten")
    expect run_command("slice paper pay --data data -o gone/short")
      == failure(3, "can't write the output: gone/short: no such file or folder")
  })
}
