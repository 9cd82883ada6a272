// How a script's data files are found.
import server/scenarios { CommandResult, read_file, run_command, write_file }
import ./command { failure, paper, pay_slice, pay_table, with_script, with_tool }

test "a script can't read outside the data folder" with scenarios {
  name = each(
    "../secret.csv",
    "/secret.csv",
    "inner/../../secret.csv",
    "",
    "./../secret.csv",
    "/workers.csv",
    "//workers.csv",
    "/./workers.csv",
    "./",
  )
  with_tool(() => {
    reason = "can't read \"{name}\": it has to be a path inside the data folder"
    for (line, start) in [
      (1, "load \"{name}\""),
      (2, "load \"workers.csv\"\nmerge \"{name}\" on id: a"),
      (2, "load \"workers.csv\"\nappend \"{name}\""),
    ] {
      write_file("spy", "{start}\ntable t list a")
      message = "spy:{line}: {reason}"
      expect run_command("run spy --data data") == failure(1, message)
      expect run_command("slice spy t --data data")
        == failure(1, "{message}. The slice alone fails too: {message}")
    }
  })
}

test "a file's name can begin with ./" with scenarios {
  script = paper.replace("workers.csv", "./workers.csv")
  with_script(script, [], () => {
    expect run_command("run paper --data data").stdout.ends_with(pay_table)
  })
}

test "however a path down to a file is spelled, that file is read and isn't overwritten"
    with scenarios {
  name = each("", "./", ".//", "././") + "raw" + each("/", "//", "/./") + "a.csv"
  script = "load \"{name}\"\ntable t list a"
  with_script(script, [("raw/a.csv", "a\n7\n")], () => {
    expect run_command("run paper --data data")
      == CommandResult { stdout: "Table t: list a\na\n7\n" }
    expect run_command("slice paper t --data data -o data/raw/a.csv")
      == failure(2, "data/raw/a.csv is an input, so it can't be overwritten")
  })
}

test "a missing or damaged file doesn't matter unless the run gets to it" with scenarios {
  name = each("gone.csv", "damaged.csv", "../secret.csv")
  script = "{paper}\nif 0\nload \"{name}\"\nend"
  with_script(script, [("damaged.csv", "a\n\"1")], () => {
    expect run_command("slice paper pay --data data -o short").exit_code == 0
    expect read_file("short") == pay_slice
  })
}
