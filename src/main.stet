// The command line, and all that reads or writes a file.
import cli
import io
import system
import ./computation { DataFile, Files }
import ./dataset
import ./expansion
import ./machine
import ./panel
import ./problem { Problem, ScriptError }
import ./program { Program }

// Cuts an analysis script down to what one of its tables needs.
type Command =
  | run(script: cli.File, RunOptions)  // run a script and print its tables
  | tables(script: cli.File)           // list the names of a script's tables

data RunOptions {
  folder: cli.File,  // the folder that has the script's data files
}

Command is cli.Cli
RunOptions is cli.Cli { folder as "--data FOLDER" }

table Exit      | code: u8 {
  script_failed | 1
  bad_request   | 2
  output_lost   | 3
}

data Failure { exit: Exit, message: Text }

fn script_failure(script: cli.File, error: ScriptError) -> Failure {
  Failure { exit: :script_failed, message: "{script.text()}:{error.line}: {error.message}" }
}

fn read_script(script: cli.File) -> Text {
  io.read_text(script.path()) catch e { fail Failure { exit: :bad_request, message: e.unquoted() } }
}

fn read_program(script: cli.File) -> Program {
  text = read_script(script)
  expansion.parse(text) catch e { fail script_failure(script, e) }
}

fn read_files(script: Program, folder: Path) -> Files {
  Map.of(script.file_names.keys(), name => (name, read_data_file(folder, name)))
}

fn read_data_file(folder: Path, name: Str) -> DataFile {
  path = folder.inside(name) else return :unreadable("it has to be a path inside the data folder")
  text = io.read_text(path) catch e { return :unreadable("{e.reason}") }
  :readable(Frozen.of(dataset.parse(text) catch e { return :unreadable(e.message) }))
}

fn print(text: Str) {
  io.with_stdout(add => add(text)) catch e {
    fail Failure { exit: :output_lost, message: "the output is incomplete: {e.unquoted()}" }
  }
}

fn run_script(script: cli.File, options: RunOptions) {
  full = read_program(script)
  files = read_files(full, options.folder.path())
  state = machine.run(full, files) catch e { fail script_failure(script, e) }
  print(full.table_names.filter_map(name => panel.render(name, try state.output(name))).join("\n"))
}

fn list_tables(script: cli.File) {
  print(read_program(script).table_names.map(name => "{name}\n").join(""))
}

fn main() -> u8 {
  command = cli.read<Command>("onetable") catch e { return cli.report(e) }
  {
    match command {
      :run(script, options) => run_script(script, options)
      :tables(script) => list_tables(script)
    }
  } catch failure {
    return io.report(failure.exit.code, "onetable: {system.unquoted_line(failure.message)}")
  }

  0
}
