// The command line, and the steps that each of its commands takes.
import cli
import io
import system
import ./computation { Files }
import ./expansion
import ./inputs { read_data_file, read_files, read_program, read_script }
import ./machine
import ./output { is_apart_from_inputs, is_expendable, is_input, write }
import ./panel
import ./problem { ScriptError }
import ./reports { Report, agreement_report, lone_report, not_run_report, script_failure }
import ./runs { ran_alone, report_on_runs, was_compared }
import ./slicer { NoSuchTable, Sliced }

// These are the only ways to a file. The claims on each say which files it may touch.
claim never uses files except [read_script, read_data_file, is_input, is_expendable, write]
claim never uses write except [slice_script, run_script, list_tables]
claim never uses read_files except [slice_script, run_script]
claim never uses read_data_file except [read_files]

// Nothing but a script's own seeds can decide its random numbers.
claim never uses Random
claim never uses Clock

// Cuts an analysis script down to what one of its tables needs.
type Command =
  | slice(script: cli.File, name: Text, SliceOptions)  // write the script for the table NAME
  | run(script: cli.File, RunOptions)                  // run a script and print its tables
  | tables(script: cli.File)                           // list the names of a script's tables

data SliceOptions {
  folder: cli.File?,  // run both versions on the data files in this folder
  out: cli.File?,     // save the slice here, in place of printing it
}

data RunOptions {
  folder: cli.File,  // the folder that has the script's data files
}

Command is cli.Cli
SliceOptions is cli.Cli { folder as "--data FOLDER", out as "-o --out" }
RunOptions is cli.Cli { folder as "--data FOLDER" }

spec fn is_supplied(sliced: Sliced, files: Files) -> Bool {
  (last cut returned made and identical(made, sliced))
    and (last read_files returned found and identical(found, files))
}

// Returns the exit code.
fn slice_script(script: cli.File, name: Str, options: SliceOptions) -> u8 {
  claim before cut(source, asked) { identical(source, script) and asked == name }
  claim before read_files(_, from) {
    options.folder is some(folder) and identical(from, folder.path())
  }

  // All that's run is the one slice, on the files that were read.
  claim cut.calls.size <= 1
  claim before Sliced.compare(sliced, files) { is_supplied(sliced, files) }
  claim before Sliced.run_alone(sliced, files) { is_supplied(sliced, files) }

  // If there's data, nothing is written until the slice has made its table from it.
  claim before write(_, text) {
    last cut returned sliced
      and text == sliced.text
      and if options.folder is some(folder) {
        was_compared(sliced, folder.path()) or ran_alone(sliced, folder.path())
      }
  }

  // With data, the exit code is 0 only if both versions ran and agreed.
  claim if succeeds and options.folder is some(folder) {
    last cut returned sliced
      and if result == 0 {
        was_compared(sliced, folder.path())
      } else {
        result == 5 and ran_alone(sliced, folder.path())
      }
  }

  // The report comes after the slice. Its table is the slice's, and it says which versions ran.
  claim before io.print_error(_) { write returned _ }
  claim before io.print_error(report) {
    if options.folder is none {
      report == not_run_report
    } else if Sliced.compare failed {
      last Sliced.run_alone returned some(panels)
        and any Sliced.compare(_, _) failed error {
          report == lone_report(name, panels, script, error)
        }
    } else {
      last Sliced.compare returned :same(panels) and report == agreement_report(name, panels)
    }
  }

  // A file is saved only after it has been told apart from each of the inputs.
  claim before write(out, _) {
    if out is some(path) {
      last cut returned sliced and is_apart_from_inputs(path, script, sliced.full, options.folder)
    }
  }

  // Nor is it saved over anything but an empty file or a slice, whatever the script names.
  claim before write(out, _) {
    if out is some(path) { last is_expendable(path) returned true }
  }

  sliced = cut(script, name)
  if options.out is some(out) { output.check(out, script, sliced.full, options.folder) }
  verdict = if options.folder is some(folder) {
    report_on_runs(script, sliced, folder.path())
  } else {
    Report { text: not_run_report }
  }

  output.write_slice(options.out, sliced.text)
  io.print_error(verdict.text)
  verdict.exit?.code else 0
}

fn cut(script: cli.File, name: Str) -> Sliced {
  claim if succeeds { result.output == name }
  claim if succeeds {
    any read_script(source) returned text {
      identical(source, script) and identical(result.full, expansion.parse(text))
    }
  }

  text = read_script(script)
  slicer.cut(text, script.text(), name) catch e {
    fail match e {
      ScriptError(error) => script_failure(script, error)
      NoSuchTable(tables) => reports.no_such_table(script, name, tables.known)
    }
  }
}

fn run_script(script: cli.File, options: RunOptions) {
  claim before write(out, _) { out is none }
  claim before read_files(_, folder) { identical(folder, options.folder.path()) }

  full = read_program(script)
  files = read_files(full, options.folder.path())
  state = machine.run(full, files) catch e { fail script_failure(script, e) }
  write(
    none,
    full.table_names.filter_map(name => panel.render(name, try state.output(name))).join("\n"),
  )
}

fn list_tables(script: cli.File) {
  claim before write(out, _) { out is none }

  write(none, read_program(script).table_names.map(name => "{name}\n").join(""))
}

fn main() -> u8 {
  // Nothing turns a failure, or a slice that only ran alone, into exit code 0.
  claim after cli.read<Command> returned :slice(_, _, asked) {
    result != 0 or any slice_script(_, _, options) returned 0 { identical(options, asked) }
  }

  command = cli.read<Command>("onetable") catch e { return cli.report(e) }
  {
    match command {
      :slice(script, name, options) => return slice_script(script, name, options)
      :run(script, options) => run_script(script, options)
      :tables(script) => list_tables(script)
    }
  } catch failure {
    return io.report(failure.exit.code, "onetable: {system.unquoted_line(failure.message)}")
  }

  0
}
