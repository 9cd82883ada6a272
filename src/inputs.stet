// Reads the script, and the data files that it names.
import cli
import io
import ./computation { DataFile, Files }
import ./dataset
import ./expansion
import ./program { Program }
import ./reports

pub fn read_script(script: cli.File) -> Text {
  claim never uses files except [io.read_text]
  claim before io.read_text(path, _) { identical(path, script.path()) }
  claim if succeeds { io.read_text returned result }

  io.read_text(script.path()) catch e { fail reports.unreadable_script(e) }
}

pub fn read_program(script: cli.File) -> Program {
  text = read_script(script)
  expansion.parse(text) catch e { fail reports.script_failure(script, e) }
}

pub fn read_files(script: Program, folder: Path) -> Files {
  claim every name in script.file_names {
    result.has(name) and any read_data_file(_, asked) returned file {
      asked == name and identical(result[name], file)
    }
  }

  claim before read_data_file(from, _) { identical(from, folder) }

  Map.of(script.file_names.keys(), name => (name, read_data_file(folder, name)))
}

pub fn read_data_file(folder: Path, name: Str) -> DataFile {
  claim never uses files except [io.read_text]
  claim before io.read_text(path, _) {
    path_inside(folder, name) is some(inner) and identical(path, inner)
  }

  claim if result is :readable(contents) {
    any io.read_text(_, _) returned text { identical(contents.value, dataset.parse(text)) }
  }

  path =
    data_path(folder, name) else return :unreadable("it has to be a path inside the data folder")
  text = io.read_text(path) catch e { return :unreadable("{e.reason}") }
  :readable(Frozen.of(dataset.parse(text) catch e { return :unreadable(e.message) }))
}

// Where the data file with this name is, or none if the name doesn't lead down into the folder.
pub fn data_path(folder: Path, name: Str) -> Path? { folder.inside(tidied(name)) }

// The claims have their own definition, so a slip in `data_path` would break them.
pub spec fn path_inside(folder: Path, name: Str) -> Path? { folder.inside(tidied(name)) }

// Leaves out each `./` and repeated slash, which `inside` would refuse. An absolute path stays one.
fn tidied(name: Str) -> Text {
  if name.starts_with("/") { return name }
  name.split('/').filter(part => part is not "" | ".").join("/")
}
