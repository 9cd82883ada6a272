// Writes the command's output, and keeps `-o` from replacing a file that matters.
import cli
import file_details
import io
import ./inputs { data_path, path_inside }
import ./listing { slice_opening }
import ./program { Program }
import ./reports { refused }

// Fails unless the slice may be saved here. This comes before the runs, which can be long.
pub fn check(out: cli.File, script: cli.File, full: Program, folder: cli.File?) {
  clashes = is_input(out.path(), script, full, folder) catch e {
    fail refused(out, :maybe_input(e))
  }

  if clashes { fail refused(out, :input) }
  check_contents(out)
}

// Prints the slice, or saves it to a file that has passed `check`.
pub fn write_slice(out: cli.File?, text: Str) {
  if out is some(file) { check_contents(file) }  // They may have changed during the runs.
  write(out?.path(), text)
}

fn check_contents(out: cli.File) {
  may_replace = is_expendable(out.path()) catch e { fail refused(out, :maybe_not_slice(e)) }
  if not may_replace { fail refused(out, :not_slice) }
}

pub fn write(out: Path?, text: Str) {
  claim never uses files except [io.save_or_print]
  claim before io.save_or_print(path, _) { identical(path, out) }

  io.save_or_print(out, add => add(text)) catch e { fail reports.output_lost(e) }
}

spec fn is_apart(out: Path, input: Path) -> Bool {
  any io.is_same_file(a, b) returned false { identical(a, out) and identical(b, input) }
}

pub spec fn is_apart_from_inputs(
  out: Path,
  script: cli.File,
  full: Program,
  folder: cli.File?,
) -> Bool {
  is_apart(out, script.path()) and every name in full.file_names {
    if folder is some(root) and path_inside(root.path(), name) is some(path) { is_apart(out, path) }
  }
}

// Whether this is the script, or a file that it names in the data folder.
pub fn is_input(out: Path, script: cli.File, full: Program, folder: cli.File?) -> Bool {
  claim never uses files except [io.is_same_file]
  claim if succeeds and not result { is_apart_from_inputs(out, script, full, folder) }

  if io.is_same_file(out, script.path()) { return true }
  root = (folder else return false).path()
  full.file_names.any(name => data_path(root, name) is some(path) and io.is_same_file(out, path))
}

// Whether writing here would replace no file, or else one that's empty or a slice.
pub fn is_expendable(out: Path) -> Bool {
  claim never uses files except [files.read]

  found = io.stat(out) else return true
  if found.kind is not :file or is_stream(out) { return true }
  file = io.open(out)
  file.read_exact(0, 1) is none or file.read_exact(0, slice_opening.size) == slice_opening.bytes
}

// A stream such as /dev/stdout is only added to, even if the shell has sent it to a file.
fn is_stream(out: Path) -> Bool {
  if names_stream(out.display()) { return true }

  // `:invalid` is how the system says that this is no link, and so doesn't lead to a stream.
  target = file_details.link_target(out) catch io.Error { reason: :invalid, .. } { return false }
  names_stream(target)
}

fn names_stream(path: [u8]) -> Bool {
  descriptor = path.strip_prefix("/dev/fd/") else path.strip_prefix("/proc/self/fd/")
  path is "/dev/stdout" | "/dev/stderr" or descriptor?.to_u64() is not none
}
