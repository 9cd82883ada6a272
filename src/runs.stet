// Runs a script and its slice on the editor's data, and decides what to report.
import cli
import ./computation { Files }
import ./inputs { read_files }
import ./problem { ScriptError }
import ./reports { Report, agreement_report, lone_report }
import ./slicer { Sliced }

// Fails unless the slice is fit to be written.
pub fn report_on_runs(script: cli.File, sliced: Sliced, folder: Path) -> Report {
  files = read_files(sliced.full, folder)
  match sliced.compare(files) catch e { return report_on_slice(script, sliced, files, e) } {
    :same(panels) => Report { text: agreement_report(sliced.output, panels) }
    :never_made => fail reports.never_made(script, sliced.output)
    :different => fail reports.tables_differ()
  }
}

// Runs the slice alone, after the full script has failed with `error`.
fn report_on_slice(script: cli.File, sliced: Sliced, files: Files, error: ScriptError) -> Report {
  made = sliced.run_alone(files) catch e { fail reports.fails_alone(script, error, e) }
  panels = made else fail reports.never_made_alone(script, error, sliced.output)
  Report { text: lone_report(sliced.output, panels, script, error), exit: :only_slice_ran }
}

// Whether the two versions have agreed, on files that were read from this folder.
pub spec fn was_compared(sliced: Sliced, folder: Path) -> Bool {
  any read_files(script, from) returned files {
    identical(script, sliced.full)
      and identical(from, folder)
      and any Sliced.compare(compared, supplied) returned :same(_) {
        identical(compared, sliced) and identical(supplied, files)
      }
  }
}

// Whether the full script has failed on files from this folder, and the slice alone has made its
// table from them.
pub spec fn ran_alone(sliced: Sliced, folder: Path) -> Bool {
  any read_files(script, from) returned files {
    identical(script, sliced.full)
      and identical(from, folder)
      and any Sliced.compare(compared, supplied) failed _ {
        identical(compared, sliced) and identical(supplied, files)
      }
      and any Sliced.run_alone(run, supplied) returned some(_) {
        identical(run, sliced) and identical(supplied, files)
      }
  }
}
