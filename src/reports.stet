// All that the command says on standard error, and the exit codes that go with it.
import cli
import io
import printf
import ./panel { Panel }
import ./problem { ScriptError }

pub table Exit   | code: u8 {
  script_failed  | 1
  bad_request    | 2
  output_lost    | 3
  tables_differ  | 4
  only_slice_ran | 5
}

pub data Failure { exit: Exit, message: Text }

// What the editor is told once the slice is written. With no `exit`, the command has succeeded.
pub data Report { text: Text, exit: Exit? = none }

pub const not_run_report = "Neither version was run. To compare them, add --data FOLDER."

pub fn agreement_report(name: Str, panels: [Frozen<Panel>]) -> Text {
  "{panel.render(name, panels)}\nBoth versions were run, and they make exactly this table."
}

pub fn lone_report(
  name: Str,
  panels: [Frozen<Panel>],
  script: cli.File,
  error: ScriptError,
) -> Text {
  """
    {panel.render(name, panels)}
    The full script failed: {printf.replace_control_chars(located(script, error))}
    Only the slice ran, so the two versions weren't compared.
    """
}

fn located(script: cli.File, error: ScriptError) -> Text {
  "{script.text()}:{error.line}: {error.message}"
}

pub fn unreadable_script(error: io.Error) -> Failure {
  Failure { exit: :bad_request, message: error.unquoted() }
}

pub fn script_failure(script: cli.File, error: ScriptError) -> Failure {
  Failure { exit: :script_failed, message: located(script, error) }
}

pub fn no_such_table(script: cli.File, name: Str, known: [Text]) -> Failure {
  names = if known.is_empty() { "none" } else { known.join(", ") }
  Failure { exit: :bad_request, message: "{script.text()} has no table {name}. It has {names}" }
}

pub fn never_made(script: cli.File, name: Str) -> Failure {
  Failure {
    exit: :script_failed,
    message: "on this data, {script.text()} never gets to table {name}",
  }
}

pub fn tables_differ() -> Failure {
  Failure {
    exit: :tables_differ,
    message: "the slice doesn't reproduce the table, which is a bug in onetable",
  }
}

// In these two, the full script has failed with `first`, and the slice has then been run alone.
pub fn fails_alone(script: cli.File, first: ScriptError, second: ScriptError) -> Failure {
  second_failure(script, first, "fails too: {located(script, second)}")
}

pub fn never_made_alone(script: cli.File, first: ScriptError, name: Str) -> Failure {
  second_failure(script, first, "never gets to table {name}")
}

fn second_failure(script: cli.File, first: ScriptError, ending: Str) -> Failure {
  Failure { exit: :script_failed, message: "{located(script, first)}. The slice alone {ending}" }
}

// Why `-o` mustn't replace a file. One that can't be looked at is refused too.
pub type Refusal = input | maybe_input(io.Error) | not_slice | maybe_not_slice(io.Error)

pub fn refused(out: cli.File, refusal: Refusal) -> Failure {
  message = match refusal {
    :input => "{out.text()} is an input, so it can't be overwritten"
    :maybe_input(error) => "can't tell whether the output is an input: {error.unquoted()}"
    :not_slice => "{out.text()} isn't empty or a slice, so it can't be overwritten"
    :maybe_not_slice(error) => "can't tell whether the output is a slice: {error.unquoted()}"
  }

  Failure { exit: :bad_request, message }
}

pub fn output_lost(error: io.Error) -> Failure {
  Failure { exit: :output_lost, message: "can't write the output: {error.unquoted()}" }
}
