// A script in the form that's run.
import ./problem { ScriptError }
import ./step { Step }

pub data Program { body: List<Statement> }
pub data Statement { line: Int, step: Step }

pub fn parse(text: Str) -> Program {
  var body = List<Statement>()
  for index, line in text.lines() {
    if line.is_blank() { continue }
    parsed = step.parse(line) catch e { fail ScriptError { line: index + 1, message: e.message } }
    body.push(Statement { line: index + 1, step: parsed })
  }

  Program { body }
}

// The data files that the script names, whether or not a run gets to them.
pub fn Program.file_names(self) -> List<Text> {
  var names = Set<Text>()
  for statement in @body {
    if statement.step.work.action is :load(name) { names.add(name) }
  }

  names.keys()
}

pub fn Program.table_names(self) -> List<Text> {
  var names = Set<Text>()
  for statement in @body {
    if statement.step.target is :output(name) { names.add(name) }
  }

  names.keys()
}
