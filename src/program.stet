// A script in the form that's run, with no `for` loops or calls left in it.
import ./problem { ScriptError }
import ./step { Step, Work }

// `table_names` and `file_names` have those that the script names, whether or not a run gets there.
pub data Program {
  body: List<Statement> = [],
  sites: List<Site> = [],
  table_names: Set<Text> = Set(),
  file_names: Set<Text> = Set(),
}

// `site` is a position in the program's `sites`. Steps that can't be parted have the same one.
pub data Statement { site: Size, kind: Kind }

pub type Kind =
  | step(Step)
  | branch(Work, List<Statement>, List<Statement>)
  | repeat(Work, List<Statement>)
  | preserve(List<Statement>)

// One use of a line of the script. A line has a site for each pass and each call that it's copied
// into, and the passes and the calls have sites of their own.
pub data Site {
  line: Int,
  parent: Size?,  // The block, the pass, the call or the collapse that this is directly inside.
  item: Size? = none,  // Which item of its line's list this is for, if that can be shortened.
  procedure_line: Int? = none,  // For a call, where its procedure is defined.
  context: Text = "",  // For a pass or a call, how an error describes it, apart from its line.
}

pub fn Program.error_at(self, site: Site, message: Str) -> ScriptError {
  var contexts = List<Text>(), next = site.parent
  while next is some(at) {
    outer = @sites[at]
    if outer.procedure_line is not none {
      contexts.push("{outer.context} from line {outer.line}")
    } else if not outer.context.is_empty() {
      contexts.push(outer.context)
    }

    next = outer.parent
  }

  if contexts.is_empty() { return ScriptError { line: site.line, message } }
  ScriptError { line: site.line, message: "{message} ({contexts.join("; ")})" }
}

// Returns the same program, with other line numbers for its errors to give.
pub fn Program.renumbered(self, new_line: fn(Int) -> Int) -> Program {
  sites = @sites.map(site => {
    Site { ..site, line: new_line(site.line), procedure_line: site.procedure_line.map(new_line) }
  })

  Program { ..self, sites }
}
