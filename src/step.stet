// The steps that do a script's work: what each computes, and which variables it reads and writes.
import ./expression { Expression }
import ./needs { action_needs }
import ./reads { Reads }
import ./variable { Place, Variable }
import ./words

// Each action computes one value. A list of names is what the rows are grouped by.
pub type Action =
  | load(Text)
  | copy_of(Place)
  | append(Text)  // The name is that of a saved dataset.
  | bring(Lookup)
  | derive(Expression, List<Text>)
  | group_keys(List<Text>)           // A file with a row for each group, which has just the keys.
  | measure(Expression, List<Text>)  // A column of that file.
  | scalar(Expression)
  | seed(Expression)
  | draw     // A column of the sequence's next numbers.
  | advance  // The sequence without those.
  | test(Expression)
  | keep(Expression, List<Text>)
  | sort(List<SortKey>)
  | add_panel(PanelRequest)

// An action that replaces a dataset computes only its file. Each of the other parts is carried over
// from the same part of these datasets, so that it can still be followed by itself.
pub fn Action.origins(self) -> List<Place> {
  match self {
    :copy_of(place) => [place]
    :append(name) => [:current, :saved(name)]
    else => []
  }
}

pub type Source = file(Text) | saved(Text)
pub data Lookup { source: Source, keys: List<Text>, column: Text }
pub data SortKey { column: Text, is_descending: Bool }
pub data PanelRequest { output: Text, caption: Text, content: Content }

pub type Content =
  | summarize(List<Measure>, List<Text>)
  | list(List<Text>)
  | regress(Text, List<Text>)

pub data Measure { label: Text, expression: Expression }

// When an action runs, it's given the variables in `reads` and no others. So the slicer and the
// interpreter can't disagree about what it depends on.
pub type Work { pub readonly action: Action, pub readonly reads: List<Variable> }
  claim every variable: Variable { @reads.has(variable) == action_needs(@action, variable) }
  claim if @reads.has(:rows) { @reads.has(:file) }

pub fn Work.new(take action: Action) -> Work {
  var reads = Reads.new()
  reads.add_action(action) catch TooDeep {} { fail words.too_deep() }
  Work { action, reads: reads.variables.keys() }
}

pub data Step { target: Variable, work: Work }
