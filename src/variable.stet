// The state of a running script, divided into the pieces that dependencies are followed by.
//
// A row never moves: in every column, it keeps the position that it had in the loaded file.
// Dropping rows only changes `rows`, and sorting only changes `order`. So such a step is needed by
// just those later steps that read that variable, whatever columns any of them mention. An `append`
// makes a new file, in memory, from the rows that are left.
import ./column { Column }
import ./dataset { Dataset }
import ./order { Order }
import ./panel { Table }
import ./problem { problem }
import ./sequence { Sequence }
import ./stored { Stored }

pub type Variable =
  | file   // The loaded file, which supplies each column that no step has set.
  | rows   // The rows that haven't been dropped, in the file's order. If unset, all of them.
  | order  // All the rows, even dropped ones, in their sorted order. If unset, the file's order.
  | column(Text)
  | scalar(Text)
  | sequence           // The random numbers that are still to come.
  | output(Text)       // A table, with the panels that it has so far.
  | saved(Text, Part)  // Like one of the first four, but in the dataset that has this name.

// Where a dataset is kept, and what it's made of.
pub type Place = current | saved(Text)
pub type Part = file | rows | order | column(Text)

// Whether this is part of the current dataset.
pub fn Variable.is_in_dataset(self) -> Bool { self is :file | :rows | :order | :column(_) }

// The dataset that this is part of, if any.
pub fn Variable.place(self) -> Place? {
  if self is :saved(name, _) { return :saved(name) }
  if @is_in_dataset() { :current } else { none }
}

// That dataset, and which part of it this is.
pub fn Variable.location(self) -> (Place, Part)? {
  claim (result is none) == (self is :scalar(_) | :sequence | :output(_))
  claim if result is some((place, part)) { @place() == place and place.variable(part) == self }

  match self {
    :file => (:current, :file)
    :rows => (:current, :rows)
    :order => (:current, :order)
    :column(name) => (:current, :column(name))
    :saved(name, part) => (:saved(name), part)
    :scalar(_) | :sequence | :output(_) => none
  }
}

pub fn Place.variable(self, part: Part) -> Variable {
  if self is :saved(name) { return :saved(name, part) }
  match part {
    :file => :file
    :rows => :rows
    :order => :order
    :column(name) => :column(name)
  }
}

// To set a dataset's file is to replace that whole dataset.
pub fn Variable.replaced_place(self) -> Place? {
  if self is :file | :saved(_, :file) { @place() } else { none }
}

pub type Value =
  | file(Frozen<Dataset>)
  | rows(List<Int>)
  | order(Order)
  | column(Stored)
  | scalar(Column)  // It has one row.
  | sequence(Sequence)
  | panels(Frozen<Table>)
  | truth(Bool)

// All that a step can see: the variables that it says it reads, and their values if they're set.
pub type Inputs { pub readonly variables: [Variable], values: [Frozen<Value>?] }
  claim @variables.size == @values.size
  claim if @variables.has(:rows) { @variables.has(:file) }

pub fn Inputs.new(variables: [Variable], values: [Frozen<Value>?]) -> Inputs {
  require variables.size == values.size
  proved require if variables.has(:rows) { variables.has(:file) }

  Inputs { variables, values }
}

pub spec fn Inputs.has(self, variable: Variable) -> Bool { @variables.has(variable) }

// Whether these columns can be looked at, in the rows that are left.
pub spec fn Inputs.has_columns(self, names: [Text]) -> Bool {
  @has(:rows) and every name in names { @has(:column(name)) }
}

pub fn Inputs.get(self, variable: Variable) -> read Value? {
  from self
  proved require @has(variable)
  claim never panics

  at = @variables.find(variable) else panic("a step lists every variable that it reads")
  if @values[at] is some(shared_value) { shared_value.value } else { none }
}

pub fn Inputs.file(self, place: Place = :current) -> read Frozen<Dataset> {
  from self
  proved require @has(place.variable(:file))

  if @get(place.variable(:file)) is some(:file(loaded)) { return loaded }
  fail problem(match place {
    :current => "no data has been loaded"
    :saved(name) => "no data has been saved as `{name}`"
  })
}

pub fn Inputs.rows(self, place: Place = :current) -> List<Int> {
  proved require @has(place.variable(:file)), @has(place.variable(:rows))

  if @get(place.variable(:rows)) is some(:rows(rows)) { return rows }
  @file(place).all_rows()
}

pub fn Inputs.order(self) -> List<Int> {
  proved require @has(:file), @has(:order)

  if @get(:order) is some(:order(sorted)) { return sorted.rows() }
  @file().all_rows()
}

pub fn Inputs.column(self, name: Str, place: Place = :current) -> Frozen<Column> {
  proved require @has(place.variable(:file)), @has(place.variable(:column(name)))

  if @get(place.variable(:column(name))) is some(:column(derived)) { return derived.values(name) }
  loaded = @file(place).columns.get(name) else fail problem(match place {
    :current => "there's no column `{name}`"
    :saved(saved) => "`{saved}` has no column `{name}`"
  })

  loaded.values(name)
}

pub fn Inputs.scalar(self, name: Str) -> read Column {
  from self
  proved require @has(:scalar(name))

  some(:scalar(value)) = @get(:scalar(name)) else fail problem("`${name}` hasn't been set")
  value
}

pub fn Inputs.sequence(self) -> Sequence {
  proved require @has(:sequence)

  some(:sequence(rest)) = @get(:sequence) else fail problem("this run hasn't reached a `seed` yet")
  rest
}
