// The interpreter shares its columns between datasets, and stacks them in pieces. This compares it
// with a plain model that copies whole rows, which is written from LANGUAGE.md and NOTES.md.
import ./panel { Cell }
import ./problem { ScriptError }
import ./samples { cells_in, file_of }
import ./slicer

// Every dataset has id, g and x. Its y can hold numbers or text, be mixed, or not be there.
type Entry = missing | number(F64) | text(Text)
data Row { id: Int, g: Int, x: Int?, y: Entry = :missing }
type Presence = absent | readable | mixed
data Data { rows: List<Row>, y: Presence }

type File = plain | numbered | worded | blank
type Name = a | b
type Source = file(File) | saved(Name)

type Edit =
  | load(Source)
  | append(Source)
  | save(Name)
  | merge(Name)
  | collapse
  | collapse_with_y
  | sort_by_x
  | drop_odd
  | drop_first_group
  | number_rows
  | word_second_group
  | seed(u8)
  | draw
  | preserve
  | end

fn contents(file: File) -> Data {
  rows = List.filled_by(4, at => {
    y: Entry = match file {
      :numbered if at % 2 == 0 => :number(F64(at))
      :worded if at > 1 => :text("w{at}")
      else => :missing
    }

    x: Int? = if at == Int(file) { none } else { (at * 3 + Int(file)) % 4 }
    Row { id: Int(file) * 4 + at, g: (at + Int(file)) % 3, x, y }
  })

  Data { rows, y: if file is :plain { :absent } else { :readable } }
}

fn csv_of(file: File) -> Text {
  var text = if file is :plain { "id,g,x,other\n" } else { "id,g,x,y\n" }
  for row in contents(file).rows {
    y = match row.y {
      :missing => ""
      :number(number) => "{number}"
      :text(word) => copy word
    }

    text.add("{row.id},{row.g},{row.x.map(x => "{x}") else ""},{y}\n")
  }

  text
}

fn written(source: Source) -> Text {
  match source {
    :file(file) => "\"{file.name}\""
    :saved(name) => name.name
  }
}

fn line_for(change: Edit) -> Text {
  match change {
    :load(source) => "load {written(source)}"
    :append(source) => "append {written(source)}"
    :save(name) => "save {name.name}"
    :merge(name) => "merge {name.name} on id: x"
    :collapse => "collapse last(id) as id, sum(x) % 7 as x by g"
    :collapse_with_y => "collapse count() as x, max(id) as id, first(y) as y by g"
    :sort_by_x => "sort by x desc"
    :drop_odd => "drop if id % 2 == 1"
    :drop_first_group => "drop if g == 0"
    :number_rows => "derive y = row()"
    :word_second_group => `derive y = choose(g == 1, "one", "")`
    :seed(number) => "seed {number}"
    :draw => "draw y"
    :preserve => "preserve"
    :end => "end"
  }
}

data Model {
  current: Data,
  saved: Map<Name, Data> = Map(),
  preserved: List<Data> = [],
  state: u64 = 7,
}

fn Model.next_number(edit self) -> F64 {
  @state = @state +% 0x9E3779B97F4A7C15
  var z = (@state ^ (@state >> 30)) *% 0xBF58476D1CE4E5B9
  z = (z ^ (z >> 27)) *% 0x94D049BB133111EB
  z = z ^ (z >> 31)
  F64(z >> 11) / 9007199254740992.0
}

fn Model.data_of(self, source: Source) -> Data? {
  match source {
    :file(file) => contents(file)
    :saved(name) => @saved.get(name)
  }
}

fn appended(top: Data, bottom: Data) -> Data {
  rows = top.rows + bottom.rows
  has_both = rows.any(row => row.y is :number(_)) and rows.any(row => row.y is :text(_))
  if has_both or top.y is :mixed or bottom.y is :mixed { return Data { rows, y: :mixed } }
  Data { rows, y: if top.y is :absent and bottom.y is :absent { :absent } else { :readable } }
}

fn groups_of(rows: [Row]) -> List<List<Row>> {
  [0, 1, 2].map(g => rows.filter(row => row.g == g)).filter(members => not members.is_empty())
}

// Returns none, and changes nothing, if the statement would fail.
fn Model.apply(edit self, change: Edit) -> ()? {
  rows = copy @current.rows
  match change {
    :load(source) => @current = try @data_of(source)
    :append(source) => @current = appended(@current, try @data_of(source))
    :save(name) => @saved[name] = @current
    :merge(name) => {
      other = (try @data_of(:saved(name))).rows
      if Set.of(other.map(row => row.id)).size < other.size { return none }
      @current.rows =
        rows.map(row => Row { ..row, x: other.first_where(found => found.id == row.id)?.x })
    }
    :collapse => @current = Data {
      rows: groups_of(rows).map(members => {
        Row {
          id: members[members.size - 1].id,
          g: members[0].g,
          x: members.sum(row => row.x else 0) % 7,
        }
      }),
      y: :absent,
    }
    :collapse_with_y => {
      if @current.y is not :readable { return none }
      @current.rows = groups_of(rows).map(members => {
        id = members.map(row => row.id).max() else panic("a group has a row")
        Row { ..members[0], id, x: members.size }
      })
    }
    :sort_by_x => @current.rows = rows.sorted_by(row => row.x.map(x => -x) else 99)
    :drop_odd => @current.rows = rows.filter(row => row.id % 2 == 0)
    :drop_first_group => @current.rows = rows.filter(row => row.g != 0)
    :number_rows => @current = Data {
      rows: List.filled_by(rows.size, at => Row { ..rows[at], y: :number(F64(at + 1)) }),
      y: :readable,
    }
    :word_second_group => @current = Data {
      rows: rows.map(row => Row { ..row, y: if row.g == 1 { :text("one") } else { :missing } }),
      y: :readable,
    }
    :seed(number) => @state = number
    :draw => @current = Data {
      rows: rows.map(row => Row { ..row, y: :number(@next_number()) }),
      y: :readable,
    }
    :preserve => @preserved.push(@current)
    :end => @current = try @preserved.pop()
  }

  ()
}

fn number_cell(number: Int?) -> Cell { number.map(n => Cell.number(F64(n).bits())) else :missing }

fn entry_cell(entry: Entry) -> Cell {
  match entry {
    :missing => :missing
    :number(number) => :number(number.bits())
    :text(text) => :text(text)
  }
}

// Returns the cells that the lines list, once the slice has listed the same ones.
fn listed(lines: [Text], names: Str) -> List<List<Cell>> {
  files = Map.of(File.all, file => (copy file.name, file_of(csv_of(file))))
  script = "{lines.join("\n")}\ntable t list {names}"
  :same(panels) = slicer.cut(script, "s", "t").compare(files) else panic("the two versions agree")
  cells_in(panels)
}

test "stages act as if whole rows were copied, in the full script and in its slice" (
  changes: List<Edit>,
) {
  var model = Model { current: contents(:plain) }, lines: List<Text> = ["seed 7", `load "plain"`]
  for change in changes {
    // Otherwise the rows could double again and again.
    if change is :append(_) and model.current.rows.size > 50 { continue }
    if model.apply(change) is not none {
      lines.push(line_for(change))
    } else if change is not :end {
      failing = lines + [line_for(change)] + model.preserved.map(_ => "end")
      expect listed(failing, "id") fails ScriptError { line: lines.size + 1, .. }
    }
  }

  while model.apply(:end) is not none { lines.push("end") }
  rows = model.current.rows
  expect listed(lines, "id, g, x") == [
    rows.map(row => number_cell(row.id)),
    rows.map(row => number_cell(row.g)),
    rows.map(row => number_cell(row.x)),
  ]

  if model.current.y is :readable {
    expect listed(lines, "y") == [rows.map(row => entry_cell(row.y))]
  } else {
    expect listed(lines, "y") fails ScriptError { .. }
  }

  // The next number shows how many have been used since the latest seed.
  expect listed(lines + [`load "plain"`, "keep if id == 0", "draw y"], "y")
    == [[Cell.number(model.next_number().bits())]]
}
