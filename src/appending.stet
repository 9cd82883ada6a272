// Stacks two datasets, a part at a time. The current one is the upper side, and the appended one
// is the lower.
//
// The result is like a file that has the remaining rows of one side and then of the other, each in
// its own file's order. So a sort on either side is carried over only by the order, and still can't
// change a sum.
import ./dataset { Dataset }
import ./order { Order, Positions }
import ./stored { Stored }
import ./variable { Part, Value }

// `rows` are those that are left, or none for all of them.
pub type Side { file: read Dataset, rows: [Int]? }

pub fn Side.new(file: read Dataset, rows: read Value?) -> Side {
  Side { file, rows: if rows is some(:rows(left)) { left[..] } else { none } }
}

pub fn stack_files(upper: Side, lower: Side) -> Dataset {
  var columns = Map<Text, Stored>()
  for name in upper.file.columns.keys() + lower.file.columns.keys() {
    if columns.has(name) { continue }
    columns[name] =
      stored.stack(upper.column(name, none), upper.rows, lower.column(name, none), lower.rows)
  }

  Dataset { row_count: upper.row_count() + lower.row_count(), columns }
}

// All that one part of the result may depend on, from one side. `own` is that side's same part.
pub data SidePart { file: Frozen<Value>?, rows: Frozen<Value>?, own: Frozen<Value>? }

// Returns none for a part that's left unset. This mustn't fail, since a slice also stacks columns
// that it has no use for, and those can differ from the full script's.
pub fn stack_part(part: Part, upper: SidePart, lower: SidePart) -> Frozen<Value>? {
  (upper_side, lower_side) = (upper.side(), lower.side())
  match part {
    :order => {
      stacked = order.pair(upper_side.order(upper.own), lower_side.order(lower.own))
      Frozen.of(Value.order(stacked))
    }
    :column(name) => {
      stacked = stored.stack(
        upper_side.column(name, upper.own),
        upper_side.rows,
        lower_side.column(name, lower.own),
        lower_side.rows,
      )
      Frozen.of(Value.column(stacked))
    }
    :file | :rows => none  // The step computes the file, and all of its rows are left.
  }
}

fn SidePart.side(self) -> Side {
  some(:file(file)) = @file else panic("the step has found data on both sides")
  Side(file.value, if @rows is some(rows) { rows.value } else { none })
}

fn Side.row_count(self) -> Size { @rows?.size else @file.row_count }

fn Side.column(self, name: Str, own: Frozen<Value>?) -> Stored {
  if own is some(:column(derived)) { return derived }
  @file.columns.get(name) else stored.absent(@file.row_count)
}

// The remaining rows in their sorted order, numbered as if the dropped ones had never been there.
fn Side.order(self, own: Frozen<Value>?) -> Order {
  some(:order(sorted)) = own else return :unsorted(@row_count())
  rows = @rows else return sorted
  var positions = List<Int?>.filled(@file.row_count, none)
  for at, row in rows { positions[row] = at }
  left: Positions = sorted.rows().filter_map(row => positions[row])
  :sorted(Frozen.of(left))
}
