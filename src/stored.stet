// A column as it's kept between steps. An `append` shares the cells that it stacks, so that a loop
// of them doesn't copy the first file's rows again for each later one.
import ./column { Column, missing }
import ./problem { problem }

pub type Stored =
  | whole(Frozen<Column>)
  | stacked(Stacked)
  | mixed  // An `append` has put both numbers and text in it, so it can't be read.

pub type Stacked { is_text: Bool, segments: List<Segment> }

// A run of rows, which isn't empty. It's `blank` if all are missing, and then fits with any other.
type Segment = cells(Frozen<Column>) | blank(Size)

pub fn whole(take values: Column) -> Stored { :whole(Frozen.of(values)) }

// The column of a side that lacks it.
pub fn absent(row_count: Size) -> Stored {
  :stacked(Stacked {
    is_text: false,
    segments: if row_count > 0 { [:blank(row_count)] } else { [] },
  })
}

// `name` is for the message, if the column can't be read.
pub fn Stored.values(self, name: Str) -> Frozen<Column> {
  match self {
    :whole(values) => values
    :stacked(stacked) => Frozen.of(stacked.joined())
    :mixed =>
      fail problem("`{name}` can't be read, since an append put both numbers and text in it")
  }
}

// Stacks the rows that are left of each side. Those have to rise, and none means all of them.
pub fn stack(top: Stored, top_rows: [Int]?, bottom: Stored, bottom_rows: [Int]?) -> Stored {
  upper = top.remaining(top_rows) else return :mixed
  lower = bottom.remaining(bottom_rows) else return :mixed
  is_text = match (upper.has_cells(), lower.has_cells()) {
    (true, true) if upper.is_text != lower.is_text => return :mixed
    (true, _) => upper.is_text
    (false, true) => lower.is_text
    (false, false) => upper.is_text or lower.is_text
  }

  :stacked(Stacked { is_text, segments: upper.segments + lower.segments })
}

// Returns none for a mixed column.
fn Stored.remaining(self, rows: [Int]?) -> Stacked? {
  all = match self {
    :whole(values) => Stacked {
      is_text: values is :texts(_),
      segments: if values.row_count() > 0 { [segment_of(values)] } else { [] },
    }
    :stacked(stacked) => copy stacked
    :mixed => return none
  }

  var rest = rows else return all
  var segments = List<Segment>(), start = 0
  for segment in all.segments {
    end = start + segment.row_count()
    count = rest.partition_point(row => row < end)
    if count > 0 { segments.push(segment.pick(rest[..count], start)) }
    rest = rest[count..]
    start = end
  }

  Stacked { is_text: all.is_text, segments }
}

fn Stacked.has_cells(self) -> Bool { @segments.any(segment => segment is :cells(_)) }

fn Stacked.joined(self) -> Column {
  var all: Column = if @is_text { :texts([]) } else { :numbers([]) }
  for segment in @segments {
    match (edit all, segment) {
      (:numbers(numbers), :cells(:numbers(more))) => numbers.extend(more)
      (:numbers(numbers), :blank(count)) => numbers.grow_by(count, missing)
      (:texts(texts), :cells(:texts(more))) => texts.extend(more)
      (:texts(texts), :blank(count)) => texts.grow_by(count, "")
      else => panic("a column with both numbers and text is mixed")
    }
  }

  all
}

fn segment_of(values: Frozen<Column>) -> Segment {
  for row in 0..values.row_count() {
    if not values.is_missing(row) { return :cells(values) }
  }

  :blank(values.row_count())
}

fn Segment.row_count(self) -> Size {
  match self {
    :cells(values) => values.row_count()
    :blank(count) => count
  }
}

// `start` is the row that this segment begins at.
fn Segment.pick(self, rows: [Int], start: Int) -> Segment {
  match self {
    :blank(_) => :blank(rows.size)
    :cells(values) if rows.size == values.row_count() => self
    :cells(values) => segment_of(Frozen.of(values.gather(rows.size, at => rows[at] - start)))
  }
}
