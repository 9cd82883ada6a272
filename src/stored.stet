// A column as it's kept between steps. An `append` shares the cells that it stacks, so that a loop
// of them doesn't copy the first file's rows again for each later one.
import ./column { Column, missing }
import ./problem { problem }

pub type Stored =
  | whole(Frozen<Column>)
  | stacked(Stacked)
  | mixed  // An `append` has put both numbers and text in it, so it can't be read.

pub type Stacked { is_text: Bool, all: Segment }

// A run of rows. It's `blank` if none has a value, and then fits with any other. A `pair` shares
// its two segments, so stacking takes the same time however much has been stacked before.
type Segment = cells(Frozen<Column>) | blank(Size) | pair(Frozen<Pair>)
data Pair { upper: Segment, lower: Segment, row_count: Size }

pub fn whole(take values: Column) -> Stored { :whole(Frozen.of(values)) }

// The column of a side that lacks it.
pub fn absent(row_count: Size) -> Stored {
  :stacked(Stacked { is_text: false, all: :blank(row_count) })
}

// `name` is for the message, if the column can't be read.
pub fn Stored.values(self, name: Str) -> Frozen<Column> {
  match self {
    :whole(values) => values
    :stacked(stacked) => Frozen.of(stacked.joined())
    :mixed =>
      fail problem("`{name}` can't be read, since an append put both numbers and text in it")
  }
}

// Stacks the rows that are left of each side. Those have to rise, and none means all of them.
pub fn stack(
  upper_column: Stored,
  upper_rows: [Int]?,
  lower_column: Stored,
  lower_rows: [Int]?,
) -> Stored {
  upper = upper_column.remaining(upper_rows) else return :mixed
  lower = lower_column.remaining(lower_rows) else return :mixed
  is_text = match (upper.has_cells(), lower.has_cells()) {
    (true, true) if upper.is_text != lower.is_text => return :mixed
    (true, _) => upper.is_text
    (false, true) => lower.is_text
    (false, false) => upper.is_text or lower.is_text
  }

  :stacked(Stacked { is_text, all: pair(upper.all, lower.all) })
}

// Returns none for a mixed column.
fn Stored.remaining(self, rows: [Int]?) -> Stacked? {
  stacked = match self {
    :whole(values) => Stacked { is_text: values is :texts(_), all: segment_of(values) }
    :stacked(stacked) => copy stacked
    :mixed => return none
  }

  Stacked { ..stacked, all: stacked.all.pick(rows else return stacked) }
}

fn Stacked.has_cells(self) -> Bool { @all is not :blank(_) }

// Pairs can nest as deep as a loop has passes, so neither this nor `pick` recurses.
fn Stacked.joined(self) -> Column {
  var all: Column = if @is_text { :texts([]) } else { :numbers([]) }
  var waiting: List<Segment> = [@all]
  while waiting.pop() is some(segment) {
    match (edit all, segment) {
      (_, :pair(both)) => waiting.extend([both.lower, both.upper])
      (:numbers(numbers), :cells(:numbers(more))) => numbers.extend(more)
      (:numbers(numbers), :blank(count)) => numbers.grow_by(count, missing)
      (:texts(texts), :cells(:texts(more))) => texts.extend(more)
      (:texts(texts), :blank(count)) => texts.grow_by(count, "")
      else => panic("a column with both numbers and text is mixed")
    }
  }

  all
}

fn segment_of(values: Frozen<Column>) -> Segment {
  for row in 0..values.row_count() {
    if not values.is_missing(row) { return :cells(values) }
  }

  :blank(values.row_count())
}

fn pair(take upper: Segment, take lower: Segment) -> Segment {
  row_count = upper.row_count() + lower.row_count()
  if upper is :blank(_) and lower is :blank(_) { return :blank(row_count) }
  if upper is :blank(0) { return lower }
  if lower is :blank(0) { return upper }
  :pair(Frozen.of(Pair { upper, lower, row_count }))
}

fn Segment.row_count(self) -> Size {
  match self {
    :cells(values) => values.row_count()
    :blank(count) => count
    :pair(both) => both.row_count
  }
}

// Each segment that loses no rows is shared as it is.
fn Segment.pick(self, rows: [Int]) -> Segment {
  var picked = Segment.blank(0), waiting: List<Segment> = [self], rest = rows, start = 0
  while waiting.pop() is some(segment) {
    end = start + segment.row_count()
    count = rest.partition_point(row => row < end)
    left: Segment = match segment {
      _ if count == segment.row_count() => segment
      :cells(values) => segment_of(Frozen.of(values.gather(count, at => rest[at] - start)))
      :pair(both) if count > 0 => {
        waiting.extend([both.lower, both.upper])
        continue
      }
      :blank(_) | :pair(_) => :blank(count)
    }

    picked = pair(picked, left)
    rest = rest[count..]
    start = end
  }

  picked
}
