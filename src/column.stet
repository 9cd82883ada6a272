// A column of values, and the ways to select, sort and group its rows.

// A missing number is NaN, and a missing text is empty.
pub type Column = numbers(List<F64>) | texts(List<Text>)

pub const missing: F64 = F64.nan()

// Every number passes through here, so that no column holds an infinity or a negative zero.
pub fn normalized(number: F64) -> F64 {
  if not number.is_finite() { missing } else if number == 0.0 { 0.0 } else { number }
}

pub fn Column.row_count(self) -> Size {
  match self {
    :numbers(values) => values.size
    :texts(values) => values.size
  }
}

pub fn Column.is_missing(self, row: Int) -> Bool {
  match self {
    :numbers(values) => values[row].is_nan()
    :texts(values) => values[row].is_empty()
  }
}

// Returns a column whose row i is this one's row `source(i)`, or is missing if that's none.
pub fn Column.gather(self, count: Size, source: fn(Int) -> Int?) -> Column {
  match self {
    :numbers(values) => :numbers(List.filled_by(count, i => if source(i) is some(row) {
      values[row]
    } else {
      missing
    }))
    :texts(values) =>
      :texts(List.filled_by(count, i => if source(i) is some(row) { copy values[row] } else { "" }))
  }
}

pub fn Column.pick(self, rows: [Int]) -> Column { @gather(rows.size, i => rows[i]) }

// Rows that tie keep their order. Missing values go last in either direction.
pub fn Column.sort_rows(self, edit rows: List<Int>, is_descending: Bool) {
  missing_rows = rows.filter(row => @is_missing(row))
  rows.retain(row => not @is_missing(row))

  // Reversing both before and after the sort leaves ties as they were.
  if is_descending { rows.reverse() }
  match self {
    :numbers(values) => rows.sort_by(row => values[row])
    :texts(values) => rows.sort_by(row => values[row][..])
  }

  if is_descending { rows.reverse() }
  rows.append(missing_rows)
}

fn Column.has_same_value(self, a: Int, b: Int) -> Bool {
  match self {
    :numbers(values) => values[a] == values[b] or (values[a].is_nan() and values[b].is_nan())
    :texts(values) => values[a] == values[b]
  }
}

// Groups the rows that are equal in every key. The groups are sorted by key, and each lists its
// rows in rising order. With no keys there's always one group, even if it's empty.
pub fn group_rows(keys: [Column], count: Size) -> List<List<Int>> {
  var rows = List.filled_by(count, row => Int(row))
  if keys.is_empty() { return [rows] }
  for key in reverse keys { key.sort_rows(edit rows, false) }

  var groups = List<List<Int>>()
  for at, row in rows {
    if at == 0 or keys.any(key => not key.has_same_value(rows[at - 1], row)) { groups.push([]) }
    groups[groups.size - 1].push(row)
  }

  groups
}
