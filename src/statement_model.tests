// Both versions share each statement's arithmetic, so comparing them can't show a mistake in it.
// This compares it with plain models, which are written from LANGUAGE.md, on generated data.
import ./panel { Cell }
import ./problem { ScriptError }
import ./samples { cells_of, files_of }

// With few values, rows often tie or match. None is missing.
type Key = Int where 0 <= it <= 2
type Amount = Int where -4 <= it <= 9
data Row { g: Key?, h: Key?, x: Amount? }
type Rows = List<Row> where it.size <= 12

fn written(number: Int?) -> Text { number.map(n => "{n}") else "" }

// `id` counts the rows from 0, and `name` is g as text.
fn csv_of(rows: [Row]) -> Text {
  var text = "id,g,h,x,name\n"
  for at, row in rows {
    name = row.g.map(g => "g{g}") else ""
    text.add("{at},{written(row.g)},{written(row.h)},{written(row.x)},{name}\n")
  }

  text
}

// Loads `rows` and runs the lines. Returns the columns of table t, with none for what's missing.
fn columns_after(lines: [Str], rows: [Row], other: List<Row> = []) -> List<List<F64?>> {
  files = files_of([("rows", csv_of(rows)), ("other", csv_of(other))])
  cells_of("load \"rows\"\n{lines.join("\n")}", files).map(cells => cells.map(number_in))
}

fn number_in(cell: Cell) -> F64? {
  if cell is :number(bits) { F64.from_bits(bits) } else { none }
}

fn float(number: Int?) -> F64? { number.map(n => F64(n)) }

fn is_close(actual: F64?, expected: F64?) -> Bool {
  if actual is some(a) and expected is some(b) { return (a - b).abs() <= 1e-12 }
  actual is none and expected is none
}

// Orders a key with the missing value last.
fn rank(key: Key?) -> Int { key else 99 }

// Definition 7 of Hyndman and Fan, for a share of `quarters` / 4.
fn quartile(known: [Int], quarters: Int) -> F64? {
  if known.is_empty() { return none }
  sorted = known.sorted()
  position = quarters * (known.size - 1)
  weight = position % 4
  F64((4 - weight) * sorted[position / 4] + weight * sorted[position.ceil_div(4)]) / 4.0
}

fn deviation(known: [Int]) -> F64? {
  n = known.size
  if n < 2 { return none }
  (F64(n * known.sum(x => x * x) - known.sum() * known.sum()) / F64(n * (n - 1))).sqrt()
}

test "each summary is taken over its group's remaining rows" (rows: Rows) {
  columns = columns_after(
    [
      "sort by h desc",
      "drop if x == 1",
      "table t summarize count(), count(x), sum(x), mean(x), sd(x), min(x), max(x), median(x), "
        + "quantile(x, 0), quantile(x, 0.75), first(x), last(x), -sum(-x) by g",
    ],
    rows,
  )

  left = rows.filter(row => row.x != 1).sorted_by(row => row.h.map(h => -h) else 99)
  keys = List<Key?>.filled_by(4, g => Key.of(g)).filter(key => left.any(row => row.g == key))
  expect columns[0].size == keys.size
  for at, key in keys {
    members = left.filter(row => row.g == key)
    known = members.filter_map(row => row.x.map(x => Int(x)))
    expected: List<F64?> = [
      float(key),
      F64(members.size),
      F64(known.size),
      F64(known.sum()),
      if known.is_empty() { none } else { F64(known.sum()) / F64(known.size) },
      deviation(known),
      float(known.min()),
      float(known.max()),
      quartile(known, 2),
      quartile(known, 0),
      quartile(known, 3),
      float(members[0].x),
      float(members[members.size - 1].x),
      F64(known.sum()),
    ]

    for column, value in expected { expect is_close(columns[column][at], value) }
  }
}

test "order functions follow the sort, within groups of several keys" (rows: Rows) {
  columns = columns_after(
    [
      "sort by x, name",
      "drop if id == 2",
      "derive place = row() by name, h",
      "derive before = lag(id) by name, h",
      "derive after = lead(id) by name, h",
      "derive so_far = running_sum(x) by name, h",
      "table t list id, place, before, after, so_far",
    ],
    rows,
  )

  ids = List
    .filled_by(rows.size, id => Int(id))
    .filter(id => id != 2)
    .sorted_by(id => (Int(rows[id].x else 9), rows[id].x is none, rank(rows[id].g)))
  expect columns[0] == ids.map(id => float(id))
  for at, id in ids {
    earlier = ids[..at].filter(other => rows[other].g == rows[id].g and rows[other].h == rows[id].h)
    later =
      ids[at + 1..].filter(other => rows[other].g == rows[id].g and rows[other].h == rows[id].h)
    expect columns[1][at] == float(earlier.size + 1)
    expect columns[2][at] == float(earlier.last()) and columns[3][at] == float(later.first())
    expect columns[4][at] == float((earlier + [id]).sum(other => Int(rows[other].x else 0)))
  }
}

fn is_match(a: Row, b: Row) -> Bool {
  a.g is not none and a.h is not none and a.g == b.g and a.h == b.h
}

test "a merge takes the one row whose keys all match" (rows: Rows, other: Rows) {
  // With no text in it, `name` would be read as a column of numbers.
  has_names = rows.any(row => row.g is not none) and other.any(row => row.g is not none)
  key = if has_names { each("g", "name") } else { "g" }
  lines: List<Str> = ["drop if id == 1", "merge \"other\" on {key}, h: x", "table t list x"]
  if other.any(row => other.count(twin => is_match(row, twin)) > 1) {
    expect columns_after(lines, rows, other) fails ScriptError { line: 3, .. }
    return
  }

  var expected = List<F64?>()
  for at, row in rows {
    if at == 1 { continue }
    expected.push(
      if other.first_where(found => is_match(row, found)) is some(found) {
        float(found.x)
      } else {
        none
      }
    )
  }

  expect columns_after(lines, rows, other) == [expected]
}

// Solves the normal equations by Cramer's rule, in whole numbers until the last division.
test "a regression is least squares on the complete rows" (rows: Rows) {
  lines: List<Str> = ["sort by x desc", "table t regress x on id, g"]
  var ys = List<Int>(), us = List<Int>(), vs = List<Int>()
  for id, row in rows {
    (some(x), some(g)) = (row.x, row.g) else continue
    ys.push(x)
    us.push(id)
    vs.push(g)
  }

  n = ys.size
  (uu, uv, vv) = (spread(us, us), spread(us, vs), spread(vs, vs))
  (uy, vy, yy) = (spread(us, ys), spread(vs, ys), spread(ys, ys))
  determinant = uu * vv - uv * uv
  if n <= 3 or determinant == 0 {
    expect columns_after(lines, rows) fails ScriptError { line: 3, .. }
    return
  }

  // These are each multiplied by the determinant, and the last three by n as well.
  (u_slope, v_slope) = (vv * uy - uv * vy, uu * vy - uv * uy)
  constant = determinant * ys.sum() - u_slope * us.sum() - v_slope * vs.sum()
  explained = u_slope * uy + v_slope * vy
  constant_factor =
    determinant + vv * us.sum() * us.sum() - 2 * uv * us.sum() * vs.sum() + uu * vs.sum() * vs.sum()

  scale = F64(determinant)
  variance = F64(determinant * yy - explained) / scale / F64(n * (n - 3))
  [_, estimates, errors] = columns_after(lines, rows)[..] else panic("there are three columns")
  expect is_close(estimates[0], F64(u_slope) / scale)
    and is_close(estimates[1], F64(v_slope) / scale)
  expect is_close(estimates[2], F64(constant) / scale / F64(n)) and estimates[3] == F64(n)
  expect is_close(estimates[4], if yy == 0 { none } else { F64(explained) / scale / F64(yy) })
  expect is_close(errors[0], (variance * F64(n * vv) / scale).sqrt())
  expect is_close(errors[1], (variance * F64(n * uu) / scale).sqrt())
  expect is_close(errors[2], (variance * F64(constant_factor) / scale / F64(n)).sqrt())
}

// The sum of the products of their distances from their means, times the number of rows.
fn spread(xs: [Int], ys: [Int]) -> Int {
  xs.size * List.filled_by(xs.size, at => xs[at] * ys[at]).sum() - xs.sum() * ys.sum()
}

type Thousandths = Int where -1_000_000 <= it <= 1_000_000

// These have to be exact, since a script may divide by a spread or compare with a center.
test "a value that's the same in every row is its own center, with no spread" (
  rows: Rows,
  thousandths: Thousandths,
) {
  if rows.size < 3 { return }
  same = "derive same = {thousandths} / 1000"
  value = F64(thousandths) / 1000.0
  measures = "mean(same), median(same), quantile(same, 0.3), sd(same), sum(same - mean(same))"
  expect columns_after([same, "table t summarize {measures}"], rows)
    == [[value], [value], [value], [0.0], [0.0]]
  expect columns_after([same, "table t regress same on id"], rows)[1]
    == [0.0, value, F64(rows.size), none]
}
