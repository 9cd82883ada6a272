// Reads a CSV file into columns.
import csv
import ./column { Column, missing, normalized }
import ./problem { problem }
import ./stored { Stored }

// A list can hold no more rows than this.
pub type RowCount = Int where 0 <= it <= Size.max_items()

pub data Dataset { row_count: RowCount, columns: Map<Text, Stored> }

pub fn Dataset.all_rows(self) -> List<Int> {
  claim every row in result { 0 <= row < @row_count }

  List.filled_by(@row_count, row => Int(row))
}

// A float tells whole numbers apart only up to this many digits.
const exact_digits = 15

pub fn parse(text: Str) -> Dataset {
  read_rows(text) catch e { fail problem("line {e.line}: {e.kind.message()}") }
}

fn read_rows(text: Str) -> Dataset {
  var reader = csv.named_reader(text, ','), row_count = 0
  var cells = List.filled(reader.names.size, List<Text>())
  while reader.next() {
    for at, cell in reader.row { cells[at].push(cell) }
    row_count += 1
  }

  var columns = Map<Text, Stored>()
  for at, column_cells in take cells {
    columns[reader.names[at]] = stored.whole(typed_column(column_cells))
  }

  Dataset { row_count, columns }
}

// A column holds numbers only if all of its cells do.
fn typed_column(take cells: List<Text>) -> Column {
  var numbers = List<F64>()
  for cell in cells {
    number = cell_number(cell.trim()) else break
    numbers.push(number)
  }

  if numbers.size == cells.size { :numbers(numbers) } else { :texts(cells) }
}

fn cell_number(cell: Str) -> F64? {
  if cell is "" | "." | "NA" | "NaN" | "nan" | "Inf" | "inf" | "-Inf" | "-inf" { return missing }

  // This is most likely an id, which rounding could merge with its neighbor.
  if cell.size > exact_digits and is_long_whole_number(cell) { return none }
  normalized(try cell.to_float())
}

fn is_long_whole_number(cell: Str) -> Bool {
  unsigned = cell.strip_prefix("-") else cell.trim_prefix("+")
  (digits, fraction) = unsigned.cut('.')
  digits.size > exact_digits
    and digits.bytes.all(byte => byte.is_digit())
    and (fraction else "").bytes.all(byte => byte == '0')
}
