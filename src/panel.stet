// A table is a list of panels, one for each `table` statement that ran with its name.
import printf
import unicode
import ./column { Column }

pub data Panel { caption: Text, columns: List<Series> }
pub data Series { heading: Text, cells: List<Cell> }

// A number is kept as its bits, so that `==` on two tables is exact.
pub type Cell = missing | number(bits: u64) | text(Text)

// A table as it's being made. It shares what it had before, so adding a panel copies none.
pub data Table { earlier: Frozen<Table>?, last: Frozen<Panel> }

// A table's panels, in the order that they were added. With none, it hasn't been begun.
pub spec fn panels_of(table: Frozen<Table>?) -> [Frozen<Panel>] {
  begun = table else return []
  panels_of(begun.earlier) + [begun.last]
}

pub fn Table.panels(self) -> List<Frozen<Panel>> {
  claim result == panels_of(@earlier) + [@last]

  var panels: List<Frozen<Panel>> = [@last], rest = @earlier
  while rest is some(table) {
    invariant panels_of(rest) + panels.reversed() == panels_of(@earlier) + [@last]

    panels.push(table.last)
    rest = table.earlier
  }

  panels.reversed()
}

const shown_digits = 6

// What can come before a number's first significant digit.
const leading_bytes = ascii_set("-0.")

pub fn Series.new(heading: Str, values: Column) -> Series {
  cells: List<Cell> = match values {
    :numbers(numbers) =>
      numbers.map(x => if x.is_nan() { Cell.missing } else { Cell.number(x.bits()) })
    :texts(texts) => texts.map(text => if text.is_empty() { Cell.missing } else { Cell.text(text) })
  }

  Series { heading, cells }
}

pub fn render(name: Str, panels: [Frozen<Panel>]) -> Text {
  panels.map(panel => render_panel(name, panel)).join("\n")
}

fn render_panel(name: Str, panel: Panel) -> Text {
  var rows: List<List<Text>> = [panel.columns.map(series => copy series.heading)]
  for row in 0..panel.columns[0].cells.size {
    rows.push(panel.columns.map(series => render_cell(series.cells[row])))
  }

  alignments = panel.columns.map(series => alignment(series))
  caption = printf.replace_control_chars(panel.caption)
  "Table {name}: {caption}\n{unicode.format_table(rows, alignments)}"
}

fn alignment(series: Series) -> unicode.Align {
  if series.cells.any(cell => cell is :text(_)) { :left } else { :right }
}

fn render_cell(cell: Cell) -> Text {
  match cell {
    :missing => "."
    :number(bits) => render_number(F64.from_bits(bits))
    :text(text) => text
  }
}

// Shows `shown_digits` digits, or the whole part of the number if that's longer.
fn render_number(number: F64) -> Text {
  if number == number.floor() { return number.without_exponent() }
  magnitude = number.abs().log10().floor().to_int() else panic("a fraction is finite and isn't 0")
  places = max(shown_digits - 1 - magnitude, 0)
  if places > 100 { return "{number}" }

  // Rounding up to a power of ten puts one more digit in front.
  text = number.to_fixed(places)
  digits = text[text.skip(0, leading_bytes)..].bytes.count(byte => byte.is_digit())
  if places > 0 and digits > shown_digits { number.to_fixed(places - 1) } else { text }
}

expect render_number(12_345_678.0) == "12345678" and render_number(0.0) == "0"
expect render_number(2.5) == "2.50000" and render_number(-0.000012345678) == "-0.0000123457"
expect render_number(1_234_567.8) == "1234568" and render_number(1.5e-200) == "1.5e-200"
