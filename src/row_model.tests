// The interpreter never moves a row. This compares it with a plain model that does.
import ./samples { table_after }

data Row { id: Int, firm: Int, x: Int }

type Edit =
  | sort_by_x
  | sort_by_firm_descending
  | drop_odd
  | drop_second
  | keep_first_of_firm
  | number_rows
  | add_previous
  | running_sum_by_firm
  | add_total

table line_for(change: Edit) -> Str {
  :sort_by_x               => "sort by x"
  :sort_by_firm_descending => "sort by firm desc"
  :drop_odd                => "drop if x % 2 == 1"
  :drop_second             => "drop if row() == 2"
  :keep_first_of_firm      => "keep if row() == 1 by firm"
  :number_rows             => "derive x = 9 - row()"
  :add_previous            => "replace x = (x + lag(x)) % 7 if row() > 1"
  :running_sum_by_firm     => "derive x = running_sum(x) % 7 by firm"
  :add_total               => "derive x = (x + sum(x)) % 7"
}

fn edited(rows: [Row], change: Edit) -> List<Row> {
  if change is :sort_by_x { return rows.sorted_by(row => row.x) }
  if change is :sort_by_firm_descending { return rows.sorted_by(row => -row.firm) }
  var next = List<Row>()
  for at, row in rows {
    colleagues = rows[..at].filter(earlier => earlier.firm == row.firm)
    x = match change {
      :drop_odd if row.x % 2 == 1 => continue
      :drop_second if at == 1 => continue
      :keep_first_of_firm if not colleagues.is_empty() => continue
      :number_rows => 8 - at
      :add_previous if at > 0 => (row.x + rows[at - 1].x) % 7
      :running_sum_by_firm => (row.x + colleagues.sum(other => other.x)) % 7
      :add_total => (row.x + rows.sum(other => other.x)) % 7
      else => row.x
    }

    next.push(Row { ..row, x })
  }

  next
}

test "drops and sorts act as if the rows were moved" (changes: List<Edit>) {
  var rows =
    List.filled_by(5, at => Row { id: at + 1, firm: [10, 10, 20, 30, 20][at], x: (at + 1) * 2 % 5 })
  for change in changes { rows = edited(rows, change) }

  var lines: List<Str> = ["derive x = id * 2 % 5"]
  for change in changes { lines.push(line_for(change)) }
  lines.push("table t list id, x")
  expect table_after(lines) == "id x" + rows.map(row => " / {row.id} {row.x}").join("")
}
