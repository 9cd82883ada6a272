// The order that a script has sorted a file's rows into. An `append` shares those of its two sides,
// so that a loop of them doesn't copy the earlier rows' order again each time.
import ./dataset { RowCount }

pub type Order = unsorted(RowCount) | sorted(Frozen<Positions>) | stacked(Frozen<Halves>)

pub type Positions = List<Int> where it.all(row => 0 <= row < it.size)

// Each half counts its rows from 0.
pub type Halves { upper: Order, lower: Order, row_count: RowCount }
  claim @upper.row_count() > 0 and @lower.row_count() > 0
  claim @row_count == @upper.row_count() + @lower.row_count()

pub fn Order.stacked_on(take self, take lower: Order) -> Order {
  if @row_count() == 0 { return lower }
  if lower.row_count() == 0 { return self }
  :stacked(Frozen.of(Halves { row_count: @row_count() + lower.row_count(), upper: self, lower }))
}

fn Order.row_count(self) -> RowCount {
  match self {
    :unsorted(count) => count
    :sorted(rows) => rows.size
    :stacked(halves) => halves.row_count
  }
}

// No order can make this panic or hang, since a slice may leave out a sort before a draw.
pub fn Order.rows(self) -> List<Int> {
  claim never panics
  claim terminates

  var all = List.filled_by(@row_count(), row => Int(row)), start = 0
  var waiting: List<Order> = if @row_count() > 0 { [self] } else { [] }
  while waiting.pop() is some(next) {
    invariant all.size == @row_count() and start >= 0
    invariant start + waiting.sum(order => order.row_count()) == all.size
    invariant every order in waiting { order.row_count() > 0 }
    decreases 2 * (all.size - start) - waiting.size

    match next {
      :unsorted(count) => start += count
      :sorted(rows) => {
        for at, row in rows.value { all[start + at] = start + row }
        start += rows.size
      }
      :stacked(halves) => {
        prove waiting.size + 2 <= all.size  // So the list can't fill up, and this call returns.
        waiting.push(halves.lower)
        waiting.push(halves.upper)
      }
    }
  }

  all
}
