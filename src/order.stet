// The order that a script has sorted a file's rows into. An `append` shares those of its two sides,
// so that a loop of them doesn't copy the earlier rows' order again each time.
import ./dataset { RowCount }

pub type Order = unsorted(RowCount) | sorted(Frozen<Positions>) | pair(Frozen<Pair>)

pub type Positions = List<Int> where it.all(row => 0 <= row < it.size)

// As with a column in stored.stet, a pair shares the two that it stacks. Each of those counts its
// rows from 0.
pub type Pair { upper: Order, lower: Order, row_count: RowCount }
  claim @upper.row_count() > 0 and @lower.row_count() > 0
  claim @row_count == @upper.row_count() + @lower.row_count()

pub fn pair(take upper: Order, take lower: Order) -> Order {
  if upper.row_count() == 0 { return lower }
  if lower.row_count() == 0 { return upper }
  :pair(Frozen.of(Pair { row_count: upper.row_count() + lower.row_count(), upper, lower }))
}

fn Order.row_count(self) -> RowCount {
  match self {
    :unsorted(count) => count
    :sorted(rows) => rows.size
    :pair(both) => both.row_count
  }
}

// No order can make this panic or hang, since a slice may leave out a sort before a draw.
pub fn Order.rows(self) -> List<Int> {
  claim never panics
  claim terminates

  var all = List.filled_by(@row_count(), row => Int(row)), start = 0
  var waiting: List<Order> = if @row_count() > 0 { [self] } else { [] }
  while waiting.pop() is some(next) {
    invariant all.size == @row_count() and start >= 0
    invariant start + waiting.sum(order => order.row_count()) == all.size
    invariant every order in waiting { order.row_count() > 0 }
    decreases 2 * (all.size - start) - waiting.size

    match next {
      :unsorted(count) => start += count
      :sorted(rows) => {
        for at, row in rows.value { all[start + at] = start + row }
        start += rows.size
      }
      :pair(both) => {
        prove waiting.size + 2 <= all.size  // So the list can't fill up, and this call returns.
        waiting.push(both.lower)
        waiting.push(both.upper)
      }
    }
  }

  all
}
