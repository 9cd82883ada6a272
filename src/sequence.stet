// The run's one sequence of random numbers, which comes from SplitMix64.
import splitmix
import ./column { Column, missing }
import ./dataset { RowCount }
import ./problem { problem }

pub type Sequence { state: u64 }

const max_seed = 2_147_483_647

// `seed` has one row.
pub fn Sequence.new(seed: Column) -> Sequence {
  if seed is :numbers([number])
      and number.to_int(0, max_seed) is some(whole)
      and F64(whole) == number {
    return Sequence { state: u64(whole) }
  }

  fail problem("a seed has to be a whole number from 0 to {max_seed}")
}

// What's left of the sequence once this many numbers have been used.
pub fn Sequence.after(self, count: Size) -> Sequence {
  Sequence { state: @state +% u64(count) *% splitmix.increment }
}

// Returns a column in which `rows` have the next numbers, as they come in `order`, and the file's
// other rows are missing. No order can make this panic, since a slice may leave out a sort.
pub fn Sequence.draw(self, row_count: RowCount, rows: [Int], order: [Int]) -> List<F64> {
  require every row in rows { 0 <= row < row_count }
  claim never panics
  claim result.size == row_count and every row in rows { 0.0 <= result[row] < 1.0 }

  var is_left = List.filled(row_count, false)
  for row in rows { is_left[row] = true }

  var turns = List.filled(row_count, Size(0))
  for turn, row in order.filter(row => is_left.get(row) == true) { turns[row] = turn }

  List.filled_by(row_count, row => if is_left[row] {
    @after(turns[row]).next_number()
  } else {
    missing
  })
}

fn Sequence.next_number(self) -> F64 { fraction(splitmix.mix(@after(1).state)) }

fn fraction(bits: u64) -> F64 {
  claim 0.0 <= result < 1.0

  F64(bits >> 11) / F64(1 << 53)
}
