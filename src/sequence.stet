// The run's one sequence of random numbers, which comes from SplitMix64.
import splitmix
import ./column { Column, missing }
import ./problem { problem }

pub type Sequence { state: u64 }

const max_seed = 2_147_483_647

// `seed` has one row.
pub fn Sequence.new(seed: Column) -> Sequence {
  if seed is :numbers([number])
      and number.to_int(0, max_seed) is some(whole)
      and F64(whole) == number {
    return Sequence { state: u64(whole) }
  }

  fail problem("a seed has to be a whole number from 0 to {max_seed}")
}

// What's left of the sequence once this many numbers have been used.
pub fn Sequence.after(self, count: Size) -> Sequence {
  Sequence { state: @state +% u64(count) *% splitmix.increment }
}

// Gives the next numbers to `rows`, as they come in `order`. That has all of the file's rows, and
// the dropped ones are missing in the result.
pub fn Sequence.draw(self, rows: [Int], order: [Int]) -> List<F64> {
  var is_left = List.filled(order.size, false)
  for row in rows { is_left[row] = true }

  var numbers = List.filled(order.size, missing), state = @state
  for row in order {
    if is_left[row] { numbers[row] = fraction(splitmix.next(edit state)) }
  }

  numbers
}

fn fraction(bits: u64) -> F64 { F64(bits >> 11) / F64(1 << 53) }
