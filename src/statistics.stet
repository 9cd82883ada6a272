// Summaries of numbers, none of which is missing. A summary that's undefined is missing.
import ./column { missing }

pub fn sum(values: [F64]) -> F64 {
  var total = 0.0
  for value in values { total += value }
  total
}

pub fn mean(values: [F64]) -> F64 {
  // Otherwise a column that doesn't vary would differ from its own mean.
  claim if result.is_finite() and values.all(value => value.is_finite()) {
    (any value in values { value <= result }) and (any value in values { result <= value })
  }

  low = values.min_by(value => value) else return missing
  high = values.max_by(value => value) else return missing
  quotient = sum(values) / F64(values.size)

  // Rounding can carry the quotient just past every value. A sum that overflows has no mean.
  if quotient.is_finite() { quotient.clamp(low, high) } else { missing }
}

pub fn standard_deviation(values: [F64]) -> F64 {
  if values.size < 2 { return missing }
  center = mean(values)
  squares = values.map(value => (value - center) * (value - center))
  (sum(squares) / F64(values.size - 1)).sqrt()
}

// Interpolates between the two nearest values, as R does by default.
pub fn quantile(values: [F64], share: F64) -> F64 {
  require 0.0 <= share <= 1.0

  if values.is_empty() { return missing }
  sorted = values.sorted_by(value => value)
  position = share * F64(sorted.size - 1)
  below = position.floor().to_int() else panic("a share of a size fits in an Int")
  fraction = position - F64(below)
  if fraction == 0.0 { return sorted[below] }
  sorted[below] + fraction * (sorted[below + 1] - sorted[below])
}
