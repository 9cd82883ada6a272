// Writes six digits, the first of which stands for that many times ten to the `power`.
fn written(digits: Int, power: Int) -> Text {
  text = "{digits}"
  if power < 0 { return "0." + "0".repeat(-power - 1) + text }
  if power >= 5 { text + "0".repeat(power - 5) } else { "{text[..power + 1]}.{text[power + 1..]}" }
}

type SixDigits = Int where 100_000 <= it <= 999_999

test "a fraction of any size is rounded to six significant digits" (drawn: SixDigits) {
  (sign, factor) = each(("", 1), ("-", -1))
  for power in -95..=5 {
    for digits in [100_000, drawn, 999_999] {
      for next_two in [1, 49, 51, 99] {
        number = F64.from_decimal(factor * (digits * 100 + next_two), power - 7)
        rounded = if next_two < 50 { digits } else { digits + 1 }
        expected = if rounded == 1_000_000 {
          written(100_000, power + 1)
        } else {
          written(rounded, power)
        }

        expect render_number(number) == sign + expected
      }
    }
  }
}

test "the fractions on either side of a power of ten are printed as that power" {
  toward = each(0.0, F64.infinity())
  for power in -94..=15 {
    var number = F64.from_decimal(1, power)
    if power < 0 { expect render_number(number) == written(100_000, power) }
    for _ in 0..3 {
      number = number.nextafter(toward)
      expect render_number(number) == written(100_000, power)
    }
  }
}
