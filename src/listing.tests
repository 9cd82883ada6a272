import ./lists

type Offset = Int where -2 <= it <= 2
type Spelling = plain | padded | signed | quoted

test "a list that's written with ranges is read back as the same items" (
  drawn: List<(Offset, Spelling)>,
) {
  center = each(i128(Int.min_value()), i128(0), i128(Int.max_value()))
  items = drawn.map(((offset, spelling)) => {
    number = center + offset
    match spelling {
      :plain => "{number}"
      :padded => "0{number}"
      :signed => "+{number}"
      :quoted => "\"{number}\""
    }
  })

  // The plain run makes sure that a range gets to each end of the numbers.
  all = items + List.filled_by(5, at => "{center + at - 2}")
  expect lists.loop_items(with_ranges(all).join(", ")) == all
}
