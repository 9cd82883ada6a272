// Finds the row of other data that a `merge` takes each row's value from.
import ./column { Column, group_rows }
import ./problem { problem }

// A key column, in the current data and in the other.
pub data Key { name: Text, ours: Column, theirs: Column }

// Two rows of theirs, counted from 0, that a key can't tell apart.
pub data SameKey { first: Int, second: Int }

// Returns the matching row of theirs, for each row of ours. A missing key matches nothing.
pub fn match_rows(keys: [Key]) -> List<Int?> {
  require not keys.is_empty()

  // With their rows stacked under ours, the rows that match fall into the same group.
  our_count = keys[0].ours.row_count()
  stacked = keys.map(key => stack(key))
  var matches = List<Int?>.filled(our_count, none)
  for members in group_rows(stacked, stacked[0].row_count()) {
    if stacked.any(key => key.is_missing(members[0])) { continue }
    split = members.partition_point(row => row < our_count)
    match members[split..].map(row => row - our_count)[..] {
      [] => {}
      [theirs] => for ours in members[..split] { matches[ours] = theirs }
      [first, second, ..] => fail SameKey { first, second }
    }
  }

  matches
}

fn stack(key: Key) -> Column {
  match (key.ours, key.theirs) {
    (:numbers(ours), :numbers(theirs)) => :numbers(ours + theirs)
    (:texts(ours), :texts(theirs)) => :texts(ours + theirs)
    else =>
      fail problem("`{key.name}` holds numbers on one side of this merge and text on the other")
  }
}
