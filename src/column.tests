fn sorted_rows(column: Column, is_descending: Bool) -> List<Int> {
  var rows = List.filled_by(column.row_count(), row => Int(row))
  column.sort_rows(edit rows, is_descending)
  rows
}

test "a sort keeps ties in order, and puts missing values last" {
  numbers = Column.numbers([2.0, missing, -1.0, 2.0, missing])
  expect sorted_rows(numbers, false) == [2, 0, 3, 1, 4]
  expect sorted_rows(numbers, true) == [0, 3, 2, 1, 4]
  expect sorted_rows(:texts(["b", "", "a", "b"]), false) == [2, 0, 3, 1]
  expect sorted_rows(:texts(["b", "", "a", "b"]), true) == [0, 3, 2, 1]
}

test "groups are sorted by each key in turn, and missing is a group of its own" {
  region = Column.texts(["s", "n", "s", "n", "s"])
  year = Column.numbers([missing, 2.0, 1.0, 2.0, missing])
  expect group_rows([region, year], 5) == [[1, 3], [2], [0, 4]]
}

test "with no rows, only the whole is a group" {
  expect group_rows([], 0) == [[]]
  expect group_rows([:numbers([])], 0) == []
}

test "infinity is missing, and zero has no sign" {
  expect normalized(F64.infinity()).is_nan()
  expect normalized(-0.0).bits() == 0
}
