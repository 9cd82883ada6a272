// A `draw` gives every remaining row a number from 0 to below 1, and changes no other column.
part of meaning

spec fn is_step(statement: Statement, target: Variable, action: Action) -> Bool {
  statement.kind is :step(step) and step.target == target and step.work.action == action
}

// `line` is the two steps that `draw NAME` is read as.
pub proof fn draws_one_column(line: [Statement], name: Text, start: Memory, files: Files) {
  require line.size == 2,
    is_step(line[0], :column(name), :draw),
    is_step(line[1], :sequence, :advance)
  claim if after_block(line, start, files) is some(end) {
    is_drawn(lookup(end, :column(name)), lookup(end, :file), lookup(end, :rows))
  }

  // That includes the rows, the order and all saved data.
  claim if after_block(line, start, files) is some(end) {
    every other: Variable {
      other is :sequence
        or other == :column(name)
        or identical(lookup(end, other), lookup(start, other))
    }
  }
}

// Whether the column has such a number in each row that's left.
spec fn is_drawn(column: Frozen<Value>?, file: Frozen<Value>?, rows: Frozen<Value>?) -> Bool {
  column is some(:column(:whole(:numbers(numbers))))
    and file is some(:file(loaded))
    and numbers.size == loaded.row_count
    and if rows is some(:rows(left)) {
      every row in left { 0 <= row < numbers.size and 0.0 <= numbers[row] < 1.0 }
    } else {
      every number in numbers { 0.0 <= number < 1.0 }
    }
}
