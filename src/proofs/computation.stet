// Why the order can't decide whether a draw succeeds.
part of computation

spec fn can_draw(inputs: Inputs) -> Bool {
  inputs.has(:rows)
    and inputs.has(:order)
    and inputs.has(:sequence)
    and inputs.get(:sequence) is some(:sequence(_))
    and inputs.get(:file) is some(:file(file))
    and if inputs.get(:rows) is some(:rows(rows)) {
      every row in rows { 0 <= row < file.row_count }
    } else {
      true
    }
}

pub proof fn draws_in_any_order(
  work: Work,
  a: [Frozen<Value>?],
  b: [Frozen<Value>?],
  files: Files,
) {
  require work.action is :draw, a.size == work.reads.size, b.size == work.reads.size
  require every at, variable in work.reads { variable is :order or identical(a[at], b[at]) }
  claim if compute(work, a, files) returns _ { compute(work, b, files) returns _ }

  when_draw_succeeds(work, a, files)
  when_draw_succeeds(work, b, files)
}

proof fn when_draw_succeeds(work: Work, values: [Frozen<Value>?], files: Files) {
  require work.action is :draw, values.size == work.reads.size

  spec inputs = Inputs(work.reads, values)
  claim if compute(work, values, files) returns _ { can_draw(inputs) }
  claim if can_draw(inputs) { compute(work, values, files) returns _ }

  if can_draw(inputs) { draw_returns(inputs) }
}

proof fn draw_returns(inputs: Inputs) {
  require can_draw(inputs)
  claim draw(inputs) returns _
}
