import ./problem { Problem }

test "a loop's list has words, quoted text and ranges" {
  expect loop_items(`a, "b, c" ,-1..1, "1..2", 1..{n}`)
    == ["a", `"b, c"`, "-1", "0", "1", `"1..2"`, `1..{n}`]
  expect loop_items("1 .. 2") == ["1", "2"]
  expect loop_items("a,,b") fails Problem { message: "a value is missing from this list" }
  expect loop_items("2..1") fails Problem { message: "the range 2..1 runs backward" }
  expect item_value(`"b, c"`) == "b, c" and item_value(`""`) == "" and item_value("$k") == "$k"
  expect item_value(`"a" "b"`) fails Problem { .. }
}

test "placeholders are filled from the innermost binding" {
  bindings = [Binding { name: "v", value: "outer" }, Binding { name: "v", value: "wage" }]
  expect fill(`log_{v} = log({v})`, bindings) == "log_wage = log(wage)"
  expect fill(`{w}`, bindings) fails Problem { .. }
  expect fill(`{v`, bindings) fails Problem { .. }
}
