import ./problem { Problem }

test "a column holds numbers unless one of its cells is text" {
  read = parse("wage,region\r\n 1.5,north\r\n-2e1,7\r\n")
  expect read.row_count == 2
  expect read.columns["wage"] == :numbers([1.5, -20.0])
  expect read.columns["region"] == :texts(["north", "7"])
}

test "a blank, a dot and NA are missing numbers, but NA can be a country" {
  read = parse("wage,country\n,NA\n.,ZA\nNA,\n4,BW\n")
  expect [0, 1, 2, 3].map(row => read.columns["wage"].is_missing(row)) == [true, true, true, false]
  expect read.columns["country"] == :texts(["NA", "ZA", "", "BW"])
}

test "long ids stay distinct" {
  ids: List<Text> = ["9007199254740992", "9007199254740993"]
  expect parse("id\n{ids.join("\n")}").columns["id"] == :texts(ids)
  expect parse("id\n999999999999999").columns["id"] == :numbers([999_999_999_999_999.0])
}

test "zero has no sign" {
  expect parse("x\n-0").columns["x"] is :numbers(numbers) and numbers[0].bits() == 0
}

test "a damaged file is refused, with its line" {
  expect parse("a,b\n1,2\n3\n") fails Problem {
    message: "line 3: a row has a different number of cells than the header",
  }

  expect parse("a,a\n1,2\n") fails Problem { .. }
}
