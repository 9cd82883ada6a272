import scan

fn parsed(text: Str) -> Expression {
  var line = scan.new(text)
  expression = parse(edit line)
  words.expect_end(edit line)
  expression
}

fn refusal(text: Str) -> Text {
  _ = parsed(text) catch e { return e.message }
  "accepted"
}

test "each kind of operand" {
  expect parsed("1.5e-3") == :number("1.5e-3")
  expect parsed("1E+3") == :number("1E+3")
  expect parsed("_id") == :column("_id")
  expect parsed(`"a # b"`) == :text("a # b")
  expect parsed("$cutoff") == :scalar("cutoff")
  expect parsed("missing") == :missing
  expect parsed("notional") == :column("notional")
  expect parsed("mean(lag(x))") == :summary(:mean, :window(:lag, :column("x")))
}

test "operators bind as in arithmetic" {
  expect parsed("a - b - c") == parsed("(a - b) - c")
  expect parsed("a + -b * c % d") == parsed("a + (((-b) * c) % d)")
  expect parsed("not a <= b + 1 and c or d and e")
    == parsed("((not (a <= (b + 1))) and c) or (d and e)")
  expect parsed("a < b and b < c") == parsed("(a < b) and (b < c)")
}

test "mistakes are explained" {
  expect refusal("a +") == "expected a value at the end of the line"
  expect refusal("$1st") == "expected a scalar's name at `1st`"
  expect refusal("a order") == "expected the end of the line at `order`"
  expect refusal("18 <= age < 65") == "comparisons don't chain: join them with `and`"
  expect refusal("1.2.3") == "`1.2.3` isn't a number"
  expect refusal("1e999") == "`1e999` isn't a number"
  expect refusal(`"north`) == "a quote isn't closed"
  expect refusal("log(a b)") == "expected `,` or `)` at `b)`"
  expect refusal("log(a, b)") == "there's no function `log` that takes 2 arguments"
  expect refusal("(".repeat(100_000)) == "this is nested more than 500 levels deep"
}
