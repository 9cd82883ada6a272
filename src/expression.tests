import random
import scan
import server/scenarios { CommandResult, run_command }
import ./command { with_script }

fn parsed(text: Str) -> Expression {
  var line = scan.new(text)
  expression = parse(edit line)
  words.expect_end(edit line)
  expression
}

fn refusal(text: Str) -> Text {
  _ = parsed(text) catch e { return e.message }
  "accepted"
}

test "each kind of operand" {
  expect parsed("1.5e-3") == :number("1.5e-3")
  expect parsed("1E+3") == :number("1E+3")
  expect parsed("_id") == :column("_id")
  expect parsed(`"a # b"`) == :text("a # b")
  expect parsed("$cutoff") == :scalar("cutoff")
  expect parsed("missing") == :missing
  expect parsed("notional") == :column("notional")
  expect parsed("mean(lag(x))") == :summary(:mean, :window(:lag, :column("x")))
}

test "operators bind as in arithmetic" {
  expect parsed("a - b - c") == parsed("(a - b) - c")
  expect parsed("a + -b * c % d") == parsed("a + (((-b) * c) % d)")
  expect parsed("not a <= b + 1 and c or d and e")
    == parsed("((not (a <= (b + 1))) and c) or (d and e)")
  expect parsed("a < b and b < c") == parsed("(a < b) and (b < c)")
}

test "mistakes are explained" {
  expect refusal("a +") == "expected a value at the end of the line"
  expect refusal("$1st") == "expected a scalar's name at `1st`"
  expect refusal("a order") == "expected the end of the line at `order`"
  expect refusal("18 <= age < 65") == "comparisons don't chain: join them with `and`"
  expect refusal("1.2.3") == "`1.2.3` isn't a number"
  expect refusal("1e999") == "`1e999` isn't a number"
  expect refusal(`"north`) == "a quote isn't closed"
  expect refusal("log(a b)") == "expected `,` or `)` at `b)`"
  expect refusal("log(a, b)") == "there's no function `log` that takes 2 arguments"
  expect refusal("(".repeat(100_000)) == "this is nested more than 500 levels deep"
}

// `rank` is the operator's place in LANGUAGE.md's list, from loosest to tightest.
table Infix | symbol: Str | rank: Int | meaning: Binary {
  either    | "or"        | 0         | :either
  both      | "and"       | 1         | :both
  equal     | "=="        | 3         | :comparison(:equal)
  unequal   | "!="        | 3         | :comparison(:unequal)
  below     | "<"         | 3         | :comparison(:below)
  at_most   | "<="        | 3         | :comparison(:at_most)
  above     | ">"         | 3         | :comparison(:above)
  at_least  | ">="        | 3         | :comparison(:at_least)
  add       | "+"         | 4         | :arithmetic(:add)
  subtract  | "-"         | 4         | :arithmetic(:subtract)
  multiply  | "*"         | 5         | :arithmetic(:multiply)
  divide    | "/"         | 5         | :arithmetic(:divide)
  remainder | "%"         | 5         | :arithmetic(:remainder)
}

table Prefix | symbol: Str | rank: Int | meaning: Unary {
  invert     | "not"       | 2         | :invert
  negate     | "-"         | 6         | :negate
}

test "of any two operators, the tighter binds first, or else the one on the left" {
  expect Infix.all.size == Operator.all.size
  (first, second) = (each(Infix.all), each(Infix.all))
  (a, b, c) = (Expression.column("a"), Expression.column("b"), Expression.column("c"))
  text = "a {first.symbol} b {second.symbol} c"
  if first.meaning is :comparison(_) and second.meaning is :comparison(_) {
    expect refusal(text) == "comparisons don't chain: join them with `and`"
  } else if first.rank >= second.rank {
    expect parsed(text) == :binary(second.meaning, :binary(first.meaning, a, b), c)
  } else {
    expect parsed(text) == :binary(first.meaning, a, :binary(second.meaning, b, c))
  }
}

test "not and a leading minus take in just the operators that are tighter" {
  (prefix, infix) = (each(Prefix.all), each(Infix.all))
  (a, b) = (Expression.column("a"), Expression.column("b"))
  text = "{prefix.symbol} a {infix.symbol} b"
  if prefix.rank > infix.rank {
    expect parsed(text) == :binary(infix.meaning, :unary(prefix.meaning, a), b)
  } else {
    expect parsed(text) == :unary(prefix.meaning, :binary(infix.meaning, a, b))
  }
}

// An expression, and its text with no more brackets than the ranks call for.
data Written { tree: Expression, text: Text, rank: Int }

fn Written.at_rank(self, rank: Int) -> Text {
  if @rank < rank { "({@text})" } else { @text }
}

fn random_expression(edit rng: random.Rng, depth: Int) -> Written {
  if depth == 0 or rng.chance(0.2) {
    name = "x{rng.below(100)}"
    return Written { tree: :column(name), text: name, rank: 7 }
  }

  x = random_expression(edit rng, depth - 1)
  if rng.chance(0.2) {
    prefix = Prefix.all[rng.below(Prefix.all.size)]
    text = "{prefix.symbol} {x.at_rank(prefix.rank)}"
    return Written { tree: :unary(prefix.meaning, x.tree), text, rank: prefix.rank }
  }

  y = random_expression(edit rng, depth - 1)
  infix = Infix.all[rng.below(Infix.all.size)]
  left_rank = if infix.meaning is :comparison(_) { infix.rank + 1 } else { infix.rank }
  text = "{x.at_rank(left_rank)} {infix.symbol} {y.at_rank(infix.rank + 1)}"
  Written { tree: :binary(infix.meaning, x.tree, y.tree), text, rank: infix.rank }
}

test "any expression reads back as itself, with only the brackets that it needs" (seed: u64) {
  var rng = random.new(seed)
  written = random_expression(edit rng, 5)
  expect parsed(written.text) == written.tree
}

test "subtraction, division and >= each bind at their own level" with scenarios {
  script = `table t "Binding" summarize 10 - 2 * 3 as a, 1997 % 100 / 10 as b, 0 and 1 >= 0 as c`
  with_script(script, [], () => {
    expect run_command("run paper --data data")
      == CommandResult { stdout: "Table t: Binding\na        b  c\n4  9.70000  0\n" }
  })
}
