// The expressions of the script's language, and their parser.
import scan { Scanner }
import ./problem { problem }
import ./words { eat_keyword, expect_symbol, expected, max_nesting, read_name, read_quoted }

// A number keeps its digits, so that `==` on two expressions means that they're exactly alike.
pub type Expression =
  | number(Text)
  | missing
  | text(Text)
  | column(Text)
  | scalar(Text)
  | unary(Unary, Expression)
  | binary(Binary, Expression, Expression)
  | choose(Expression, Expression, Expression)
  | summary(Summary, Expression)
  | quantile(Expression, Expression)
  | window(Window, Expression)

pub type Unary = negate | invert | is_missing | log | exp | sqrt | abs | floor | round

pub type Binary = arithmetic(Arithmetic) | comparison(Comparison) | both | either
pub type Arithmetic = add | subtract | multiply | divide | remainder | pow | least | greatest
pub type Comparison = equal | unequal | at_most | at_least | below | above

// A summary has one value for each group of rows.
pub table Summary | uses_order: Bool {
  count           | false
  sum             | false
  mean            | false
  sd              | false
  min             | false
  max             | false
  first           | true
  last            | true
}

// A window function gives each row a value from the rows before or after it in its group.
pub type Window = lag | lead | running_sum

// A higher level binds more tightly. A symbol has to come before any that it starts with.
table Operator | symbol: Str | level: Int | meaning: Binary {
  either       | "or"        | 1          | :either
  both         | "and"       | 2          | :both
  equal        | "=="        | 4          | :comparison(:equal)
  unequal      | "!="        | 4          | :comparison(:unequal)
  at_most      | "<="        | 4          | :comparison(:at_most)
  at_least     | ">="        | 4          | :comparison(:at_least)
  below        | "<"         | 4          | :comparison(:below)
  above        | ">"         | 4          | :comparison(:above)
  add          | "+"         | 5          | :arithmetic(:add)
  subtract     | "-"         | 5          | :arithmetic(:subtract)
  multiply     | "*"         | 6          | :arithmetic(:multiply)
  divide       | "/"         | 6          | :arithmetic(:divide)
  remainder    | "%"         | 6          | :arithmetic(:remainder)
}

const not_level = 3
const negation_level = 7
const digit_bytes = ascii_set("0123456789.")

pub fn parse(edit line: Scanner) -> Expression {
  parse_above(edit line, 0) catch TooDeep {} { fail words.too_deep() }
}

// Reads operands for as long as the operators between them bind more tightly than `level`.
fn parse_above(edit line: Scanner, level: Int) -> Expression {
  max_depth max_nesting

  var left = parse_operand(edit line), has_compared = false
  while eat_operator(edit line, level) is some(operator) {
    if operator.meaning is :comparison(_) {
      if has_compared {
        fail problem("comparisons don't chain: join them with `and`")
      }

      has_compared = true
    }

    right = parse_above(edit line, operator.level)
    if operator.meaning is :comparison(_) and (left is :missing or right is :missing) {
      fail problem("nothing can be compared with `missing`: use is_missing()")
    }

    left = :binary(operator.meaning, left, right)
  }

  left
}

fn eat_operator(edit line: Scanner, level: Int) -> Operator? {
  for operator in Operator.all {
    if operator.level <= level { continue }
    is_word = operator is :either | :both
    is_next = if is_word {
      eat_keyword(edit line, operator.symbol)
    } else {
      line.eat_token(operator.symbol)
    }

    if is_next { return operator }
  }

  none
}

fn parse_operand(edit line: Scanner) -> Expression {
  if eat_keyword(edit line, "not") { return :unary(:invert, parse_above(edit line, not_level)) }
  if eat_keyword(edit line, "missing") { return :missing }
  if line.eat_token("-") {
    return :unary(:negate, parse_above(edit line, negation_level))
  }

  if line.eat_token("$") { return :scalar(read_name(edit line, "a scalar's name")) }
  if line.eat_token("(") {
    inner = parse_above(edit line, 0)
    expect_symbol(edit line, ")")
    return inner
  }

  next = line.skip_to_token()
  if next == '"' { return :text(read_quoted(edit line, "a text")) }
  if next is some(byte) and digit_bytes.has(byte) { return parse_number(edit line) }

  name = read_name(edit line, "a value")
  if line.eat_token("(") { function_call(name, parse_arguments(edit line)) } else { :column(name) }
}

fn parse_number(edit line: Scanner) -> Expression {
  start = line.offset()
  line.skip_while(digit_bytes)
  if line.eat("e") or line.eat("E") {
    _ = line.eat("-") or line.eat("+")
    line.skip_while(digit_bytes)
  }

  digits = line.text_since(start)
  if digits.to_float() is none { fail problem("`{digits}` isn't a number") }
  :number(digits)
}

fn parse_arguments(edit line: Scanner) -> List<Expression> {
  var arguments = List<Expression>()
  if line.eat_token(")") { return arguments }
  loop {
    arguments.push(parse_above(edit line, 0))
    if line.eat_token(")") { return arguments }
    if not line.eat_token(",") { fail expected(edit line, "`,` or `)`") }
  }
}

fn function_call(name: Str, arguments: [Expression]) -> Expression {
  match (name, arguments) {
    ("is_missing", [x]) => :unary(:is_missing, x)
    ("log", [x]) => :unary(:log, x)
    ("exp", [x]) => :unary(:exp, x)
    ("sqrt", [x]) => :unary(:sqrt, x)
    ("abs", [x]) => :unary(:abs, x)
    ("floor", [x]) => :unary(:floor, x)
    ("round", [x]) => :unary(:round, x)
    ("pow", [x, y]) => :binary(:arithmetic(:pow), x, y)
    ("least", [x, y]) => :binary(:arithmetic(:least), x, y)
    ("greatest", [x, y]) => :binary(:arithmetic(:greatest), x, y)
    ("choose", [condition, x, y]) => :choose(condition, x, y)
    ("count", []) => :summary(:count, :number("1"))
    ("median", [x]) => :quantile(x, :number("0.5"))
    ("quantile", [x, share]) => :quantile(x, share)
    ("row", []) => :window(:running_sum, :number("1"))
    (_, [x]) if Summary.from_name(name) is some(summary) => :summary(summary, x)
    (_, [x]) if Window.from_name(name) is some(window) => :window(window, x)
    else => {
      count = arguments.size.with_noun("argument", "arguments")
      fail problem("there's no function `{name}` that takes {count}")
    }
  }
}
