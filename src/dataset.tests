import server/scenarios { CommandResult, run_command }
import ./column { group_rows }
import ./command { with_script }
import ./problem { Problem }

fn Dataset.column(self, name: Str) -> Column { @columns[name].values(name).value }

test "a column holds numbers unless one of its cells is text" {
  read = parse("wage,region\r\n 1.5,north\r\n-2e1,7\r\n")
  expect read.row_count == 2
  expect read.column("wage") == :numbers([1.5, -20.0])
  expect read.column("region") == :texts(["north", "7"])
}

test "a blank, a dot and NA are missing numbers, but NA can be a country" {
  read = parse("wage,country\n,NA\n.,ZA\nNA,\n4,BW\n")
  expect [0, 1, 2, 3].map(row => read.column("wage").is_missing(row)) == [true, true, true, false]
  expect read.column("country") == :texts(["NA", "ZA", "", "BW"])
}

test "long ids stay distinct" {
  ids: List<Text> = ["9007199254740992", "9007199254740993"]
  expect parse("id\n{ids.join("\n")}").column("id") == :texts(ids)
  expect parse("id\n999999999999999").column("id") == :numbers([999_999_999_999_999.0])
}

test "zero has no sign" {
  expect parse("x\n-0").column("x") is :numbers(numbers) and numbers[0].bits() == 0
}

test "a damaged file is refused, with its line" {
  expect parse("a,b\n1,2\n3\n") fails Problem {
    message: "line 3: a row has a different number of cells than the header",
  }

  expect parse("a,a\n1,2\n") fails Problem { .. }
}

// LANGUAGE.md lists these.
const missing_marks: List<Str> = ["", ".", "NA", "NaN", "nan", "Inf", "inf", "-Inf", "-inf"]

// These only look like them.
const other_words: List<Str> = ["na", "NAN", "Nan", "-nan", "INF", "+Inf", "Infinity", "Info", ".."]

// The second column keeps a blank cell from being a blank line.
fn column_of(cells: [Text]) -> Column {
  parse("x,other\n" + cells.map(cell => "{cell},1\n").join("")).column("x")
}

test "any mark of a missing number is missing among numbers, and is itself among text" (
  before: List<i8>,
  after: List<i8>,
) {
  mark = each("", " ") + missing_marks[each(0..missing_marks.size)] + each("", " ")
  cells = before.map(n => "{n}") + [mark] + after.map(n => "{n}")
  :numbers(numbers) = column_of(cells) else panic("a mark made the column text")
  expect numbers[..before.size] == before.map(n => F64(n)) and numbers[before.size].is_nan()
  expect numbers[before.size + 1..] == after.map(n => F64(n))

  for word in other_words {
    expect column_of(cells + [word]) == :texts(cells + [word])
    expect column_of([word] + cells) == :texts([word] + cells)
  }
}

test "ids that differ are never one group, and only those of more than 15 digits are text" (
  drawn: u64,
) {
  sign = each("", "-", "+")
  ending = each("", ".", ".0", ".0000000000000000")
  for length in 1..=40 {
    stem = "9{drawn}".repeat(length)[..length - 1]
    ids = List.filled_by(10, last => "{sign}{stem}{last}{ending}")
    values = column_of(ids)
    expect group_rows([values], 10).size == 10
    expect if length > 15 { values == :texts(ids) } else { values is :numbers(_) }
  }
}

test "any other spelling of a long number stays a number" {
  sign = each("", "-", "+")
  digits = each(
    "9007199254740993.5",
    "9007199254740993.01",
    "9007199254740993.10",
    "9007199254740993e0",
    "9007199254740993.0e0",
    "9.007199254740993e15",
    "0.12345678901234567890",
    ".00000000000000000000",
  )
  expect column_of([sign + digits]) is :numbers(_)
}

test "NaN and Inf are missing among numbers, and are text among text" with scenarios {
  script = """
    load "w.csv"
    sort by x
    table t list id, x, code
    table t summarize count(x) as n, mean(x) as m, count(code) as codes
    """
  rows = "id,x,code\n1,9,Inf\n2,NaN,AB\n3,10,NaN\n4,-Inf,CD\n5,2,EF\n6,inf,GH\n7,nan,IJ\n8,Inf,KL\n9,-inf,MN\n"
  with_script(script, [("w.csv", rows)], () => {
    expect run_command("run paper --data data") == CommandResult {
      stdout: """
        Table t: list id, x, code
        id   x  code
         5   2  EF
         1   9  Inf
         3  10  NaN
         2   .  AB
         4   .  CD
         6   .  GH
         7   .  IJ
         8   .  KL
         9   .  MN

        Table t: summarize count(x) as n, mean(x) as m, count(code) as codes
        n  m  codes
        3  7      9

        """,
    }
  })
}

test "a long id with a sign or a point keeps a group of its own" with scenarios {
  script = """
    load "ids.csv"
    table t summarize sum(x) as s by a
    table t summarize sum(x) as s by b
    table t summarize sum(c) as s
    """
  ids = """
    a,b,c,x
    9007199254740992.0,-9007199254740992,123456789012345.0,1
    9007199254740993.0,-9007199254740993,-123456789012340,2
    """
  with_script(script, [("ids.csv", ids)], () => {
    expect run_command("run paper --data data") == CommandResult {
      stdout: """
        Table t: summarize sum(x) as s by a
        a                   s
        9007199254740992.0  1
        9007199254740993.0  2

        Table t: summarize sum(x) as s by b
        b                  s
        -9007199254740992  1
        -9007199254740993  2

        Table t: summarize sum(c) as s
        s
        5

        """,
    }
  })
}
