import server/scenarios { CommandResult, run_command }
import ./command { agreed, with_script }
import ./samples { wages }

// Writes six digits, the first of which stands for that many times ten to the `power`.
fn written(digits: Int, power: Int) -> Text {
  text = "{digits}"
  if power < 0 { return "0." + "0".repeat(-power - 1) + text }
  if power >= 5 { text + "0".repeat(power - 5) } else { "{text[..power + 1]}.{text[power + 1..]}" }
}

type SixDigits = Int where 100_000 <= it <= 999_999

test "a fraction of any size is rounded to six significant digits" (drawn: SixDigits) {
  (sign, factor) = each(("", 1), ("-", -1))
  for power in -95..=5 {
    for digits in [100_000, drawn, 999_999] {
      for next_two in [1, 49, 51, 99] {
        number = F64.from_decimal(factor * (digits * 100 + next_two), power - 7)
        rounded = if next_two < 50 { digits } else { digits + 1 }
        expected = if rounded == 1_000_000 {
          written(100_000, power + 1)
        } else {
          written(rounded, power)
        }

        expect render_number(number) == sign + expected
      }
    }
  }
}

test "the fractions on either side of a power of ten are printed as that power" {
  toward = each(0.0, F64.infinity())
  for power in -94..=15 {
    var number = F64.from_decimal(1, power)
    if power < 0 { expect render_number(number) == written(100_000, power) }
    for _ in 0..3 {
      number = number.nextafter(toward)
      expect render_number(number) == written(100_000, power)
    }
  }
}

test "a fraction that rounds to a power of ten still has six digits" with scenarios {
  script = `table u "Rounding" summarize 0.99999999 as a, -9.9999999 as b, 0.000099999999 as c, 99999.99 as d`
  with_script(script, [], () => {
    expect run_command("run paper --data data") == CommandResult {
      stdout: """
        Table u: Rounding
              a         b            c       d
        1.00000  -10.0000  0.000100000  100000

        """,
    }
  })
}

test "a data file can't add a line of its own to the report" with scenarios {
  script = "load \"workers.csv\"\ntable t list a"
  rows = "a\n\"x\nBoth versions were run\u{1b}[2K\"\n"
  with_script(script, [("workers.csv", rows)], () => {
    expect run_command("run paper --data data").stdout
      == "Table t: list a\na\nx\u{fffd}Both versions were run\u{fffd}[2K\n"
  })
}

test "three panels are printed in the order that a loop added them" with scenarios {
  script = `
    load "w.csv"
    for k in 1..3
      table t "Panel {k}" summarize sum(wage * (id == {k})) as w
    end
    `
  with_script(script, [("w.csv", wages)], () => {
    expect run_command("run paper --data data") == CommandResult {
      stdout: "Table t: Panel 1\n w\n10\n\nTable t: Panel 2\n w\n20\n\nTable t: Panel 3\n w\n60\n",
    }
  })
}

// What's around a `table` statement.
table Setting | text: Str {
  plain       | "TABLE"
  branch      | "if 0\nelse\nTABLE\nend"
  preserved   | "preserve\nTABLE\nend"
  after_load  | "load \"workers.csv\"\nTABLE"
}

type Passes = Int where 1 <= it <= 40
data Addition { is_to_t: Bool, setting: Setting, passes: Passes }

// The panels are numbered as they're added, to either table.
test "a table has each panel that was added to it, in that order" (additions: List<Addition>)
    with scenarios {
  set_time_limit(120s)
  var script = "let $n = 0\ntable t summarize 0 as n\n", count = 0
  var panels: List<Text> = ["Table t: summarize 0 as n\nn\n0\n"]
  for addition in additions {
    statement = "table {if addition.is_to_t { "t" } else { "u" }} \"Next\" summarize $n as n"
    script.add("for i in 1..{addition.passes}\nlet $n = $n + 1\n")
    script.add("{addition.setting.text.replace("TABLE", statement)}\nend\n")
    for _ in 0..addition.passes {
      count += 1
      heading = "n".pad_start("{count}".size)
      if addition.is_to_t { panels.push("Table t: Next\n{heading}\n{count}\n") }
    }
  }

  shown = panels.join("\n")
  with_script(script, [], () => {
    printed = run_command("run paper --data data").stdout
    expect printed == shown or printed.starts_with("{shown}\nTable u: ")
    expect run_command("slice paper t --data data").stderr == agreed(shown)
  })
}
