// A comparison with the word `missing` could never be true or false, so it's a mistake in a script.
import server/scenarios { run_command }
import ./command { failure, with_script }
import ./expansion
import ./samples { table_after, wages }

const comparisons: List<Str> = ["==", "!=", "<", "<=", ">", ">="]

// Each place where an expression can stand, with TEST in it.
const places: List<Str> = [
  "derive y = TEST",
  "replace y = TEST if 1",
  "replace y = 1 if TEST by id",
  "keep if TEST",
  "drop if 1 and not TEST or 0",
  "let $k = sum(TEST)",
  "if TEST\nend",
  "while TEST\nend",
  "table t summarize 1, choose(TEST, 1, 2) as y",
  "derive y = -lag(pow(2, 3 * (TEST)))",
]

// The line is in a branch that never runs, and `{m}` stands for the word.
fn refusal(line: Str) -> Text {
  script = "proc p(m)\nif 0\n{line}\nend\nend\ncall p(missing)"
  _ = expansion.parse(script) catch e { return "line {e.line}: {e.message}" }
  "accepted"
}

test "any comparison with the word is refused before the script runs, wherever it stands" {
  word = each("missing", "(missing)", "(( missing ))", `{m}`, `({m})`)
  other = each("x", "$k + 1", `"a"`, "missing")
  for place in places {
    for comparison in comparisons {
      for test in ["{word} {comparison} {other}", "{other}{comparison}{word}"] {
        line = place.replace("TEST", test)
        message = refusal(line)
        expect (line, message.starts_with("line 3: ") and message.contains("is_missing"))
          == (line, true)
      }
    }
  }
}

test "the word can be used in any other way, and a longer name or a text isn't the word" {
  test = each(
    "missing",
    "x + missing",
    "missing or x == 1",
    "x == 1 and missing",
    "x == choose(x, missing, 1)",
    "is_missing(missing) == 1",
    "x == missing_code",
    "x == $missing",
    `x == "{m}"`,
  )
  for place in places { expect refusal(place.replace("TEST", test)) == "accepted" }
}

test "comparing with a column or a scalar whose value is missing gives a missing value" {
  side = each("$gap", "gap")
  for comparison in comparisons {
    expect table_after([
      "let $gap = missing",
      "derive gap = missing",
      "table t summarize count(wage {comparison} {side}) as a, count({side} {comparison} wage) as b",
    ]) == "a b / 0 0"
  }
}

test "a comparison with the word missing is a mistake in the script" with scenarios {
  command =
    each("slice paper t", "slice paper t --data data", "run paper --data data", "tables paper")
  script = `
    load "w.csv"
    for code in 999, missing
      drop if wage == {code}
    end
    table t summarize count()
    `
  with_script(script, [("w.csv", wages)], () => {
    expect run_command(command) == failure(
      1,
      "paper:3: nothing can be compared with `missing`: use is_missing() (code = missing)",
    )
  })
}
