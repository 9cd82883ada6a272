import server/scenarios { CommandResult, run_command, write_file }
import ./command { agreed, failure, with_script }
import ./problem { ScriptError }
import ./samples { table_after }

test "a loop's variable can be part of any name or text" {
  expect table_after([
    "for v in age, wage",
    "  for power in 2..3",
    `    derive {v}{power} = pow({v}, {power})`,
    "  end",
    "end",
    "for r in north, south",
    `  table t summarize sum(wage2 * (region == "{r}")) as {r}, max(age3)`,
    "end",
  ]) == "north max(age3) / 2525 91125 / south max(age3) / 500 91125"
}

test "procedures call earlier ones, and can be given lists" {
  expect table_after([
    "proc center(v)",
    `  derive {v} = {v} - min({v})`,
    "end",
    "proc report(columns)",
    `  for v in {columns}`,
    `    call center({v})`,
    "  end",
    "  keep if id == 3",
    `  table t list {columns}`,
    "end",
    `call report("age, wage")`,
  ]) == "age wage / 28 25"
}

test "an error says which pass and which call it's in" {
  expect table_after(["proc p(c)", `keep if {c}`, "end", "for v in id, tall", `call p({v})`, "end"])
    == "line 3: there's no column `tall` (in p(tall) from line 6; v = tall)"
}

test "a procedure sees only its own parameters" {
  expect table_after(["proc p()", `keep if {v}`, "end", "for v in id", "call p()", "end"])
    == "line 3: `\{v}` isn't a loop's variable or a parameter here (in p() from line 6; v = id)"
}

test "recursion and other misuses of procedures are refused" {
  expect table_after(["proc p()", "call p()", "end", "call p()"])
    == "line 3: no procedure `p` ends above this line (in p() from line 5)"
  expect table_after(["proc p()", "call q()", "end", "proc q()", "call p()", "end", "call q()"])
    .starts_with("line 3: no procedure `q` ends above this line")
  expect table_after(["call p()", "proc p()", "end"])
    == "line 2: no procedure `p` ends above this line"
  expect table_after(["proc p(a)", "end", "call p()"]) == "line 4: `p` takes 1 argument"
  expect table_after(["proc p(a, a)", "end"]) == "line 2: two parameters have the same name"
  expect table_after(["proc p()", "end", "proc p()", "end"]) == "line 4: `p` is already defined"
  expect table_after(["if 1", "proc p()", "end", "end"])
    == "line 3: a procedure can't be defined inside a block"
}

table Sample | text: Str                           | ending: Str {
  merge      | `merge "a:b.csv" on id, year: x, y` | ""
  saved      | "merge s on id: x"                  | ""
  loop_list  | `for v in a, "b, c", 1..3`          | "\nlet $a = 1\nend"
  collapse   | "collapse sum(x) as s, 1 as n by g" | ""
  derive     | "derive x = lag(x) by g"            | ""
  branch     | "if count() > 1"                    | "\nlet $a = 1\nend"
  procedure  | "proc inner(a, b)"                  | "\nend"
  call       | "call other(a, b)"                  | ""
}

// Splits a line around a stretch that comes after its keyword.
fn split_line(line: Str, a: u8, b: u8) -> (Text, Text, Text) {
  start = line.bytes.find_or_end(' ') + 1
  (i, j) = (start + Int(a) % (line.size - start + 1), start + Int(b) % (line.size - start + 1))
  (line[..min(i, j)], line[min(i, j)..max(i, j)], line[max(i, j)..])
}

type Junk = List<u8> where it.size <= 3

test "whatever is wrong with a line, a procedure that nothing calls makes no difference" (
  sample: Sample,
  a: u8,
  b: u8,
  junk: Junk,
) {
  marks = `:,."(){}9x `
  (head, _, tail) = split_line(sample.text, a, b)
  line = head + junk.map(n => marks[Int(n) % marks.size..][..1]).join("") + tail
  expect table_after(["proc old()", line + sample.ending, "end", "table t summarize 7 as x"])
    == "x / 7"
}

// What a program does, without where each statement stands.
fn steps_of(script: Str) -> List<step.Step>? {
  body = (parse(script) catch _ { return none }).body
  body.flat_map(statement => match statement.kind {
    :step(parsed) => [parsed]
    :branch(test, _, _) | :repeat(test, _) => [step.Step { target: :rows, work: test }]
    :preserve(_) => []
  })
}

test "a line means the same whatever part of it comes from a placeholder" (
  sample: Sample,
  a: u8,
  b: u8,
) {
  (head, value, tail) = split_line(sample.text, a, b)
  if value.has('"') { return }  // No placeholder can hold a quote.
  start = "proc other(a, b)\nend\nproc p(part)\n"
  finish = "{sample.ending}\nend\ncall p(\"{value}\")"
  expect steps_of("{start}{head}\{part}{tail}{finish}") == steps_of(start + sample.text + finish)
}

test "a mistake in a list is reported with its line, if the line is outside a procedure or is called" {
  (lines, message) = each(
    (`merge "b.csv" on id`, "expected `:` and the columns to bring in"),
    (`merge "b.csv" on id: x,`, "a value is missing from this list"),
    ("for v in a, b,\nend", "a value is missing from this list"),
    ("for y in 2020..2010\nend", "the range 2020..2010 runs backward"),
    ("for y\nend", "expected `in` at the end of the line"),
  )
  expect parse("proc p()\n{lines}\nend\ncall p()") fails ScriptError { line: 2, message }
  expect parse("if 0\n{lines}\nend") fails ScriptError { line: 2, message }
}

test "a block needs its end, even in a procedure that nothing calls" {
  opening = each("for v in a,", "for", "proc", "if")
  expect parse("proc p()\n{opening}\nend") fails ScriptError { .. }
}

test "unfinished lines that nothing calls are let be, and a merge's colon can be a placeholder's"
    with scenarios {
  script = `
    proc old()
      merge "b.csv" on id
      for v in a, b,
      end
      for y in 2020..2010
      end
    end
    proc bring(how)
      merge "b.csv" on {how}
    end
    load "a.csv"
    call bring("id: x")
    table t list id, x
    `
  with_script(script, [("a.csv", "id\n1\n2\n"), ("b.csv", "id,x\n1,5\n")], () => {
    expect run_command("slice paper t --data data") == CommandResult {
      stdout: `
        # Table t, sliced from paper
        # Columns taken from loaded data: id
        proc bring(how)           # line 8
          merge "b.csv" on {how}  # line 9
        end                       # line 10
        load "a.csv"              # line 11
        call bring("id: x")       # line 12
        table t list id, x        # line 13

        `,
      stderr: agreed("""
        Table t: list id, x
        id  x
         1  5
         2  .

        """),
    }
  })
}

test "a mistake inside a procedure's blocks matters only once that's called" with scenarios {
  script = `
    proc old()
      table unused list id
      if count() > 0
        merge "b.csv" on id
      else
        preserve
          for y in 2020..2010
          end
        end
      end
    end
    table wages summarize 1
    if 0
      table never summarize 2
    end
    for y in 1..2
      table age{y} summarize {y}
      table wages summarize {y}
    end
    `
  with_script(script, [], () => {
    expect run_command("tables paper") == CommandResult { stdout: "wages\nnever\nage1\nage2\n" }
    write_file("paper", "{script}\ncall old()")
    expect run_command("slice paper wages")
      == failure(1, "paper:4: expected `:` and the columns to bring in")
  })
}
