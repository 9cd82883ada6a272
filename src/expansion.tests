import ./samples { table_after }

test "a loop's variable can be part of any name or text" {
  expect table_after([
    "for v in age, wage",
    "  for power in 2..3",
    `    derive {v}{power} = pow({v}, {power})`,
    "  end",
    "end",
    "for r in north, south",
    `  table t summarize sum(wage2 * (region == "{r}")) as {r}, max(age3)`,
    "end",
  ]) == "north max(age3) / 2525 91125 / south max(age3) / 500 91125"
}

test "procedures call earlier ones, and can be given lists" {
  expect table_after([
    "proc center(v)",
    `  derive {v} = {v} - min({v})`,
    "end",
    "proc report(columns)",
    `  for v in {columns}`,
    `    call center({v})`,
    "  end",
    "  keep if id == 3",
    `  table t list {columns}`,
    "end",
    `call report("age, wage")`,
  ]) == "age wage / 28 25"
}

test "an error says which pass and which call it's in" {
  expect table_after(["proc p(c)", `keep if {c}`, "end", "for v in id, tall", `call p({v})`, "end"])
    == "line 3: there's no column `tall` (in p(tall) from line 6; v = tall)"
}

test "a procedure sees only its own parameters" {
  expect table_after(["proc p()", `keep if {v}`, "end", "for v in id", "call p()", "end"])
    == "line 3: `\{v}` isn't a loop's variable or a parameter here (in p() from line 6; v = id)"
}

test "recursion and other misuses of procedures are refused" {
  expect table_after(["proc p()", "call p()", "end", "call p()"])
    == "line 3: no procedure `p` ends above this line (in p() from line 5)"
  expect table_after(["proc p()", "call q()", "end", "proc q()", "call p()", "end", "call q()"])
    .starts_with("line 3: no procedure `q` ends above this line")
  expect table_after(["call p()", "proc p()", "end"])
    == "line 2: no procedure `p` ends above this line"
  expect table_after(["proc p(a)", "end", "call p()"]) == "line 4: `p` takes 1 argument"
  expect table_after(["proc p(a, a)", "end"]) == "line 2: two parameters have the same name"
  expect table_after(["proc p()", "end", "proc p()", "end"]) == "line 4: `p` is already defined"
  expect table_after(["if 1", "proc p()", "end", "end"])
    == "line 3: a procedure can't be defined inside a block"
}
