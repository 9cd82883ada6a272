import ./variable { Place }

fn short_name(variable: Variable) -> Text {
  match variable {
    :file => "FILE"
    :rows => "ROWS"
    :order => "ORDER"
    :column(name) => name
    :scalar(name) => "${name}"
    :sequence => "SEQUENCE"
    :output(name) => "[{name}]"
    :saved(name, part) => "{name}.{short_name(Place.current.variable(part))}"
  }
}

// Shows what a statement writes and reads, or why it's refused.
fn flow(text: Str) -> Text {
  steps = parse(text) catch e { return e.message }
  steps
    .map(step => {
      "{short_name(step.target)} <- {step.work.reads.map(v => short_name(v)).sorted().join(" ")}"
    })
    .join("; ")
}

test "what each statement writes and reads" {
  expect flow(`load "a.csv"`) == "FILE <- "
  expect flow("save a") == "a.FILE <- FILE" and flow("load a") == "FILE <- a.FILE"
  expect flow("append a") == "FILE <- FILE ROWS a.FILE a.ROWS"
  expect flow(`append "a.csv"`) == ".FILE <- ; FILE <- .FILE .ROWS FILE ROWS"
  expect flow("derive x = log(y) * $k") == "x <- $k FILE ROWS y"
  expect flow("replace x = 0 if y < 0 by g") == "x <- FILE ROWS g x y"
  expect flow("let $k = $j + 1") == "$k <- $j"
  expect flow("let $k = quantile(x, $p)") == "$k <- $p FILE ROWS x"
  expect flow("seed $j + 1") == "SEQUENCE <- $j"
  expect flow("draw x") == "x <- FILE ORDER ROWS SEQUENCE; SEQUENCE <- FILE ROWS SEQUENCE"
  expect flow("keep if x") == "ROWS <- FILE ROWS x"
  expect flow("drop if count() < 2 by g, h") == "ROWS <- FILE ROWS g h"
  expect flow("sort by x desc, y") == "ORDER <- FILE ORDER x y"
  expect flow("table t summarize mean(x) as m, $k by g") == "[t] <- $k FILE ROWS [t] g x"
  expect flow(`table t "Top" list x, y`) == "[t] <- FILE ORDER ROWS [t] x y"
  expect flow("table t regress y on x, z") == "[t] <- FILE ROWS [t] x y z"
}

test "these functions read the order" {
  call = each("row()", "lag(1)", "lead(1)", "running_sum(1)", "first(1)", "last(1)")
  expect flow("derive x = {call}") == "x <- FILE ORDER ROWS"
}

test "mistakes are explained" {
  expect flow("generate x = 1") == "expected a statement at `generate x = 1`"
  expect flow("load a.csv") == "expected a file's name in quotes at `a.csv`"
  expect flow("load") == "expected a file's name in quotes or a saved name at the end of the line"
  expect flow(`save "a"`) == "expected a name for the data at `\"a\"`"
  expect flow("replace x = 1") == "expected `if` at the end of the line"
  expect flow("seed") == "expected a value at the end of the line"
  expect flow("draw u by g") == "expected the end of the line at `by g`"
  expect flow("draw not") == "`not` has a meaning of its own, so a column can't be given that name"
  expect flow("let k = 1") == "expected `$` at `k = 1`"
  expect flow("keep if x = 1") == "expected the end of the line at `= 1`"
  expect flow("let $k = 1{" + 1".repeat(1000)}") == "this is nested more than 500 levels deep"
}

test "a mistake in a list that's read whole is quoted with the rest of that list" {
  expect flow("merge s on id: x y,z") == "expected the end of the line at `y, z`"
  expect flow("merge s on id: x,,z") == "a value is missing from this list"
  expect flow("collapse 1 as a b,2 as c by g") == "expected `by` at `b,2 as c by g`"
}
