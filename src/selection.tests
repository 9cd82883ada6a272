import ./expansion

// Each line that should be kept for table t begins with a plus sign.
fn expect_kept(lines: [Str]) {
  script = expansion.parse(lines.map(line => line.trim_prefix("+")).join("\n"))
  selection = select(script, "t") else panic("the script has a table t")
  kept = Set.of(selection.pieces.map(piece => piece.line))
  marked = List.filled_by(
    lines.size,
    at => "{if kept.has(at + 1) { "+" } else { "" }}{lines[at].trim_prefix("+")}",
  )
  expect marked.join("\n") == lines.join("\n")
}

test "columns are followed one at a time" {
  expect_kept([
    `+load "a"`,
    " derive x = overwritten",
    "+derive y = a + 1",
    " derive z = y",
    "+derive x = y",
    "+replace x = 0 if b",
    " derive y = too_late",
    " table other summarize mean(z)",
    "+table t summarize mean(x)",
    " keep if too_late",
  ])
}

test "a drop is kept, with what it reads, though the table mentions none of that" {
  expect_kept([`+load "a"`, "+derive old = age > 65", "+drop if old", "+table t summarize count()"])
}

test "a sort is kept only if something that's kept looks at the order" {
  expect_kept([`+load "a"`, " sort by b", " derive l = lag(x)", "+table t regress y on x"])
  expect_kept([`+load "a"`, "+sort by b", "+sort by c", "+table t list x"])
  expect_kept([
    `+load "a"`,
    "+sort by b",
    "+keep if row() == 1 by g",
    " sort by c",
    "+table t summarize sum(x)",
  ])
}

test "a load ends the dependencies on earlier data, but not those through scalars" {
  expect_kept([
    ` load "a"`,
    " drop if x",
    `+load "b"`,
    "+drop if y",
    "+let $k = mean(x)",
    " derive x = 1",
    " sort by x",
    `+load "c"`,
    "+table t summarize first(x) * $k",
  ])
}

test "what's preserved can't affect what follows, except through a scalar" {
  expect_kept([`+load "a"`, " preserve", " drop if y", " derive x = 1", "end", "+table t list x"])
  expect_kept([
    `+load "a"`,
    "+preserve",
    "+drop if y",
    "+let $k = count()",
    "end",
    "+table t summarize $k",
  ])
}

test "a statement needs the conditions around it, and a branch may not run" {
  expect_kept([
    "+let $k = 1",
    "+let $c = 1",
    " let $j = 1",
    "+if $c",
    "+  let $k = 2",
    "+  let $j = 2",
    "else",
    "+  let $j = 3",
    "end",
    " if $c",
    "   let $c = 2",
    "end",
    "+table t summarize $k, $j",
  ])
}

test "a pass of a loop depends on later lines of the pass before" {
  expect_kept([
    "+let $a = 0",
    "+while $n",
    "+  table t summarize $a",
    "+  let $a = $b",
    "+  let $b = $c",
    "   let $d = $a",
    "+  let $n = $n - 1",
    "end",
  ])
}

test "a line that's kept for one call gets what it needs in the others that are kept" {
  expect_kept([
    "+proc both(v)",
    `+  derive a_{v} = {v}`,
    `+  derive b_{v} = {v} + c_{v}`,
    "end",
    `+load "a"`,
    "+derive c_x = 1",
    "+derive c_y = 1",
    " derive c_z = 1",
    "+call both(x)",
    "+call both(y)",
    " call both(z)",
    "+table t list a_x, b_y",
  ])
}

test "a column is followed through a save, to the latest one of that name" {
  expect_kept([
    `+load "a"`,
    "+derive x = y",
    " derive unused = 1",
    " sort by y",
    " save s",
    "+drop if z",
    "+save s",
    " save other",
    " derive x = 2",
    " drop if w",
    "+load s",
    "+table t summarize sum(x)",
  ])
  expect_kept([`+load "a"`, "+sort by y", "+save s", " sort by z", "+load s", "+table t list x"])
}

test "a merge needs the saved rows, keys and column, but not their order" {
  expect_kept([
    `+load "a"`,
    "+derive k = 1",
    "+derive x = 1",
    " derive y = 1",
    "+drop if z",
    " sort by w",
    "+save s",
    `+load "b"`,
    "+merge s on k: x, y",
    "+table t list x",
  ])
}

test "an append needs the rows of both sides, but only the columns and the order that are used" {
  (sorting, content) = each((" ", "summarize sum(x)"), ("+", "list x"))
  expect_kept([
    `+load "a"`,
    "+derive x = 1",
    " derive y = 1",
    "+drop if z",
    "{sorting}sort by z",
    "+save s",
    `+load "b"`,
    "+derive x = 2",
    " derive y = 2",
    "+drop if z",
    "{sorting}sort by z",
    "+append s",
    `+append "c"`,
    "+table t {content}",
    ` append "d"`,
  ])
}

test "a sort reaches through a collapse only by a measure that looks at the order" {
  (sorting, measure) = each((" ", "mean(x)"), ("+", "last(x)"))
  expect_kept([
    `+load "a"`,
    "+derive x = 1",
    "+derive g = 1",
    " derive m = 1",
    "+drop if z",
    "{sorting}sort by z",
    "+collapse {measure} as m by g",
    "+table t list m",
  ])
}

test "a save outlasts a preserve, and one in a branch or a loop may not run" {
  block = each("+if $c", "+while $c")
  expect_kept([
    `+load "a"`,
    "+derive x = 1",
    "+save s",
    "+preserve",
    `+  load "b"`,
    "+  derive y = 1",
    "   derive z = 1",
    block,
    "+    save s",
    "end",
    "end",
    "+load s",
    "+table t list x, y",
  ])
}

test "a column can reach the table by way of several passes and saves" {
  expect_kept([
    "+while $c",
    "+  load b",
    "+  table t list x",
    "+  load a",
    "+  save b",
    `+  load "new"`,
    "+  derive x = 1",
    "   derive y = 1",
    "+  save a",
    "end",
  ])
}

test "a draw needs the latest seed, the draws since then and the order" {
  expect_kept([
    `+load "a"`,
    " seed 1",
    " draw early",
    "+let $k = max(y)",
    "+seed $k",
    "+draw other",
    " derive x = overwritten",
    "+sort by z",
    "+draw x",
    " draw late",
    " seed 3",
    "+table t summarize sum(x)",
  ])
}

test "an earlier draw is kept with whatever decides how many numbers it uses" {
  expect_kept([
    "+seed 1",
    `+load "a"`,
    `+append "b"`,
    "+derive old = age > 65",
    " derive unread = 1",
    "+preserve",
    "+  drop if old",
    "+  draw u",
    "   keep if u < 0.5",
    "   table other list u",
    "end",
    "+collapse by g",
    "+draw u",
    `+load "c"`,
    "+draw x",
    "+table t summarize sum(x)",
  ])
}

test "a draw that's kept only for the numbers that it uses up needs no sort" {
  expect_kept([
    `+load "a"`,
    ` merge "restricted" on id: z`,
    " sort by z",
    "+seed 1",
    "+draw u",
    `+load "b"`,
    "+draw x",
    "+table t summarize sum(x)",
  ])
}

test "a seed that may not be reached doesn't end the need for earlier ones" {
  block = each("+if $c", "+while $c")
  expect_kept(["+seed 1", "+draw u", block, "+  seed 2", "end", "+draw x", "+table t list x"])
  expect_kept([" seed 1", " draw u", "+preserve", "+  seed 2", "end", "+draw x", "+table t list x"])
}

test "a draw later in a loop is kept for the next pass, unless that has its own seed" {
  expect_kept(["+seed 1", "+while $c", "+  draw x", "+  table t list x", "+  draw u", "end"])
  expect_kept(["+while $c", "+  seed 1", "+  draw x", "+  table t list x", "   draw u", "end"])
}

test "a saved column needs no draw that came after it" {
  expect_kept(["+seed 1", "+draw x", "+save s", " draw x", "+load s", "+table t list x"])
}

test "the columns that come from the data are listed" {
  script = expansion.parse("load \"a\"\nderive x = b + a\nderive y = c\ndrop if d\ntable t list x")
  expect select(script, "t")?.loaded_columns == ["a", "b", "d"]
  expect select(script, "u") is none
}

// A semicolon ends a line.
fn header_of(script: Str) -> Text {
  selection =
    select(expansion.parse(script.replace(";", "\n")), "t") else panic("there's a table t")
  selection.loaded_columns.join(" ")
}

test "a column is traced back through a save, an append and a merge" {
  expect header_of(`load "a"; derive x = y; save s; load "b"; load s; table t list x, z`) == "y z"
  expect header_of(`load "a"; derive x = y; append "b"; table t list x`) == "x y"
  expect header_of(`load "a"; derive x = y; save s; derive x = z; append s; table t list x`)
    == "y z"
  expect header_of(
    `load "a"; derive k = j; save s; derive k = 1; merge s on k: x, y; table t list x`
  ) == "j x"
}

test "a collapsed dataset has no columns of a file, but for those that it was made from" {
  collapsed = `load "a"; derive g = h; collapse mean(x) as m, sum(y) as n by g`
  expect header_of("{collapsed}; table t list g, m") == "h x"
  expect header_of("{collapsed}; append \"b\"; table t list g, m") == "g h m x"
  expect header_of("{collapsed}; save s; load \"b\"; derive z = 1; append s; table t list z") == "h"
  block = each("if $c", "while $c")
  expect header_of("{collapsed}; save s; {block}; load s; append s; end; table t list g") == "h"
  expect header_of("{collapsed}; {block}; load \"b\"; end; table t list g") == "g h"
}

test "a name that wasn't saved supplies no columns" {
  expect header_of(`load "a"; derive x = y; if $c; save s; end; load s; table t list x`) == "y"
}

test "a column that one branch sets and the other saves still comes from the earlier save" {
  expect header_of(
    `load "a"; save s; collapse by g; if $c; derive x = 1; else; save s; end; load s; table t list x`
  ) == "g x"
}
