import ./expansion

// Checks the slice that leaves out the lines that begin with a minus sign.
fn accepts(lines: [Str]) -> Bool {
  full = expansion.parse(lines.map(line => line.trim_prefix("-")).join("\n"))
  short = expansion.parse(lines.filter(line => not line.starts_with("-")).join("\n"))
  var kept = Set<Size>()
  for at, site in full.sites {
    if not lines[site.line - 1].starts_with("-") { kept.add(at) }
  }

  is_faithful(full.body, short.body, kept, "t")
}

test "a slice may leave out what can't reach the table" {
  expect accepts([
    `-load "a"`,
    "-derive x = 1",
    `load "b"`,
    "-sort by x",
    "table t summarize sum(x)",
    "-keep if 0",
  ])
  expect accepts(["-preserve", "-keep if y", `-load "b"`, "-end", "table t list x"])
  expect accepts(["while $n", "-let $a = 1", "let $a = 2", "table t summarize $a", "end"])
}

test "a slice may not leave out a drop, a sort, a load or a panel" {
  needed = each("-drop if y", "-sort by y", `-load "b"`, "-derive x = 1", "-table t summarize 1")
  expect not accepts([`load "a"`, needed, "table t list x"])
  block = each("-if 1", "-while 1")
  expect not accepts([`load "a"`, block, needed, "-end", "table t list x"])
}

test "a slice may not leave out a save that's loaded, or what it needs from before that save" {
  needed = each("-drop if y", "-sort by y", `-load "b"`, "-derive x = 1")
  expect not accepts([`load "a"`, needed, "save s", `load "c"`, "load s", "table t list x"])
  expect accepts([`load "a"`, "save s", needed, "-save other", "load s", "table t list x"])
  expect not accepts(["save s", "-preserve", "-save s", "-end", "load s", "table t list x"])
  expect not accepts(["save s", "-load s", "table t list x"])
  expect not accepts([`-load "a"`, "save s", "table t summarize 1"])
}

test "a slice may not leave out an append, or what it needs from either side" {
  needed = each("-drop if y", "-sort by y", `-load "b"`, "-derive x = 1", `-append "c"`)
  expect not accepts([`load "a"`, needed, "save s", `load "c"`, "append s", "table t list x"])
  expect not accepts([`load "a"`, "save s", needed, "append s", "table t list x"])
  expect accepts(["-derive y = 1", "-sort by x", "save s", "append s", "table t summarize sum(x)"])
}

test "a slice may not leave out a seed or a draw that a later draw goes on from" {
  needed = each("-seed 2", "-draw y", "-preserve\n-draw y\n-end", "-drop if y", "-sort by y")
  expect not accepts(["seed 1"] + needed.lines() + ["draw x", "table t summarize sum(x)"])
  expect not accepts(["seed 1", "-drop if y", "draw y", `load "a"`, "draw x", "table t list x"])
  expect accepts(["-seed 1", "-draw y", "seed 2", "draw x", "-draw y", "table t list x"])
}

test "a slice may leave out a sort before a draw only if that draw's column isn't read" {
  before: List<Str> = ["seed 1", "-sort by y", "draw u"]
  after: List<Str> = [`load "a"`, "draw x", "table t summarize sum(x), $k"]
  expect accepts(before + ["let $k = count()"] + after)
  expect not accepts(before + ["let $k = sum(u)"] + after)
  expect not accepts(["-seed 1", "draw u", "table t summarize 1"])
}

test "a slice may not leave out what a condition, a later pass or a restore depends on" {
  expect not accepts(["-let $a = 1", "if $a", "table t summarize 1", "end"])
  expect not accepts(["-let $a = 1", "if 1", "let $a = 2", "end", "table t summarize $a"])
  expect not accepts(["while 1", "table t summarize $a", "let $a = $b", "-let $b = 1", "end"])
  expect not accepts(["-derive x = 1", "preserve", "derive x = 2", "end", "table t list x"])
  expect not accepts(["-preserve", "-let $a = 1", "-end", "table t summarize $a"])
}

test "a slice may not leave out what's needed inside a block that it keeps" {
  opening = each("if 1", "if 1\nelse", "while 1", "preserve")
  expect not accepts(opening.lines() + ["-let $a = 1", "table t summarize $a", "end"])
  expect accepts(opening.lines() + ["-let $b = 1", "table t summarize $a", "end"])
}

test "a slice may not change a condition, or move a statement to another block" {
  scripts = [
    "if 1\nlet $a = 1\nend",
    "if 2\nlet $a = 1\nend",
    "if 1\nelse\nlet $a = 1\nend",
    "if 1\nend\nlet $a = 1",
    "while 1\nlet $a = 1\nend",
    "while 2\nlet $a = 1\nend",
    "preserve\nlet $a = 1\nend",
  ]

  for full in scripts {
    for short in scripts {
      is_accepted =
        is_faithful(expansion.parse(full).body, expansion.parse(short).body, Set.of([0, 1]), "t")
      expect is_accepted == (short == full)
    }
  }
}

test "a slice may not change, add or reorder statements" {
  full = expansion.parse("let $a = 1\nlet $b = 2")
  short = expansion.parse(
    each(
      "let $a = 1\nlet $b = 3",
      "let $b = 2\nlet $a = 1",
      "let $b = 2",
      "let $c = 0\nlet $a = 1\nlet $b = 2",
    )
  )
  expect not is_faithful(full.body, short.body, Set.of([0, 1]), "t")
}
