// A column may have the same name as a word of the language. That mustn't change what a script
// does.
import ./panel { Cell }
import ./samples { cells_of, files_of }

const language_words = `
  load merge on derive replace if keep drop sort by desc let table summarize as list regress else
  while preserve for in proc call end missing or and not log exp sqrt abs floor round pow least
  greatest is_missing choose count sum mean sd min max median quantile first last row lag lead
  running_sum save append collapse seed draw
  `

// Returns the cells of table t when NAME is replaced by this name, or none if the script is
// refused.
fn cells_with(name: Str, lines: [Str]) -> List<List<Cell>>? {
  files = files_of([("plain", "id\n1\n2\n3"), ("named", "id,{name}\n1,0\n2,1\n3,5")])
  cells_of(lines.join("\n").replace("NAME", name), files) catch _ { return none }
}

test "renaming a column leaves the table as it was, or else is refused" {
  source = each(
    `load "named"`,
    "load \"plain\"\nderive NAME = id - 1",
    "load \"plain\"\nmerge \"named\" on id: NAME",
    "load \"named\"\ncollapse max(NAME) as NAME by id",
    "load \"plain\"\nappend \"named\"",
    "load \"plain\"\nseed 1\ndraw NAME",
  )

  use = each(
    "drop if NAME\ntable t list id",
    "keep if NAME - 1 by id\ntable t list id",
    "replace id = NAME if NAME == 5\ntable t list id",
    "table t summarize sum(NAME - 1), max(2 * NAME)",
    "sort by NAME desc\ntable t list NAME",
    "table t summarize count() by NAME",
    "seed floor(max(NAME) * 9)\ndraw u\ntable t list u",
    "collapse by NAME\ntable t list NAME",
    "collapse sum(NAME) as NAME, count() as n by id\ntable t list NAME, n",
  )

  expected = cells_with("x", [source, use])
  expect expected is not none
  for name in language_words.words() {
    actual = cells_with(name, [source, use])
    expect (name, actual) == (name, expected) or (actual is none and name is "missing" | "not")
  }
}
