import ./expansion

table Line | text: Str {
  load     | `load "g.csv"`
  reload   | `load r{r}`
  save     | `save r{r}`
  gather   | "append all\nsave all"
  append   | `append "{r}.csv"`
  collapse | `collapse mean(x) as m{r} by g`
  derive   | `derive x{r} = x`
  merge    | `merge r{r} on g: y{r}`
  scalar   | `let $k{r} = mean(x)`
  draw     | "draw u"
  sort     | "sort by u"
  drop     | "drop if u < 0.5"
}

type Pass = List<Line> where it.size <= 6

fn size_of(script: Str) -> Int {
  walk = Walk.through(expansion.parse(script))
  stages = walk.datasets.values() + walk.graph.bases.flat_map(base => copy base)
  walk.graph.needs.sum(needed => 1 + needed.size) + stages.sum(stage => 1 + stage.parts.size)
}

test "a block around a loop makes its graph only a few times larger, whatever the passes do" (
  pass: Pass,
) {
  passes = "for r in 1..100\n{pass.map(line => line.text).join("\n")}\nend"
  outside = size_of(passes)
  for opening in ["if $c", "if $c\nelse", "while $c", "preserve"] {
    expect size_of("{opening}\n{passes}\nend") <= 8 * outside
  }
}
