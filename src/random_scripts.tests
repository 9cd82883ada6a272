// Slices random scripts, and checks each slice against the rules.
import random
import ./computation { Files }
import ./expansion
import ./machine
import ./program { Program }
import ./random_data
import ./slicer

// There are few names, so that statements often depend on each other, or overwrite each other.
type Author { rng: random.Rng, lines: List<Text> = [], procedures: List<Text> = [] }

fn Author.pick(edit self, choices: [Str]) -> Text { choices[@rng.below(choices.size)] }

// `v` is the placeholder of the enclosing loop or procedure, if there is one.
fn Author.column(edit self, v: Str) -> Text { @pick(["id", "age", "wage", v, v]) }

fn Author.value(edit self, v: Str) -> Text {
  x = @column(v)
  y = @column(v)
  @pick([
    "{x} / 3 + {y}",
    "7",
    "{x} - mean({y})",
    "lag({x})",
    "row()",
    "{x} * $j",
    "$k",
    "last({x})",
  ])
}

fn Author.write_step(edit self, v: Str) {
  x = @column(v)
  y = @column(v)
  value = @value(v)
  group = @pick(["", "", " by region", " by {y}"])
  scalar = @pick(["$j", "$k"])
  other = @pick([`"firms.csv" on firm`, `"regions.csv" on region`, `"plants.csv" on firm, region`])
  output = @pick(["t", "u", "of_{x}"])
  @lines.push(@pick([
    "derive {x} = {value}{group}",
    "derive {x} = {value}",
    "derive unread = {value}",
    "replace {x} = {value} if {y} > 20",
    "drop if {x} == max({x}){group}",
    "keep if row() < 5",
    "sort by {x}",
    "sort by {x} desc, {y}",
    "let {scalar} = sum({x}) / 7",
    "let {scalar} = $j + 1",
    "let {scalar} = 3",
    `load "workers.csv"`,
    `load "later.csv"`,
    `merge "workers.csv" on id: age, wage`,
    "merge {other}: {@pick(["age", "wage, age"])}",
    "table {output} summarize mean({x}), {scalar}{group}",
    "table {output} summarize {scalar}",
    "table {output} list {x}",
  ]))
}

fn Author.write_block(edit self, depth: Int, v: Str) {
  for _ in 0..@rng.below(if depth == 0 { 25 } else { 5 }) {
    match if depth == 3 { 99 } else { @rng.below(18) } {
      0 | 1 => {
        @lines.push("if {@pick(["$j > 3", "count() > 3", "sum({v}) > 50"])}")
        @write_block(depth + 1, v)
        @lines.push("else")
        @finish_block(depth, v)
      }
      2 => {
        // Nothing else changes this counter, even from a procedure, so the loop ends.
        counter = "$pass{@lines.size}"
        @lines.append(["let {counter} = 0", "while {counter} < count() - 2 and {counter} < 3"])
        @lines.push("let {counter} = {counter} + 1")
        @finish_block(depth, v)
      }
      3 => {
        @lines.push("preserve")
        @finish_block(depth, v)
      }
      4 => {
        @lines.push("for c in {@column(v)}, {@column(v)}, {@column(v)}")
        @finish_block(depth, `{c}`)
      }
      5 | 6 if not @procedures.is_empty() => {
        name = copy @procedures[@rng.below(@procedures.size)]
        @lines.push("call {name}({@column(v)})")
      }
      else => @write_step(v)
    }
  }
}

fn Author.finish_block(edit self, depth: Int, v: Str) {
  @write_block(depth + 1, v)
  @lines.push("end")
}

fn random_script(seed: u64) -> List<Text> {
  var author = Author { rng: random.new(seed) }
  for name in ["p", "q"] {
    author.lines.push("proc {name}(v)")
    author.finish_block(1, `{v}`)
    author.procedures.push(name)
  }

  author.lines.append([`load "workers.csv"`, "let $j = 1", "let $k = 2"])
  author.write_block(0, "firm")
  author.lines
}

// Returns each line's origin and its code.
fn marked_lines(slice: Str) -> List<(Int, Text)> {
  slice.lines().filter(line => not line.starts_with("#")).map(line => {
    (code, some(mark)) = line.cut_text("# line ") else panic("every line is marked")
    (mark.cut(',').0.to_int() else panic("a mark has a number"), copy code.trim())
  })
}

// Whether `code` is `original`, apart from words that were cut from its list.
fn comes_from(code: Str, original: Str) -> Bool {
  if not code.starts_with("for ") and not code.starts_with("merge ") { return code == original }
  var left = original.words().map(word => word.trim_suffix(","))
  for word in code.words() {
    at = left.find(word.trim_suffix(",")) else return false
    left.remove_range(0, at + 1)
  }

  true
}

// Runs a script as the command does, with only the files that it says it names.
fn run_on(script: Program, files: Files) -> machine.State {
  machine.run(script, Map.of(script.file_names.keys(), name => (name, copy files[name])))
}

// Returns how many times a table was made by both versions and compared.
fn check_slices(seed: u64) -> Int {
  lines = random_script(seed)
  script = lines.join("\n")
  full = expansion.parse(script)
  var rng = random.new(seed)
  runs = List.filled_by(3, _ => random_data.files(edit rng)).filter_map(files => {
    (copy files, run_on(full, files) catch _ { return none })
  })

  var compared = 0
  for output in full.table_names {
    slice = slicer.cut(script, "random", output).text
    marked = marked_lines(slice)
    for at, (origin, code) in marked {
      expect at == 0 or marked[at - 1].0 < origin
      expect comes_from(code, lines[origin - 1])
    }

    // Nothing is left that no table reads, or that slicing again would remove.
    expect not slice.contains("unread")
    again = marked_lines(slicer.cut(slice, "slice", output).text)
    expect again.map(line => copy line.1) == marked.map(line => copy line.1)

    short = expansion.parse(slice)
    for (files, state) in runs {
      expect run_on(short, files).output(output) == state.output(output)
      if state.output(output) is not none { compared += 1 }
    }
  }

  compared
}

test "every slice of a random script follows the rules" (seed: u64) { _ = check_slices(seed) }

test "most random scripts run and make tables, so the comparison isn't empty" {
  var compared = 0
  for seed in 0..200 { compared += check_slices(u64(seed)) }
  expect compared > 900
}

test "a damaged script is refused or sliced, but never crashes" (
  seed: u64,
  position: u16,
  byte: u8,
) {
  var bytes = random_script(seed).join("\n").into_bytes()
  bytes[Int(position) % bytes.size] = byte % 128
  script = bytes.utf8() else panic("it's ASCII")
  full = expansion.parse(script) catch _ { return }
  for output in full.table_names { _ = slicer.cut(script, "damaged", output) }
}
