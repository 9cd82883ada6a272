// Slices random scripts, and checks each slice against the rules.
import random
import ./author { random_script }
import ./computation { Files }
import ./dataset { Dataset }
import ./equivalence { is_faithful }
import ./expansion
import ./machine
import ./outline
import ./panel { Panel }
import ./problem { ScriptError }
import ./program { Kind, Program, Statement }
import ./random_data
import ./selection { Piece }
import ./slicer

data MarkedLine { code: Text, origin: Int, is_narrowed: Bool }

fn marked_lines(slice: Str) -> List<MarkedLine> {
  slice.lines().filter(line => not line.starts_with("#")).map(line => {
    (code, some(mark)) = line.cut_text("# line ") else panic("every line is marked")
    (number, keeping) = mark.cut_text(", keeping ")
    origin = number.to_int() else panic("a mark has a number")
    MarkedLine { code: code.trim(), origin, is_narrowed: keeping is not none }
  })
}

// Splits a `collapse` into its keys and its measures. In a random script, each of those ends with
// `as` and a name.
fn keys_and_measures(rest: Str) -> (Text, List<Text>) {
  (list, some(keys)) = rest.cut_text("by ") else panic("a collapse has keys")
  var measures = List<Text>(), measure = ""
  for part in list.split(',') {
    measure.add(part)
    if part.contains(" as ") { measures.push(replace(edit measure, "").trim()) }
  }

  (keys, measures)
}

// Splits a `for`, a `merge` or a `collapse` into what's outside its list, and the items with ranges
// written out.
fn head_and_items(code: Str) -> (Text, List<Text>) {
  if code.strip_prefix("collapse ") is some(rest) { return keys_and_measures(rest) }
  (head, some(list)) = code.cut_text(if code.starts_with("for ") { " in " } else { ": " })
    else panic("no other line is narrowed")
  var items = List<Text>()
  for item in list.split(',') {
    (low, high) = item.trim().cut_text("..")
    if low.to_int() is some(first) and high?.to_int() is some(last) {
      for number in first..=last { items.push("{number}") }
    } else {
      items.push(item.trim())
    }
  }

  (head, items)
}

// Whether `code` is `original`, apart from items that were cut from its list.
fn is_narrowed_from(code: Str, original: Str) -> Bool {
  (head, items) = head_and_items(code)
  (original_head, all_items) = head_and_items(original)
  var next = 0
  for item in items { next += (all_items[next..].find(item) else return false) + 1 }
  head == original_head and items.size < all_items.size
}

// Runs a script as the command does, with only the files that it says it names.
fn run_on(script: Program, files: Files) -> machine.State {
  machine.run(script, Map.of(script.file_names.keys(), name => (name, copy files[name])))
}

// Returns a slice for each time that a table was made by both versions and compared.
fn check_slices(seed: u64) -> List<Text> {
  lines = random_script(seed)
  script = lines.join("\n")
  full = expansion.parse(script)
  var rng = random.new(seed)
  runs = List.filled_by(3, _ => random_data.files(edit rng)).filter_map(files => {
    (copy files, run_on(full, files) catch _ { return none })
  })

  var compared = List<Text>()
  for output in full.table_names {
    slice = slicer.cut(script, "random", output).text
    marked = marked_lines(slice)
    for at, line in marked {
      original = lines[line.origin - 1]
      expect at == 0 or marked[at - 1].origin < line.origin
      expect if line.is_narrowed {
        is_narrowed_from(line.code, original)
      } else {
        line.code == original
      }
    }

    // Nothing is left that no table reads, or that slicing again would remove.
    expect not slice.contains("unread")
    again = marked_lines(slicer.cut(slice, "slice", output).text)
    expect again.map(line => copy line.code) == marked.map(line => copy line.code)

    short = expansion.parse(slice)
    for (files, state) in runs {
      expect run_on(short, files).output(output) == state.output(output)
      if state.output(output) is not none { compared.push(slice) }
    }
  }

  compared
}

test "every slice of a random script follows the rules" (seed: u64) { _ = check_slices(seed) }

// Each of these has to turn up in a slice that was run and compared.
const language = `
  later.csv|firms.csv|regions.csv|plants.csv|{f}.csv|derive |replace |keep |drop |sort | desc
  by firm, region|let |summarize | list |regress |Panel #|if |else|while |preserve|keeping
  in 1..2 |in 1..3 |1..{times}|"east, #2"|"{r}"|{l}|{list}|call r("|call {w}| missing|not | and | or
  % |log(|exp(|sqrt(|abs(|floor(|round(|pow(|least(|greatest(|is_missing(|choose(|count(|sum(
  mean(|sd(|min(|max(|median(|quantile(|first(|last(|row(|lag(|lead(|running_sum(
  save s1|save s{n}|load s2|load s{n}|merge firms|append s1|append s{n}|append "{f}
  collapse by| as age by|keeping 0 of|seed 2027|seed count|seed {n}|draw wage|draw {c}|draw spare
  `

test "most random scripts run and make tables, and their slices use the whole language" {
  set_time_limit(120s)
  compared = List.filled_by(700, seed => u64(seed)).flat_map(seed => check_slices(seed))
  expect compared.size > 4200
  words = language.lines().flat_map(line => line.split('|').list())
  expect words.filter(word => not compared.any(slice => slice.contains(word))) == []
}

type Ending = made(List<Frozen<Panel>>?) | failed(ScriptError)

fn ending_of(run: fn() -> List<Frozen<Panel>>? fails ScriptError) -> Ending {
  :made(run() catch e { return :failed(e) })
}

// Pads a slice with blank lines, so that each of its lines has the number that it's marked with.
fn on_original_lines(slice: Str) -> Text {
  var lines = List<Text>()
  for line in marked_lines(slice) {
    lines.grow_to(line.origin - 1, "")
    lines.push(line.code)
  }

  lines.join("\n")
}

// Takes one file away, and returns how each slice ends alone, if the full script then fails.
fn check_slices_alone(seed: u64) -> List<Ending> {
  script = random_script(seed).join("\n")
  full = expansion.parse(script)
  var rng = random.new(seed), endings = List<Ending>()
  all_files = random_data.files(edit rng)
  for output in full.table_names {
    sliced = slicer.cut(script, "random", output)
    written = expansion.parse(on_original_lines(sliced.text))
    with_all = ending_of(() => run_on(full, all_files).output(output))
    for withheld in full.file_names {
      var files = copy all_files
      files[withheld] = :unreadable("it's restricted")
      if ending_of(() => run_on(full, files).output(output)) is :made(_) { continue }

      ending = ending_of(() => sliced.run_alone(files))
      expect ending == ending_of(() => run_on(written, files).output(output))

      // An editor who lacks a file is shown the author's table, or none at all.
      if ending is :made(_) and with_all is :made(_) { expect ending == with_all }
      endings.push(ending)
    }
  }

  endings
}

test "a slice that's run alone ends as its text would on the author's lines" (seed: u64) {
  set_time_limit(120s)
  _ = check_slices_alone(seed)
}

test "without one of their files, random slices end in each way" {
  set_time_limit(120s)
  endings = List.filled_by(60, seed => u64(seed)).flat_map(seed => check_slices_alone(seed))
  expect endings.count(ending => ending is :made(some(_))) > 20
  expect endings.count(ending => ending is :made(none)) > 0
  expect endings.count(ending => ending is :failed(e) and e.message.contains("from line")) > 20
}

// Returns the sites that are left when a line, or an item of a list, is deleted with all inside it.
fn sites_without(script: Program, deleted: Piece) -> Set<Size> {
  var left = Set<Size>()
  for at, site in script.sites {
    if site.parent is some(parent) and not left.has(parent) { continue }
    if site.line != deleted.line or site.item != deleted.item { left.add(at) }
  }

  left
}

fn only(block: [Statement], sites: Set<Size>) -> List<Statement> {
  block.filter(statement => sites.has(statement.site)).map(statement => {
    kind: Kind = match statement.kind {
      :step(step) => :step(step)
      :branch(test, yes, no) => :branch(test, only(yes, sites), only(no, sites))
      :repeat(test, body) => :repeat(test, only(body, sites))
      :preserve(body) => :preserve(only(body, sites))
    }

    Statement { site: statement.site, kind }
  })
}

// The check works out what's needed in its own way, without the graph that chose the slice.
test "no line or item of a slice can be deleted and still pass the check" (seed: u64) {
  script = random_script(seed).join("\n")
  for output in expansion.parse(script).table_names {
    short = expansion.parse(slicer.cut(script, "random", output).text)
    for piece in Set.of(short.sites.map(site => Piece { line: site.line, item: site.item })) {
      left = sites_without(short, piece)
      expect not is_faithful(short.body, only(short.body, left), left, output)
    }
  }
}

test "a slice makes its table from just the loaded columns that its header lists" (seed: u64) {
  script = random_script(seed).join("\n")
  full = expansion.parse(script)
  var rng = random.new(seed)
  files = random_data.files(edit rng)
  state = run_on(full, files) catch _ { return }
  for output in full.table_names {
    slice = slicer.cut(script, "random", output).text
    header = slice.lines()[1].strip_prefix("# Columns taken from loaded data: ") else ""
    listed = header.split(',').map(name => name.trim())

    // A merge still gets whole files, since the header doesn't cover those.
    var with_narrow = copy files
    for name, file in files {
      :readable(whole) = file else continue
      var columns = copy whole.columns
      columns.retain((column, _) => listed.has(column))
      with_narrow["narrow {name}"] =
        :readable(Frozen.of(Dataset { row_count: whole.row_count, columns }))
    }

    narrow = slice.replace(`load "`, `load "narrow `).replace(`append "`, `append "narrow `)
    short = expansion.parse(narrow)
    expect run_on(short, with_narrow).output(output) == state.output(output)
  }
}

test "comments, indentation and line endings make no difference to a slice" (seed: u64) {
  lines = random_script(seed)
  plain = lines.join("\n")
  decorated = "\u{feff}" + lines.map(line => " \t{line} # line 1, \"end\r\n").join("")
  for output in expansion.parse(plain).table_names {
    expect slicer.cut(decorated, "random", output).text == slicer.cut(plain, "random", output).text
  }
}

test "whatever ends its lines, a script is refused or has every statement, on the same line" (
  seed: u64,
) {
  lines = random_script(seed)
  var rng = random.new(seed), mixed = "", has_lone_return = false
  for at, line in lines {
    ending = if rng.below(lines.size) == 0 { "\r" } else if rng.chance(0.5) { "\r\n" } else { "\n" }
    mixed.add("{line}{if line.is_empty() or rng.chance(0.8) { " # note" } else { "" }}{ending}")
    if ending == "\r" and at + 1 < lines.size { has_lone_return = true }
  }

  nodes = outline.parse(mixed) catch _ {
    expect has_lone_return
    return
  }

  expect nodes == outline.parse(lines.join("\n"))
}

test "a damaged script is refused or sliced, but never crashes" (
  seed: u64,
  position: u16,
  byte: u8,
) {
  var bytes = random_script(seed).join("\n").into_bytes()
  bytes[Int(position) % bytes.size] = byte % 128
  script = bytes.utf8() else panic("it's ASCII")
  full = expansion.parse(script) catch _ { return }
  for output in full.table_names { _ = slicer.cut(script, "damaged", output) }
}
