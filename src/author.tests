// Writes random scripts in the whole language, for the files of random_data.tests. There are few
// names, so that statements often depend on each other, or overwrite each other.
import random
import ./expression { Summary, Window }

type Author { rng: random.Rng, lines: List<Text> = [] }

// What a line may write for each kind of thing. Inside a loop or a procedure, it's a placeholder.
data Words {
  column: Str = "firm",
  columns: Str = "age, wage",
  count: Str = "2",  // A whole number, from 1 to 3.
  region: Str = "north",
  file: Str = "later",
  procedures: Size = 0,  // How many of p, q and r can be called.
}

fn Author.pick(edit self, choices: [Str]) -> Text { choices[@rng.below(choices.size)] }

fn Author.column(edit self, words: Words) -> Text {
  @pick(["id", "age", "wage", words.column, words.column])
}

fn Author.scalar(edit self) -> Text { @pick(["$j", "$k"]) }

// An expression of at most this depth. Unless it's for each row, its columns are in summaries.
fn Author.value(edit self, words: Words, is_per_row: Bool, depth: Int = 2) -> Text {
  if depth == 0 or @rng.chance(0.25) { return @operand(words, is_per_row) }
  choice = @rng.below(if is_per_row { 10 } else { 8 })
  x = @value(words, is_per_row or choice >= 5, depth - 1)
  y = @value(words, is_per_row and choice < 5, depth - 1)
  match choice {
    0 | 1 => "({x} {@pick(["+", "-", "*", "/", "%", "and", "or"])} {y})"
    2 => "({side(x)} {@pick(["==", "!=", "<", "<=", ">", ">="])} {side(y)})"
    3 => {
      name = @pick(["log", "exp", "sqrt", "abs", "floor", "round", "is_missing", "-", "not "])
      "({name}({x}))"
    }
    4 => {
      start = @pick(["pow(", "least(", "greatest(", "choose({@operand(words, is_per_row)}, "])
      "{start}{x}, {y})"
    }
    5 | 6 => "{Summary.all[@rng.below(Summary.all.size)].name}({x})"
    7 => @pick([
      "median({x})",
      "quantile({x}, 0.9)",
      "quantile({x}, choose({side(y)} > 9, 1, 0.25))",
    ])
    else => "{Window.all[@rng.below(Window.all.size)].name}({x})"
  }
}

// A missing value can be one side of a comparison, but the bare word can't.
fn side(value: Str) -> Text {
  if value == "missing" { "(missing + 0)" } else { value }
}

fn Author.operand(edit self, words: Words, is_per_row: Bool) -> Text {
  if @rng.chance(0.02) { return "missing" }
  x = @column(words)
  if is_per_row and @rng.chance(0.7) {
    return @pick([x, x, x, x, x, "row()", "(region == \"{words.region}\")"])
  }

  @pick([@scalar(), @scalar(), words.count, "0.1", "count()", "sum({x})"])
}

fn Author.grouping(edit self, words: Words) -> Text {
  @pick(["", "", "", " by region", " by {@column(words)}", " by firm, region"])
}

// Every script begins by saving each of these.
fn Author.saved_name(edit self, words: Words) -> Text { @pick(["s1", "s2", "s{words.count}"]) }

fn Author.data_step(edit self, words: Words) -> Text {
  x = @column(words)
  y = @column(words)
  value = @value(words, true)
  group = @grouping(words)
  other = @pick([`"firms.csv" on firm`, `"regions.csv" on region`, `"plants.csv" on firm, region`])
  @pick([
    "derive {x} = {value}{group}",
    "derive {x} = {y} / 3 + {value}",
    "derive unread = {value}",
    "derive region = choose({x} > 20, \"{words.region}\", lag(region))",
    "replace {x} = {value} if {y} > 20{group}",
    "drop if {x} == max({x}){group}",
    "drop if {side(value)} > 40{group}",
    "keep if {@pick(["row() < 5", "is_missing({value}) or {x} != 30"])}{group}",
    "sort by {x}",
    "sort by {@pick([x, "region"])} desc, {y}",
    "load \"{@pick(["workers", words.file])}.csv\"",
    "merge {other}: {@pick(["age", "wage, age", "age, wage", words.columns])}",
    "merge \"{words.file}.csv\" on id: age, wage",
  ])
}

fn Author.write_step(edit self, words: Words) {
  x = @column(words)
  value = @value(words, false)
  output =
    @pick(["t", "u", "of_{x}", "t{words.count}"]) + @pick(["", "", "", " \"Panel #{words.count}\""])
  match @rng.below(26) {
    0..=2 => @lines.push("let {@scalar()} = {@pick([value, value, "$j + 1", "3"])}")
    3 | 4 => @lines.push(
      "table {output} summarize {value}, {@value(words, false, 1)} as y{@grouping(words)}"
    )
    5 => @lines.push("table {output} summarize {@scalar()}")
    6 => @lines.push("table {output} list {@pick([x, x, "region, {x}", words.columns])}")
    7 => {
      // The condition keeps most regressions from failing, which would end the run.
      (regressors, sum) = if @rng.chance(0.3) { ("id, age", "id + age") } else { ("id", "id") }
      @lines.push("if count({x} + {sum}) > 4 and sd(id) > 0")
      @lines.append(["table {output} regress {x} on {regressors}", "end"])
    }
    8..=10 => @write_stage(words)
    11 => @lines.push("seed {@pick([words.count, "count()", "choose({side(value)} > 9, 7, 0)"])}")
    12 | 13 => @lines.push("draw {@pick([x, "wage", "spare"])}")
    else => @lines.push(@data_step(words))
  }
}

// Each column that a later line may use is either a key or a measure.
fn Author.collapse(edit self, words: Words) -> Text {
  keys = @pick(["firm, region", "id", "region, age", "wage, firm"])
  var measures: List<Text> = ["{@value(words, false)} as unread"]
  for name in ["id", "firm", "age", "wage"] {
    measure = @pick(["mean({name})", "max({name})", "sum({@column(words)})", @value(words, false)])
    if not keys.contains(name) { measures.push("{measure} as {name}") }
  }

  if not keys.contains("region") { measures.push("first(region) as region") }
  @rng.shuffle(edit measures)
  "collapse {measures.join(", ")} by {keys}"
}

fn Author.write_stage(edit self, words: Words) {
  name = @saved_name(words)
  match @rng.below(14) {
    0 | 1 => @lines.push("save {@pick([name, name, "unread"])}")
    2..=4 => @lines.push("load {name}")
    5 | 6 => @lines.push("append \"{@pick(["firms", words.file, words.file])}.csv\"")

    // Otherwise the rows could double in each pass of a loop.
    7 | 8 => @lines.append(["append {name}", "drop if count() > 60"])
    9..=11 => @lines.push(@collapse(words))
    else => {
      // The keys have to be unique.
      unique = if @rng.chance(0.5) {
        "keep if row() == 1 by firm"
      } else {
        "collapse {@value(words, false)} as age, mean({@column(words)}) as wage by firm"
      }

      @lines.append(["preserve", "load {name}", unique, "save firms", "end"])
      @lines.push("merge firms on firm: {@pick(["age", "wage, age", words.columns])}")
    }
  }
}

fn Author.write_block(edit self, depth: Int, words: Words) {
  for _ in 0..@rng.below(if depth == 0 { 25 } else { 5 }) {
    match if depth == 3 { 99 } else { @rng.below(22) } {
      0 | 1 => {
        value = @value(words, false)
        @lines.push("if {@pick(["count() > 5", "choose($j > 3, 1, 0)", "choose({value}, 1, 0)"])}")
        if @rng.chance(0.7) {
          @write_block(depth + 1, words)
          @lines.push("else")
        }

        @finish_block(depth, words)
      }
      2 => {
        // Nothing else changes this counter, even from a procedure, so the loop ends.
        counter = "$pass{@lines.size}"
        @lines.append(["let {counter} = 0", "while {counter} < count() - 2 and {counter} < 3"])
        @lines.push("let {counter} = {counter} + 1")
        @finish_block(depth, words)
      }
      3 => {
        @lines.push("preserve")
        @finish_block(depth, words)
      }
      4 | 5 => @write_for(depth, words)
      6 | 7 if words.procedures > 0 => @write_call(words)
      8 => @lines.push(@pick(["", "# A \"comment"]))
      else => @write_step(words)
    }
  }
}

fn Author.write_for(edit self, depth: Int, words: Words) {
  x = @column(words)
  (list, inner) = match @rng.below(8) {
    0 | 1 => ("c in {x}, {@column(words)},{@column(words)}", Words { ..words, column: `{c}` })
    2 => ("c in {words.columns}, {x}", Words { ..words, column: `{c}` })
    3 | 4 => (
      "n in {@pick(["1..3", "3, 1..2", "1..{words.count}", "1..{words.count}, 3"])}",
      Words { ..words, count: `{n}` },
    )
    5 => (`r in "north", "east, #2", south`, Words { ..words, region: `{r}` })
    6 => ("f in workers, {words.file}", Words { ..words, file: `{f}` })
    else => ("l in \"{words.columns}\", age", Words { ..words, columns: `{l}` })
  }

  @lines.push("for {list}")
  @finish_block(depth, inner)
}

fn Author.write_call(edit self, words: Words) {
  x = @column(words)
  match @rng.below(words.procedures + 1) {
    0 => @lines.push("call p({x})")
    1 if words.procedures > 1 => @lines.append(["for w in p, q", "call \{w}({x})", "end"])
    1 | 2 => @lines.push("call {if words.procedures > 1 { "q" } else { "p" }}({x})")
    else => @lines.push("call r(\"{@pick([words.columns, "wage, age"])}\", {words.count})")
  }
}

fn Author.finish_block(edit self, depth: Int, words: Words) {
  @write_block(depth + 1, words)
  @lines.push("end")
}

// Returns the script's lines, which aren't indented and have no comments after their code.
pub fn random_script(seed: u64) -> List<Text> {
  var author = Author { rng: random.new(seed) }
  for (heading, words) in [
    ("p(v)", Words { column: `{v}` }),
    ("q(v)", Words { column: `{v}`, procedures: 1 }),
    ("r(list, times)", Words { columns: `{list}`, count: `{times}`, procedures: 2 }),
  ] {
    author.lines.push("proc {heading}")
    if author.rng.chance(0.5) { author.write_for(1, words) }
    author.finish_block(1, words)
  }

  author.lines.append([`load "workers.csv"`, "let $j = 1", "let $k = 2", "seed 2027"])
  author.lines.append(["for n in 1..3", "save s\{n}", "end"])
  author.write_block(0, Words { procedures: 3 })
  author.lines
}
