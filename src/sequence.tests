import server/scenarios { CommandResult, run_command }
import ./command { agreed, failure, with_script }
import ./samples { table_after }

test "the numbers are SplitMix64's, to the last bit" {
  expect Sequence(:numbers([1234567.0])).draw(1, [0], [0])
    == [F64(6457827717110365317 >> 11) / 9007199254740992.0]
}

test "the least and the greatest bits give numbers from 0 to just below 1" {
  expect fraction(0) == 0.0
  expect fraction(u64.max_value()) == 1.0 - F64.epsilon() / 2.0
}

test "the remaining rows get the next numbers, in the current order" {
  expect table_after([
    "seed 1234567", "sort by wage desc", "drop if id == 3", "draw u", "table t list id, u",
  ]) == "id u / 5 0.350080 / 2 0.173644 / 4 0.532207 / 1 0.249008"
}

test "a draw goes on from the last one, whatever has been done to the data" {
  between = each(
    "",
    `load "workers.csv"`,
    "load all",
    "save two\nload two",
    "preserve\nkeep if 0\ndraw v\nend",
    "append all",
    "collapse by id",
  )
  expect table_after([
    "save all",
    "seed 1234567",
    "keep if id <= 2",
    "draw u",
    between,
    "draw u",
    "table t summarize first(u) as u",
  ]) == "u / 0.532207"
}

test "a seed and a draw work in any block, and outlast it" {
  (opening, closing) = each(
    ("preserve", "end"),
    ("if 1", "end"),
    ("for i in 1", "end"),
    ("let $go = 1\nwhile $go", "let $go = 0\nend"),
    ("proc p()", "end\ncall p()"),
  )
  expect table_after([
    "seed 5",
    opening,
    "seed 1234567",
    "keep if id <= 2",
    "draw u",
    closing,
    "draw u",
    "table t summarize first(u) as u",
  ]) == "u / 0.532207"
}

test "a seed is any single value that's a whole number in range" {
  value = each("0", "-0", "0.0", "count() - 5", "min(wage) - first(wage)")
  expect table_after(["seed 9", "seed {value}", "draw u", "table t summarize first(u) as u"])
    == "u / 0.883311"
  expect table_after(["seed 2147483647", "draw u", "table t summarize first(u) as u"])
    == "u / 0.382724"
}

test "any other seed is an error" {
  value =
    each("-1", "-0.5", "0.5", "2147483646.5", "2147483648", "1e300", "missing", "1 / 0", `"1"`)
  expect table_after(["seed {value}"])
    == "line 2: a seed has to be a whole number from 0 to 2147483647"
  expect table_after(["seed id"])
    == "line 2: `id` has a value for each row, so it needs a summary such as mean()"
}

test "a draw needs a seed that this run has reached, even if no rows are left" {
  before = each("", "keep if 0")
  expect table_after([before, "if 0", "seed 1", "end", "draw u", "seed 1"])
    == "line 6: this run hasn't reached a `seed` yet"
}

test "a draw replaces a column of any kind, and leaves the others alone" {
  before = each("", `derive u = "a"`, "derive u = 1\nsave s\nderive u = \"a\"\nappend s")
  expect table_after([
    before,
    "keep if row() == 1",
    "seed 0",
    "draw u",
    "table t list id, firm, region, age, wage, u",
  ]) == "id firm region age wage u / 1 10 north 17 5 0.883311"
}

const five_workers = "id,age,wage\n1,34,20\n2,17,8\n3,51,31\n4,28,14\n5,45,26\n"

test "a draw picks a random subsample" with scenarios {
  script = """
    seed 1234567
    load "w.csv"
    draw u
    table numbers list id, u
    keep if u < 0.5
    table sample list id, wage
    """
  with_script(script, [("w.csv", five_workers)], () => {
    expect run_command("run paper --data data") == CommandResult {
      stdout: """
        Table numbers: list id, u
        id         u
         1  0.350080
         2  0.173644
         3  0.532207
         4  0.249008
         5  0.889529

        Table sample: list id, wage
        id  wage
         1    20
         2     8
         4    14

        """,
    }
  })
}

test "draws follow the current order, and a seed starts them afresh" with scenarios {
  script = """
    load "w.csv"
    drop if age < 18
    sort by wage desc
    seed 0
    draw u
    draw wage
    seed count() - 4
    draw seed
    seed 2147483647
    draw draw
    table t list id, u, wage, seed, draw
    """
  with_script(script, [("w.csv", five_workers)], () => {
    expect run_command("run paper --data data") == CommandResult {
      stdout: """
        Table t: list id, u, wage, seed, draw
        id          u      wage       seed       draw
         3   0.883311  0.106347   0.883311   0.382724
         5   0.431528  0.327326   0.431528  0.0370249
         1  0.0264338  0.173868  0.0264338   0.395369
         4   0.970882  0.771547   0.970882   0.871871

        """,
    }
  })
}

test "the sequence is no part of a dataset" with scenarios {
  script = """
    seed 42
    load "w.csv"
    save all
    preserve
      keep if age > 40
      draw u
      table older list id, u
    end
    keep if age > 99
    draw u
    load all
    draw u
    table everyone list id, u
    """
  with_script(script, [("w.csv", five_workers)], () => {
    expect run_command("run paper --data data") == CommandResult {
      stdout: """
        Table older: list id, u
        id         u
         3  0.741565
         5  0.159910

        Table everyone: list id, u
        id          u
         1   0.278601
         2   0.344191
         3  0.0380302
         4   0.868228
         5   0.218405

        """,
    }
  })
}

test "a bad seed, or a draw with no seed or no data, is reported with its line" with scenarios {
  (script, message) = each(
    (
      "load \"w.csv\"\nif count() > 100\n  seed 1\nend\ndraw u\ntable t list id, u\n",
      "5: this run hasn't reached a `seed` yet",
    ),
    (
      "load \"w.csv\"\ntable t list id\nseed mean(wage)\ndraw u\ntable t list u\n",
      "3: a seed has to be a whole number from 0 to 2147483647",
    ),
    ("seed 1\ndraw u\n", "2: no data has been loaded"),
  )
  with_script(script, [("w.csv", five_workers)], () => {
    expect run_command("run paper --data data") == failure(1, "paper:{message}")
  })
}

test "a slice has just the seeds and draws that its table needs" with scenarios {
  script = """
    load "w.csv"
    derive log_wage = log(wage)
    seed 2027
    draw u
    derive placebo = u < 0.5
    table placebo summarize mean(wage), count() by placebo
    draw noise
    table noisy summarize mean(log_wage + noise)
    table pay summarize mean(log_wage)
    """
  with_script(script, [("w.csv", five_workers)], () => {
    placebo = run_command("slice paper placebo --data data")
    expect placebo.exit_code == 0 and placebo.stderr.ends_with(agreed(""))
    expect placebo.stdout == """
      # Table placebo, sliced from paper
      # Columns taken from loaded data: wage
      load "w.csv"                                            # line 1
      seed 2027                                               # line 3
      draw u                                                  # line 4
      derive placebo = u < 0.5                                # line 5
      table placebo summarize mean(wage), count() by placebo  # line 6

      """

    pay = run_command("slice paper pay --data data")
    expect pay.exit_code == 0 and pay.stderr.ends_with(agreed(""))
    expect pay.stdout == """
      # Table pay, sliced from paper
      # Columns taken from loaded data: wage
      load "w.csv"                        # line 1
      derive log_wage = log(wage)         # line 2
      table pay summarize mean(log_wage)  # line 9

      """
  })
}

test "a pass that has its own seed is sliced without the others" with scenarios {
  script = `
    load "w.csv"
    let $base = 100
    for r in 1..3
      seed $base + {r}
      draw u
      table trial{r} summarize sum(wage * (u < 0.5)) as treated
    end
    `
  with_script(script, [("w.csv", five_workers)], () => {
    trial2 = run_command("slice paper trial2 --data data")
    expect trial2.exit_code == 0 and trial2.stderr.ends_with(agreed(""))
    expect trial2.stdout == `
      # Table trial2, sliced from paper
      # Columns taken from loaded data: wage
      load "w.csv"                                                 # line 1
      let $base = 100                                              # line 2
      for r in 2                                                   # line 3, keeping 1 of 3
        seed $base + {r}                                           # line 4
        draw u                                                     # line 5
        table trial{r} summarize sum(wage * (u < 0.5)) as treated  # line 6
      end                                                          # line 7

      `
  })
}
