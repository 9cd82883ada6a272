# The script language

A script has one statement on each line, and `#` starts a comment. At any time there's one current
dataset, along with scalars such as `$cutoff` and the tables made so far. Names have ASCII letters,
digits and underscores. [example/paper.script](example/paper.script) uses most of the language.

## Data

| Statement | What it does |
|-|-|
| `load "workers.csv"` | Replaces the dataset with a file from the data folder. Scalars and tables stay. |
| `merge "firms.csv" on firm, year: size, sector` | Brings in columns from the row that has the same keys, which have to be unique in that file. A row with no match, or with a missing key, gets missing values. |
| `derive x = EXPRESSION` | Makes a column, or overwrites one. |
| `replace x = EXPRESSION if CONDITION` | Changes a column where the condition is true. |
| `keep if CONDITION` | Keeps only the rows where the condition is true. |
| `drop if CONDITION` | Drops the rows where the condition is true. |
| `sort by year, wage desc` | Sorts the rows. Ties keep their order, missing values go last, and text is compared byte by byte. |
| `let $k = EXPRESSION` | Sets a scalar. It can use a column only inside a summary. |

`derive`, `replace`, `keep` and `drop` can end with `by region, year`. Their summaries and order
functions then work within each group. So `keep if row() == 1 by id` keeps each id's first row.

A data file is CSV in UTF-8, with a header, and its blank lines are skipped. A column holds numbers
if each cell is a number, or is blank, `.`, `NA`, `NaN`, `nan`, `Inf`, `inf`, `-Inf` or `-inf`, which
mean missing. Otherwise it holds text, and only an empty cell is missing. So that long ids aren't
rounded, a run of more than 15 digits counts as text, whether or not it has a sign before it, or a point
and only zeros after it. Any other spelling is a number.

## Stages

| Statement | What it does |
|-|-|
| `save adults` | Keeps the dataset, with its columns, remaining rows and order, for the rest of the run. It writes no file. Saving a name again replaces it. |
| `append "b.csv"` | Puts that data's rows after the current ones, each part in its own order. Columns match by name, and one that a side lacks is missing there. |
| `collapse mean(wage) as pay, count() as n by state, year` | Replaces the dataset with the rows that `summarize` would give, in the same order and at full precision. Only the keys and the named columns remain. |

Each of these is an error if no data has been loaded.

A saved name, without quotes, can stand for the file in `load`, `merge` and `append`, as in
`load wave{y}` or `merge states on state: pay`. Using one that this run hasn't saved is an error. These
names are separate from those of columns, tables and files.

In an `append`, a missing value fits with numbers or text. If a column would hold both numbers and
text, the append succeeds, but reading that column afterward is an error.

A `collapse` needs `by`, and each measure needs `as`. No name can be repeated among the keys and
measures. Every measure is worked out from the data before the collapse, so `mean(wage) as wage` is
fine. With no measures, `collapse by state` leaves just the keys.

## Random numbers

| Statement | What it does |
|-|-|
| `seed EXPRESSION` | Starts the run's one sequence of random numbers, or starts it afresh. Like `let`, it takes a single value, and needs no data. Anything but a whole number from 0 to 2147483647 is an error. |
| `draw u` | Makes a column, or overwrites one. Each remaining row, in the current order, gets the sequence's next number, which is at least 0 and below 1. |

So `draw u` and then `keep if u < 0.1` keeps about a tenth of the rows. A `draw` is an error if no data
has been loaded, or if this run hasn't yet reached a `seed`. The sequence is no part of a dataset, so
`load`, `save` and the end of a `preserve` leave it alone.

The numbers come from SplitMix64. The state starts as the seed. For each number, modulo 2^64:

    state = state + 0x9E3779B97F4A7C15
    z = (state xor (state >> 30)) * 0xBF58476D1CE4E5B9
    z = (z xor (z >> 27)) * 0x94D049BB133111EB
    z = z xor (z >> 31)

The number is (z >> 11) / 2^53. From seed 1234567, the first z is 6457827717110365317, and its number is
printed as 0.350080.

## Tables

Each `table` statement adds a panel to the table that it names. A caption in quotes may follow the
name, as in `table pay "Women" list id, wage`.

| Statement | The panel |
|-|-|
| `table t summarize mean(wage) as pay, count() by region` | One row for each group, sorted by its keys. `as` and `by` are optional. |
| `table t list id, wage` | Those columns of every row, in the current order. |
| `table t regress wage on educ, age` | Least squares with a constant and classical standard errors, on the rows where none of these is missing. Collinear columns are an error. |

A fraction is printed to six significant digits, but is compared in full.

## Blocks

Each block is closed by `end`, on a line of its own.

| Block | What it does |
|-|-|
| `if CONDITION`, with an optional `else` | The condition is a single value, such as `count() > 30`. A missing one is an error. |
| `while CONDITION` | Repeats for as long as such a condition is true. |
| `preserve` | Puts the dataset back as it was when the block ends. Scalars, tables, saved data and the random sequence aren't put back. |
| `for v in wage, hours, 1990..1995` | Runs once for each value. A range includes both ends, and its numbers have no leading zeros. |
| `proc name(a, b)` | Defines a procedure, outside any block. `call name(wage, 0.05)` runs it. It has to end above the line that calls it, so there's no recursion. |

Before a line is read, each `{v}` in it is replaced by the text of that loop variable or parameter,
as in `derive log_{v} = log({v})` or `keep if region == "{r}"`. Quotes around a value let it hold
commas, and aren't part of it. A procedure sees only its own placeholders, but shares the dataset and
the scalars. Its statements are only read, and so only checked, when something calls it.

## Expressions

A value is a number, `"text"`, `missing`, a column or a `$scalar`. From loosest to tightest, the
operators are `or`, `and`, `not`, `== != < <= > >=`, `+ -`, `* / %` and a leading `-`. Zero is false,
and any other number is true. `%` takes the sign of its divisor.

An operation on a missing number gives a missing number, and so does one with no finite answer, such
as `log(0)`. The exceptions are `0 and missing`, which is false, and `1 or missing`, which is true.
Missing text compares as `""`. A comparison that has the word `missing` as one side, even in brackets or
through a placeholder, is a mistake in the script: write `is_missing(x)`.

A script can't derive, draw, merge or collapse into a column called `missing` or `not`. If a loaded or
appended file has one, it can be listed, sorted by and grouped by, but that word is an error wherever it
could mean the column.

| Kind | Functions |
|-|-|
| Row by row | `log`, `exp`, `sqrt`, `abs`, `floor`, `round` (halves go away from zero), `pow(x, y)`, `least(x, y)`, `greatest(x, y)`, `is_missing(x)`, and `choose(condition, x, y)`, which is y unless the condition is true |
| Summaries, which skip missing values | `count()`, `count(x)`, `sum`, `mean`, `sd`, `min`, `max`, `median`, and `quantile(x, 0.9)`, which interpolates as R does by default |
| Summaries that depend on the order | `first(x)`, `last(x)` |
| Other order functions | `row()`, which counts from 1, `lag(x)`, `lead(x)`, and `running_sum(x)`, which skips missing values |

Sums and regressions add their rows in the loaded file's order, however they've been sorted, and
take appended data in the order that it was appended. So a sort can affect a table only through `list`,
`draw` or a function that depends on the order.
