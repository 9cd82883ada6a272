# Reviews

The six bugs below have since been fixed. What's listed for the owner to decide still stands, apart from
`-o`, which now replaces only an empty file or a slice.

## 2027-01-09, at 7d456a3

Three bugs, none of which makes a slice differ from its script.

**Tried.** About 200,000 random scripts with seeds, draws, saves, appends, collapses, merges, sorts,
drops, calls and every kind of block, against a model in Python that was written for this review. Every
table matched to the printed digits, and all 330,000 slices agreed with their scripts. By hand: the
edges of `seed`; CSV that's cut short, empty, or has a byte-order mark, lone CRs or odd numbers; links
that leave the folder; `-o` through links; a slice piped into `slice`; collinear columns; a million
rows; and long placebo loops. A file that's replaced during a run wasn't tried.

### Bugs

**1. Exactly collinear columns can be fitted, with meaningless estimates and no warning.**

    y,start,stop
    2,1700000000,1700000075
    8,1700000600,1700000725
    7,1700001200,1700001263
    8,1700001800,1700001817
    3,1700002400,1700002491

With that as d/c.csv, run `slice s t --data d` on this script, s:

    load "c.csv"
    derive secs = stop - start
    table t regress y on start, stop, secs

It should exit with 1 and say that `secs` is collinear, as LANGUAGE.md and README.md both require: the
earlier columns explain all of it. The order `secs, start, stop` is refused. This order exits with 0,
says that both versions agree, and prints:

    term          estimate  std_error
    start         -2.00255   53149355
    stop           2.00275   53149355
    secs          -2.01373   53149355
    (constant)     -330230    5329293

Calendar years do it too, in a larger file. For i from 0 to 99,999, write `y` as i % 17, `date` as
2020 + (i % 10) / 10 and `hired` as 2019 + (i % 7) / 10, to one decimal place. After
`derive tenure = date - hired`, `regress y on date, hired, tenure` gives `tenure` the estimate 0.0257631.
With 1,000 rows it's refused.

**2. `-o` overwrites a data file that the script names under `--data`.** With d/v.csv and d/w.csv, each
with a column `id`, run `slice s t --data d -o d/v.csv` on:

    load "../d/v.csv"
    load "w.csv"
    table t list id

It should refuse with 2, as it does for `"v.csv"`, since NOTES.md says that `-o` doesn't replace a file
that the script names under `--data`. It replaces the data with the slice, and exits with 5. The same
happens if line 1 has the file's absolute path, as an author's script often does. If line 1 is instead a
procedure that has `load "v.csv"` and is never called, the file is lost too, and the exit code is 0.

**3. A long placebo test on 100 rows takes minutes.** Here g.csv has `g` = 1, and `x` from 1 to 100.

    seed 1
    load "g.csv"
    for r in 1..50000
      preserve
        draw u
        keep if u < 0.5
        collapse mean(x) as m, sd(x) as s, count() as n by g
        save r{r}
      end
    end
    load r1
    for r in 2..50000
      append r{r}
    end
    table t summarize mean(m), mean(s), mean(n)

`slice s t`, with no data, took 158 s. It should take seconds, since 1,000 passes took 0.09 s. But 10,000
took 5 s and 20,000 took 21 s. README.md warns that thousands of stages cost more for each, so this is
the least of the three. Gathering the results under one name is slow too, this time to run:

    seed 1
    load "g.csv"
    keep if 0
    save res
    for r in 1..100000
      load "g.csv"
      draw u
      collapse mean(x * (u < 0.5)) as m by g
      append res
      save res
    end
    table t summarize mean(m)

`run` took 71 s, against 0.7 s for 10,000 passes, and 0.7 s for all 100,000 without the `append`.

### For the owner to decide

Each of these was seen, and breaks no written rule, but could hurt a user.

- **Without `--data`, `-o` replaces any data file,** even one that the slice itself loads.
- **An empty or misread file is appended without a word.** A file of 0 bytes, as from a failed download,
  adds no rows. One with the header `id;x;s` adds rows that are missing in `id`, `x` and `s`, and one
  with `id, x, s` adds rows that are missing in `x` and `s`. The table then quietly lacks that wave.
- **One `N/A` makes a column text.** Then 9, 10, N/A and 2 sort as 10, 2, 9, N/A, and `count(x)` is 4.
- **Codes that look like numbers are joined.** `007` and `7` fall into one group, as do `12E3` and
  `12000`, and the long ids under "Limits" in README.md. A file whose only country is `NA` (Namibia) has
  a missing country once it's stacked with others.
- **A quantile that should be one of the values can just miss it.** For `x` from 0 to 100,
  `x >= quantile(x, 0.07)` holds in 93 rows, not 94, and `x <= quantile(x, 0.29)` in 29, not 30.
- **A placeholder gets no brackets.** With `derive z = {e} * {e}`, the argument `x + 1` gives 11 for
  `x` = 5, not 36.
- **A `while` that never ends hides the full script's failure.** If the slice has one and is run alone,
  the command hangs and prints nothing.

## 2027-01-09, second review, at 68e4e39

Three more bugs: two of cost, and one that refuses a good script. None gives a wrong table, or makes a
slice differ from its script. The code hasn't changed since the review above, so its bugs still stand.

**Tried.** About 35,000 random scripts whose placeholders stand for whole statements, lists, measures and
saved names, half of them with a token or two damaged. None crashed or made two different tables, and each
of the 20,000 slices was its own slice. The 72 that timed out had an endless `while`, or appended data to
itself over and over. 3,000 regressions, with badly scaled columns, powers of years and dummies, against
exact fractions, and the printing of 200,000 numbers against exact decimals: all were right. By hand: a
data file and the script replaced during a run (both versions used the old ones); spellings of `--data`,
with links in and out of it; odd script names; full and closed outputs; a chain of a million `or`s; three
million panels; 5,000 columns; 500 regressors; and long loops inside blocks.

### Bugs

**1. An `if` around a long loop makes `slice` take gigabytes, even if the table doesn't need the loop.**

    seed 1
    if 1
      for r in 1..10000
        load "g.csv"
        draw u
        collapse mean(x * (u < 0.5)) as m{r} by g
        save r{r}
      end
    end
    load "g.csv"
    table t summarize mean(x)

`slice s t`, with no data, should print the last two lines at once. It takes 0.1 s and 49 MB without the
`if` and its `end`, and `run` takes 0.1 s with them. README.md allows about 1 KB for each statement of each
pass, which is 40 MB here. With the `if`, it had taken 14 GB after 34 s, and I stopped it. 1,000 passes
took 0.4 GB, 2,000 took 1.6 GB, and 4,000 took 6.5 GB and 17 s, so 10,000 would need about 40 GB. An author
who puts a stage for each of 3,000 counties under `if $rebuild` meets it too (3.9 GB), or under `preserve`
(1.6 GB).

**2. Stacking ten years of small daily files takes over a minute.** Write day1.csv to day3650.csv, each
with the columns `c0` to `c299` and two rows of 1s.

    load "day1.csv"
    for d in 2..3650
      append "day{d}.csv"
    end
    table t summarize sum(c1)

`slice s t --data d` gave the right sum, but took 69 s for these 7,300 rows, and `run` took 33 s. It should
take seconds: loading each file in turn takes 0.2 s, and so does slicing 365 of them with their data. This
may be the second half of bug 3 above, but wide files meet it after far fewer passes. README.md's "20,000
datasets ... about 15 seconds" doesn't prepare a user for it.

**3. A `merge` or a `for` is checked too early, so a script that LANGUAGE.md allows is refused.**

    proc old()
      merge "b.csv" on id
    end
    table t summarize 1

`slice s t` should print line 4, since a procedure's statements "are only read, and so only checked, when
something calls it". It exits with 1 and says ``s:2: expected `:` and the columns to bring in``. So an
unfinished procedure that nothing calls blocks every table. A loop in it such as `for v in a, b,` or
`for y in 2020..2010` does the same, though `derive = =` is let through as it should be.

Likewise `merge "b.csv" on {how}`, called with `"id: x"`, gets that error, though placeholders are replaced
"before a line is read". `collapse {how}` works.

### For the owner to decide

Each of these was seen, and breaks no written rule, but could hurt a user.

- **A `merge` wipes a column that's already there.** If `x` is 5 and 7 for ids 1 and 2, and b.csv has only
  id 1, `merge "b.csv" on id: x` leaves id 2's `x` missing, without a word.
- **A list without commas is one value.** `for r in north south` runs once, and `region == "{r}"` then
  matches no row. `0.1..0.3` and `a..c` are single values too.
- **One amount of 16 digits makes its column text.** With `gdp` of 980000000000000 and 1200000000000000,
  `sort by gdp desc` puts the smaller first.
- **An id that the script builds is rounded.** With `hh` = 123456789012345, `derive id = hh * 100 + p` puts
  persons 3 and 4 in one group. README.md warns only of ids that are read from a file.
- **A sum of nothing but missing values is 0,** so a group with no data looks like one with a true zero.
- **A row of just commas is a row,** as when a spreadsheet leaves some at the end, and `count()` has it.
- **A missing scalar gets past the ban on comparing with `missing`.** After `let $m = missing`,
  `drop if x == $m` quietly drops nothing.
- **Text and missing values don't mix.** `replace s = missing if s == "NA"` stops the run, and has to be
  written with `""`. So does `s != "x"` on a file where `s` happens to be all blank, and a `merge` on a
  text key with a file that has only its header.
- **A lost report isn't an error.** If standard error is on a full disk, `slice --data` exits with 0,
  though the table and the verdict weren't written.
