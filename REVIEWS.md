# Reviews

## 2027-01-09, at 7d456a3

Three bugs, none of which makes a slice differ from its script.

**Tried.** About 200,000 random scripts with seeds, draws, saves, appends, collapses, merges, sorts,
drops, calls and every kind of block, against a model in Python that was written for this review. Every
table matched to the printed digits, and all 330,000 slices agreed with their scripts. By hand: the
edges of `seed`; CSV that's cut short, empty, or has a byte-order mark, lone CRs or odd numbers; links
that leave the folder; `-o` through links; a slice piped into `slice`; collinear columns; a million
rows; and long placebo loops. A file that's replaced during a run wasn't tried.

### Bugs

**1. Exactly collinear columns can be fitted, with meaningless estimates and no warning.**

    y,start,stop
    2,1700000000,1700000075
    8,1700000600,1700000725
    7,1700001200,1700001263
    8,1700001800,1700001817
    3,1700002400,1700002491

With that as d/c.csv, run `slice s t --data d` on this script, s:

    load "c.csv"
    derive secs = stop - start
    table t regress y on start, stop, secs

It should exit with 1 and say that `secs` is collinear, as LANGUAGE.md and README.md both require: the
earlier columns explain all of it. The order `secs, start, stop` is refused. This order exits with 0,
says that both versions agree, and prints:

    term          estimate  std_error
    start         -2.00255   53149355
    stop           2.00275   53149355
    secs          -2.01373   53149355
    (constant)     -330230    5329293

Calendar years do it too, in a larger file. For i from 0 to 99,999, write `y` as i % 17, `date` as
2020 + (i % 10) / 10 and `hired` as 2019 + (i % 7) / 10, to one decimal place. After
`derive tenure = date - hired`, `regress y on date, hired, tenure` gives `tenure` the estimate 0.0257631.
With 1,000 rows it's refused.

**2. `-o` overwrites a data file that the script names under `--data`.** With d/v.csv and d/w.csv, each
with a column `id`, run `slice s t --data d -o d/v.csv` on:

    load "../d/v.csv"
    load "w.csv"
    table t list id

It should refuse with 2, as it does for `"v.csv"`, since NOTES.md says that `-o` doesn't replace a file
that the script names under `--data`. It replaces the data with the slice, and exits with 5. The same
happens if line 1 has the file's absolute path, as an author's script often does. If line 1 is instead a
procedure that has `load "v.csv"` and is never called, the file is lost too, and the exit code is 0.

**3. A long placebo test on 100 rows takes minutes.** Here g.csv has `g` = 1, and `x` from 1 to 100.

    seed 1
    load "g.csv"
    for r in 1..50000
      preserve
        draw u
        keep if u < 0.5
        collapse mean(x) as m, sd(x) as s, count() as n by g
        save r{r}
      end
    end
    load r1
    for r in 2..50000
      append r{r}
    end
    table t summarize mean(m), mean(s), mean(n)

`slice s t`, with no data, took 158 s. It should take seconds, since 1,000 passes took 0.09 s. But 10,000
took 5 s and 20,000 took 21 s. README.md warns that thousands of stages cost more for each, so this is
the least of the three. Gathering the results under one name is slow too, this time to run:

    seed 1
    load "g.csv"
    keep if 0
    save res
    for r in 1..100000
      load "g.csv"
      draw u
      collapse mean(x * (u < 0.5)) as m by g
      append res
      save res
    end
    table t summarize mean(m)

`run` took 71 s, against 0.7 s for 10,000 passes, and 0.7 s for all 100,000 without the `append`.

### For the owner to decide

Each of these was seen, and breaks no written rule, but could hurt a user.

- **Without `--data`, `-o` replaces any data file,** even one that the slice itself loads.
- **An empty or misread file is appended without a word.** A file of 0 bytes, as from a failed download,
  adds no rows. One with the header `id;x;s` adds rows that are missing in `id`, `x` and `s`, and one
  with `id, x, s` adds rows that are missing in `x` and `s`. The table then quietly lacks that wave.
- **One `N/A` makes a column text.** Then 9, 10, N/A and 2 sort as 10, 2, 9, N/A, and `count(x)` is 4.
- **Codes that look like numbers are joined.** `007` and `7` fall into one group, as do `12E3` and
  `12000`, and the long ids under "Limits" in README.md. A file whose only country is `NA` (Namibia) has
  a missing country once it's stacked with others.
- **A quantile that should be one of the values can just miss it.** For `x` from 0 to 100,
  `x >= quantile(x, 0.07)` holds in 93 rows, not 94, and `x <= quantile(x, 0.29)` in 29, not 30.
- **A placeholder gets no brackets.** With `derive z = {e} * {e}`, the argument `x + 1` gives 11 for
  `x` = 5, not 36.
- **A `while` that never ends hides the full script's failure.** If the slice has one and is run alone,
  the command hangs and prints nothing.
