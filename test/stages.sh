#!/bin/sh
# Slices and runs loops of very many stages. Each takes a second or two. If its time grew with the
# square of its passes, it would take minutes.
set -eu
. "$(dirname "$0")/helpers.sh"
seconds=20

mkdir data
awk 'BEGIN { print "g,x"; for (x = 1; x <= 100; x++) print 1 "," x }' > data/g.csv

# Slices table t of the script on standard input, and checks how many lines are kept.
expect_lines() {
  cat > paper
  expect_exit 0 slice paper t
  expect_kept out "$1"
}

# Runs both versions of that script too, and checks the table's last row.
expect_row() {
  cat > paper
  expect_exit 0 slice paper t --data data
  tail -n 3 err > ending
  expect_match ending "^ *$1\$"
}

# A loop that the table doesn't need is under an `if`.
expect_lines 2 <<'END'
let $rebuild = 1
seed 1
if $rebuild
  for r in 1..4000
    load "g.csv"
    draw u
    collapse mean(x * (u < 0.5)) as m{r} by g
    save r{r}
  end
end
load "g.csv"
table t summarize mean(x)
END

# Each kind of block is around the loop, and the table needs none of it, or just its last pass.
for opening in 'if 1' 'if 0
else' 'while 0' 'preserve'; do
  passes="$opening
    for r in 1..20000
      load \"g.csv\"
      collapse mean(x) as m{r} by g
      save r{r}
    end
  end"
  printf '%s\nload "g.csv"\ntable t list x\n' "$passes" | expect_lines 2
  printf '%s\nload r20000\ntable t list m20000\n' "$passes" |
    expect_lines $((8 + $(echo "$opening" | wc -l)))
done

# Ten years of daily files are stacked, each with two rows and 300 columns.
awk 'BEGIN {
  header = "c0"; row = "1"
  for (c = 1; c < 300; c++) { header = header ",c" c; row = row ",1" }
  for (day = 1; day <= 3650; day++) {
    file = "data/day" day ".csv"
    print header "\n" row "\n" row > file
    close(file)
  }
}'
expect_row 7300 <<'END'
load "day1.csv"
for d in 2..3650
  append "day{d}.csv"
end
table t summarize sum(c1)
END

# A placebo test saves each pass under its own name, and then appends them all.
for passes in 20000 50000; do
  expect_lines 15 <<END
seed 1
load "g.csv"
for r in 1..$passes
  preserve
    draw u
    keep if u < 0.5
    collapse mean(x) as m, sd(x) as s, count() as n by g
    save r{r}
  end
end
load r1
for r in 2..$passes
  append r{r}
end
table t summarize mean(m), mean(n)
END
  expect_match out 'collapse mean\(x\) as m, count\(\) as n by g  # line 7, keeping 2 of 3$'
done

# Another gathers its passes under one name.
expect_row 100000 <<'END'
seed 1
load "g.csv"
keep if 0
save res
for r in 1..100000
  load "g.csv"
  draw u
  collapse mean(x * (u < 0.5)) as m by g
  append res
  save res
end
table t summarize count(m)
END

# Each pass ends with one row, under its own name. It's in a block, as is all the rest.
for block in 'if 1' 'while $once' 'preserve'; do
  expect_row 20000 <<END
seed 1
let \$once = 1
$block
  for r in 1..20000
    load "g.csv"
    let \$once = 1
    $block
      let \$once = 0
      draw u
      collapse mean(u) as m by g
      let \$m{r} = mean(m)
      save r{r}
    end
    preserve
      load "g.csv"
      save unused{r}
    end
  end
  keep if 0
  for r in 1..20000
    append r{r}
    let \$last = \$m{r}
    table t summarize \$last
  end
  table t summarize count(m)
end
END
done

# Each pass sorts and drops its own rows, which go over the earlier ones or under them.
printf 'x\n1\n2\n3\n4\n5\n6\n' > data/six.csv
for gather in 'append all' 'save pass
load all
append pass'; do
  expect_row '6 +2 +500000' <<END
load "six.csv"
keep if 0
save all
for r in 1..100000
  load "six.csv"
  sort by x desc
  drop if x == 1
  $gather
  save all
end
table t summarize first(x), last(x), count()
END
done

# A row of each daily file is dropped as soon as it's been appended.
expect_row 3651 <<'END'
load "day1.csv"
for d in 2..3650
  append "day{d}.csv"
  drop if row() == count()
end
table t summarize sum(c1)
END

# Each pass hands its stage on to the next, so a column takes 20,000 rounds to get through them all.
expect_lines 12 <<'END'
while $more
  for r in 1..20000
    load s{r}
    save next
    load previous
    save s{r}
    load next
    save previous
  end
end
load previous
table t list x
END
