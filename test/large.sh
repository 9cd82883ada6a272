#!/bin/sh
# Slices a script of 100,000 lines, short ones with a million rows of data, and the deepest one.
set -eu
. "$(dirname "$0")/helpers.sh"

mkdir data
printf 'a0,b0\n1,2\n3,4\n' > data/small.csv
awk 'BEGIN {
  print "load \"small.csv\""
  for (i = 0; i < 50000; i++) printf "derive a%d = a%d + 1\nderive b%d = b%d + 1\n", i + 1, i, i + 1, i
  print "table t summarize sum(a50000)"
}' > long
expect_exit 0 slice long t --data data -o short
expect_match err ' 100004$'
expect_kept short 50002

# When the full script fails, that slice is run alone, and its own failure has the author's line.
printf 'load "gone.csv"\n' | cat long - > failing
expect_exit 5 slice failing t --data data -o short
expect_match err ' 100004$'
printf 'load "gone.csv"\n' | cat - long | sed '$s/a50000/a50000 + tall/' > failing
expect_exit 1 slice failing t --data data -o short
expect_match err 'failing:1: .* fails too: failing:100003: '

awk 'BEGIN {
  print "id,year,x"
  for (i = 0; i < 1000000; i++) printf "%d,%d,%d\n", i / 4, 3 - i % 4, i % 4
}' > data/panel.csv
cat > wide <<'END'
load "panel.csv"
sort by year
derive unused = lag(x) by id
keep if row() == 1 by id
table t summarize sum(x)
END
expect_exit 0 slice wide t --data data -o short
expect_match err '^750000$'
expect_kept short 4

# Writes a chain of this many calls, with the longest allowed sum inside the last.
nested_calls() {
  awk -v calls="$1" 'BEGIN {
    printf "proc p1()\ntable t summarize 1"
    for (i = 1; i < 500; i++) printf " + 1"
    print " as total\nend"
    for (i = 2; i <= calls; i++) printf "proc p%d()\ncall p%d()\nend\n", i, i - 1
    printf "call p%d()\n", calls
  }'
}
nested_calls 499 > deep
expect_exit 0 slice deep t --data data -o short
expect_match err '^  500$'
nested_calls 500 > deep
expect_exit 1 slice deep t --data data -o short
expect_match err 'nested more than 500 levels deep'

awk 'BEGIN {
  for (i = 0; i < 499; i++) print "if 1"
  print "table t summarize 7 as total"
  for (i = 0; i < 499; i++) print "end"
}' > deep
expect_exit 0 slice deep t --data data -o short
expect_match err '^    7$'

# A table can gain a panel on each of many passes.
printf 'for i in 1..200000\ntable t summarize {i} as pass\nend\n' > panels
(seconds=30; expect_exit 0 slice panels t --data data -o short)
expect_count err '^Table t' 200000

# No statement may get slower with each time that it's run.
cat > repeated <<'END'
let $pass = 0
while $pass < 200000
  let $pass = $pass + 1
  load "small.csv"
  merge "small.csv" on a0: b0
  derive x = b0 + $pass
  replace x = lag(x) if a0 > 1
  sort by a0 desc
  preserve
    drop if a0 > 1
    if count() > 0
      table t list x
    end
  end
  keep if row() == 1
  table t summarize sum(x)
end
END
expect_exit 0 slice repeated t --data data -o short
expect_kept short 17
expect_count err '^Table t' 400000

# Forty files of 25,000 rows are stacked in a loop, under the earlier ones and then over them.
awk 'BEGIN {
  for (year = 1; year <= 40; year++) {
    file = "data/wave" year ".csv"
    print "id,year,state,name,age,wage" > file
    for (i = 0; i < 25000; i++) {
      printf "%d,%d,S%d,person number %d,%d,%d\n", i, year, i % 50, i, i % 100, year > file
    }
    close(file)
  }
}'
cat > stacked <<'END'
load "wave1.csv"
for y in 2..40
  append "wave{y}.csv"
end
collapse sum(wage) as total, count() as n by state, year
table under summarize sum(total)
keep if 0
save all
for y in 1..40
  load "wave{y}.csv"
  derive label = name
  drop if age < 20
  sort by age desc
  append all
  save all
end
table over summarize count(label), first(year), first(age), last(year), last(age)
END
expect_exit 0 slice stacked under --data data -o short
expect_match err ' 20500000$'
expect_kept short 6
expect_exit 0 slice stacked over --data data -o short
expect_match err '^ +800000 +40 +99 +1 +20$'

# A million rows are drawn for in their sorted order, and a draw is repeated on each of many passes.
cat > drawn <<'END'
seed 1234567
load "panel.csv"
sort by id desc
draw u
table first summarize first(u)
for trial in 1..20
  draw u
end
keep if u < 0.1
table share summarize round(count() / 10000) as percent
load "small.csv"
let $pass = 0
while $pass < 200000
  let $pass = $pass + 1
  seed 1234567
  draw u
end
table passes summarize last(u)
END
expect_exit 0 slice drawn first --data data -o short
expect_match err '^0.350080$'
expect_exit 0 slice drawn share --data data -o short
expect_match err '^     10$'
expect_exit 0 slice drawn passes --data data -o short
expect_match err '^0.173644$'
expect_kept short 8
