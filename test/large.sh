#!/bin/sh
# Slices a script of 100,000 lines, and then a short one with a million rows of data.
set -eu

mkdir data
printf 'a0,b0\n1,2\n3,4\n' > data/small.csv
awk 'BEGIN {
  print "load \"small.csv\""
  for (i = 0; i < 50000; i++) printf "derive a%d = a%d + 1\nderive b%d = b%d + 1\n", i + 1, i, i + 1, i
  print "table t summarize sum(a50000)"
}' > long
"$PROGRAM" slice long t --data data -o short 2> report
grep -q ' 100004$' report
test "$(grep -c '# line' short)" = 50002

awk 'BEGIN {
  print "id,year,x"
  for (i = 0; i < 1000000; i++) printf "%d,%d,%d\n", i / 4, 3 - i % 4, i % 4
}' > data/panel.csv
cat > wide <<'END'
load "panel.csv"
sort by year
derive unused = lag(x) by id
keep if row() == 1 by id
table t summarize sum(x)
END
"$PROGRAM" slice wide t --data data -o short 2> report
grep -q '^750000$' report
test "$(grep -c '# line' short)" = 4
