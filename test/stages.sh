#!/bin/sh
# Slices and runs loops of very many stages. Each takes a second or two. If its time grew with the
# square of its passes, it would take minutes.
set -eu

mkdir data
awk 'BEGIN { print "g,x"; for (x = 1; x <= 100; x++) print 1 "," x }' > data/g.csv

# Slices table t of the script on standard input, and checks how many lines are kept.
expect_lines() {
  cat > paper
  timeout 15 "$PROGRAM" slice paper t > short 2> report || { echo "failed or slow:"; cat paper; exit 1; }
  test "$(grep -c '# line' short)" = "$1" || { echo "expected $1 lines in:"; cat short; exit 1; }
}

# A loop that the table doesn't need is under an `if`.
expect_lines 2 <<'END'
let $rebuild = 1
seed 1
if $rebuild
  for r in 1..4000
    load "g.csv"
    draw u
    collapse mean(x * (u < 0.5)) as m{r} by g
    save r{r}
  end
end
load "g.csv"
table t summarize mean(x)
END
