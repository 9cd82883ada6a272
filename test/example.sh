#!/bin/sh
# Slices each table of the example, and runs each saved slice as a script of its own.
set -eu

cp -R "$(dirname "$0")/../example" example
"$PROGRAM" run example/paper.script --data example > all_tables
for table in $("$PROGRAM" tables example/paper.script); do
  "$PROGRAM" slice example/paper.script "$table" --data example -o "$table.script" 2> report
  grep -q 'they make exactly this table' report
  if [ -f sliced_tables ]; then echo >> sliced_tables; fi
  "$PROGRAM" run "$table.script" --data example >> sliced_tables
done
diff all_tables sliced_tables

# The README shows this slice.
sed -n '/^# Table returns/,/^table returns/p' "$(dirname "$0")/../README.md" | diff - returns.script
