#!/bin/sh
# Slices each table of the example, runs each saved slice by itself, and tries the README's commands.
set -eu
. "$(dirname "$0")/helpers.sh"

cp -R "$(dirname "$0")/../example" example
expect_exit 0 run example/paper.script --data example
mv out all_tables
expect_exit 0 tables example/paper.script
for table in $(cat out); do
  expect_exit 0 slice example/paper.script "$table" --data example -o "$table.script"
  expect_text err 'they make exactly this table'
  if [ -f sliced_tables ]; then echo >> sliced_tables; fi
  expect_exit 0 run "$table.script" --data example
  cat out >> sliced_tables
done
expect_same all_tables sliced_tables

# The README's commands run as they're shown, and give the slice and the report that it shows.
readme="$(dirname "$0")/../README.md"
mkdir tmp
sed -n 's|^    tmp/main ||p' "$readme" > commands
expect_count commands . 4
while read -r arguments; do
  expect_exit 0 $arguments
  cat err >> reports
done < commands
sed -n '/^# Table returns/,/^table returns/p' "$readme" > shown
expect_same shown tmp/returns.script
sed -n '/^Table returns/,/^Both versions/p' "$readme" > shown
expect_same shown reports
