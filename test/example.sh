#!/bin/sh
# Slices each table of the example, and runs each saved slice as a script of its own.
set -eu
. "$(dirname "$0")/helpers.sh"

cp -R "$(dirname "$0")/../example" example
expect_exit 0 run example/paper.script --data example
mv out all_tables
expect_exit 0 tables example/paper.script
for table in $(cat out); do
  expect_exit 0 slice example/paper.script "$table" --data example -o "$table.script"
  expect_text err 'they make exactly this table'
  if [ -f sliced_tables ]; then echo >> sliced_tables; fi
  expect_exit 0 run "$table.script" --data example
  cat out >> sliced_tables
done
expect_same all_tables sliced_tables

# The README shows this slice.
sed -n '/^# Table returns/,/^table returns/p' "$(dirname "$0")/../README.md" > shown
expect_same shown returns.script
