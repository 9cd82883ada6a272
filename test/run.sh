#!/bin/sh
# Tests the output and exit codes of the built program.
set -eu
. "$(dirname "$0")/helpers.sh"

mkdir data
printf 'x\n1\n2\n' > data/a.csv
printf 'load "a.csv"\ntable t summarize sum(x) * 111\n' > paper
expect_exit 0 run paper --data data
expect_text out 333

# The slice can't overwrite an input by way of a link.
ln data/a.csv hard
ln -s paper soft
for link in hard soft; do
  expect_exit 2 slice paper t --data data -o "$link"
  expect_text err "$link is an input"
done
expect_exit 0 run paper --data data
expect_text out 333

# Without --data, a data file is known by what it holds, through any link.
ln -s data/a.csv linked
for name in data/a.csv hard linked; do
  expect_exit 2 slice paper t -o "$name"
  expect_text err "$name isn't empty or a slice"
done

# Folders, devices and pipes aren't read, and a stream that's sent to a file is added to it.
expect_exit 3 slice paper t -o data
expect_exit 0 slice paper t -o /dev/null
mkfifo pipe
timeout 30 cat pipe > piped &
expect_exit 0 slice paper t -o pipe
wait $!
expect_text piped '# Table t'
ln -s /dev/stdout stream
for name in /dev/stdout /dev/stderr /dev/fd/1 stream; do
  echo earlier > log
  "$PROGRAM" slice paper t -o "$name" >> log 2>&1 || fail "-o $name failed:" "$(cat log)"
  expect_text log earlier
  expect_text log '# Table t'
done

# A link that an author planted in the data can't lead out of it.
mv data/a.csv secret.csv
ln -s ../secret.csv data/a.csv
expect_exit 1 run paper --data data
expect_text err 'denied'

# Nor is that link's target overwritten, though there's no telling where it leads.
expect_exit 2 slice paper t --data data -o secret.csv
expect_text err "can't tell whether the output is an input"
expect_same secret.csv hard

expect_exit 0 --help
expect_text out usage
