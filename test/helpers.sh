# What the scripts beside this one share. Each runs in an empty folder, with the built program's
# path in $PROGRAM. A check that fails says why, and ends the script.

fail() {
  printf '%s\n' "$@" >&2
  exit 1
}

# Runs the program, saves what it prints in the files out and err, and checks its exit code. It's
# stopped after $seconds, which a script may lower.
seconds=60
expect_exit() {
  expected_code=$1
  shift
  code=0
  timeout "$seconds" "$PROGRAM" "$@" > out 2> err || code=$?
  [ "$code" != 124 ] || fail "$*: took more than $seconds seconds. The script begins:" "$(head -n 30 "$2")"
  [ "$code" = "$expected_code" ] ||
    fail "$*: expected exit code $expected_code, but got $code:" "$(tail err)"
}

# Checks that a file has this text.
expect_text() {
  grep -qF -- "$2" "$1" || fail "expected '$2' in $1, which ends:" "$(tail "$1")"
}

# Checks that a line of a file matches this extended regular expression.
expect_match() {
  grep -Eq -- "$2" "$1" || fail "expected a match for '$2' in $1, which ends:" "$(tail "$1")"
}

# Checks how many lines of a file match one.
expect_count() {
  count=$(grep -Ec -- "$2" "$1") || true
  [ "$count" = "$3" ] ||
    fail "expected $3 matches for '$2' in $1, but found $count. It ends:" "$(tail "$1")"
}

# Checks how many of the author's lines a slice has kept.
expect_kept() {
  expect_count "$1" '# line' "$2"
}

expect_same() {
  diff "$1" "$2" >&2 || fail "expected $1 and $2 to be the same"
}
