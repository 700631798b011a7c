#!/bin/sh
# Tests the output and exit codes of the built program, $PROGRAM. It runs in an empty folder.
set -eu

# Runs a command, saves what it prints in the files out and err, and checks its exit code.
expect_exit() {
  expected_code=$1
  shift
  code=0
  "$@" > out 2> err || code=$?
  if [ "$code" != "$expected_code" ]; then
    echo "$*: expected exit code $expected_code, but got $code: $(cat err)"
    exit 1
  fi
}

expect_text() {
  grep -qF -- "$2" "$1" || { echo "expected '$2' in $1, but got: $(cat "$1")"; exit 1; }
}

printf '*CHARACTER LIST\r\n#1. wings/\r\n1. present/\r\n2. absent/\r\n' > chars
printf '*ITEM DESCRIPTIONS\r\n# Fly/\r\n1,1\r\n' > items
printf 'Fly\n  Wings present.\n' > expected
expect_exit 0 "$PROGRAM" chars items
diff expected out

printf '# Flea/ 1,2<tiny\r\n' >> items
expect_exit 1 "$PROGRAM" chars items
expect_text err "items:4: error: this comment's '<' is never closed"
test ! -s out

expect_exit 2 "$PROGRAM" missing
expect_text err 'no such file or folder'

expect_exit 0 "$PROGRAM" --help
expect_text out usage
