#!/bin/sh
# Tests the output and exit codes of the built program, $PROGRAM. It runs in an empty folder.
set -eu

# Runs a command, saves what it prints in the files out and err, and checks its exit code.
expect_exit() {
  expected_code=$1
  shift
  code=0
  "$@" > out 2> err || code=$?
  if [ "$code" != "$expected_code" ]; then
    echo "$*: expected exit code $expected_code, but got $code: $(cat err)"
    exit 1
  fi
}

expect_text() {
  grep -qF -- "$2" "$1" || { echo "expected '$2' in $1, but got: $(cat "$1")"; exit 1; }
}

printf 'alloc 1 8\npoint a.c:1\n' > in
printf '# point\tline\tallocated\tlive\tlocation\n1\t2\t8\t8\ta.c:1\n' > expected
expect_exit 0 "$PROGRAM" live in
diff expected out

expect_exit 2 "$PROGRAM" live missing
expect_text err 'no such file or folder'

expect_exit 0 "$PROGRAM" --help
expect_text out usage

expect_exit 2 "$PROGRAM" replay in missing --heap 8
expect_text err 'no such file or folder'

if [ -w /dev/full ]; then
  to_full_disk() { "$@" > /dev/full; }
  expect_exit 3 to_full_disk "$PROGRAM" live in
  expect_text err 'the output is incomplete'
  expect_exit 3 to_full_disk "$PROGRAM" schedule in --heap 8
  expect_text err 'the output is incomplete'
fi
