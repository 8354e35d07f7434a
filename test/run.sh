#!/bin/sh
# Tests the output and exit codes of the built program, $PROGRAM. It runs in an empty folder.
set -eu

# Runs a command, saves what it prints in the files out and err, and checks its exit code.
expect_exit() {
  expected_code=$1
  shift
  code=0
  "$@" > out 2> err || code=$?
  if [ "$code" != "$expected_code" ]; then
    echo "$*: expected exit code $expected_code, but got $code: $(cat err)"
    exit 1
  fi
}

expect_text() {
  grep -qF -- "$2" "$1" || { echo "expected '$2' in $1, but got: $(cat "$1")"; exit 1; }
}

printf '0x10008\n0x13ff0\n' > in
expect_exit 0 "$PROGRAM" in -n 1
expect_text out 'badmem=0x10000,0xffffffffffffc000'
expect_text out 'Memory lost: 4 pages'

echo 11000-11fff > essential
expect_exit 1 "$PROGRAM" -n 1 --essential-file essential < in
expect_text err 'found no set'
test ! -s out

mkfifo pipe
timeout 20 sh -c 'cat essential > pipe' &
expect_exit 1 "$PROGRAM" in -n 1 --essential-file pipe
expect_text err 'found no set'
wait

# Reading the essential ranges mustn't use up the log.
expect_exit 2 sh -c 'cat in | "$PROGRAM" --essential-file /dev/stdin'
expect_text err 'is also the log'
test ! -s out

expect_exit 2 "$PROGRAM" missing
expect_text err 'no such file or folder'

# A setting that may have been cut short mustn't look like a success.
if [ -w /dev/full ]; then
  expect_exit 3 sh -c '"$PROGRAM" in > /dev/full'
  expect_text err 'the output is incomplete'
fi

expect_exit 0 "$PROGRAM" --help
expect_text out usage
grep -q -- '--memory-map PATH .* lines$' out  # It isn't said to be repeatable.
