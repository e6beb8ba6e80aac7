#!/bin/sh
# Tests the output and exit codes of the built program, $PROGRAM. It runs in an empty folder.
set -eu

# Runs a command, saves what it prints in the files out and err, and checks its exit code.
expect_exit() {
  expected_code=$1
  shift
  code=0
  "$@" > out 2> err || code=$?
  if [ "$code" != "$expected_code" ]; then
    echo "$*: expected exit code $expected_code, but got $code: $(cat err)"
    exit 1
  fi
}

expect_text() {
  grep -qF -- "$2" "$1" || { echo "expected '$2' in $1, but got: $(cat "$1")"; exit 1; }
}

examples=$(dirname "$0")/../examples

expect_exit 0 "$PROGRAM" "$examples/guide.txt" "$examples/good-batch.txt" accepted
diff -r "$examples/accepted" accepted

expect_exit 1 "$PROGRAM" "$examples/guide.txt" "$examples/bad-batch.txt" rejected
diff -r "$examples/rejected" rejected

# README.md shows those two runs, with each line of their files.
for shown in guide.txt good-batch.txt accepted/account.txt bad-batch.txt rejected/rejections.txt; do
  while read -r line; do expect_text "$examples/../README.md" "$line"; done < "$examples/$shown"
done

expect_exit 0 "$PROGRAM" "$examples/annexation/guide.txt" "$examples/annexation/batch.txt" annexed
diff -r "$examples/annexation/accepted" annexed

expect_exit 0 "$PROGRAM" "$examples/annexation/guide.txt" "$examples/zones/batch.txt" zoned
diff -r "$examples/zones/accepted" zoned

expect_exit 3 "$PROGRAM" "$examples/guide.txt" "$examples/bad-batch.txt" accepted
diff -r "$examples/accepted" accepted

# The exit code tells what was saved, even if the summary goes to a log on a full disk.
with_full_output() { "$@" > /dev/full; }

expect_exit 0 with_full_output "$PROGRAM" "$examples/guide.txt" "$examples/good-batch.txt" unlogged-good
diff -r "$examples/accepted" unlogged-good
expect_text err "couldn't print"

expect_exit 1 with_full_output "$PROGRAM" "$examples/guide.txt" "$examples/bad-batch.txt" unlogged-bad
diff -r "$examples/rejected" unlogged-bad

expect_exit 2 "$PROGRAM" missing "$examples/good-batch.txt" unused
expect_text err 'no such file or folder'

expect_exit 0 "$PROGRAM" --help
expect_text out usage
