#!/bin/sh
# Tests the output and exit codes of the built program, $PROGRAM. It runs in an empty folder.
set -e

# Runs a command, saves what it prints in the files out and err, and checks its exit code.
expect_exit() {
  expected_code=$1
  shift
  code=0
  "$@" > out 2> err || code=$?
  if [ "$code" != "$expected_code" ]; then
    echo "$*: expected exit code $expected_code, but got $code: $(cat err)"
    exit 1
  fi
}

expect_text() {
  grep -qF -- "$2" "$1" || { echo "expected '$2' in $1, but got: $(cat "$1")"; exit 1; }
}

printf 'She wore a red hat.\n' > first
printf 'She wore a blue hat.\n' > second
expect_exit 0 "$PROGRAM" compare first first
expect_exit 1 "$PROGRAM" compare first second --edits list
expect_text out 'She wore a [-red-]{+blue+} hat.'
expect_exit 0 "$PROGRAM" apply first list
cmp second out

# A draft can come from a pipe.
cat second | expect_exit 1 "$PROGRAM" compare first /dev/stdin
expect_text out '[-red-]{+blue+}'

# A pipe that's named twice is both drafts.
cat second | expect_exit 0 "$PROGRAM" compare /dev/stdin /dev/stdin

# One writer can fill both pipes, however many cores there are.
mkfifo left right
for cores in 2 1; do
  seq 200000 | timeout 20 tee left right > /dev/null &
  expect_exit 0 env STET_CORES=$cores timeout 10 "$PROGRAM" compare left right
  wait
done

# Another name for an input doesn't get it overwritten.
ln -s first link
expect_exit 2 "$PROGRAM" compare first second --edits link
expect_text err 'would overwrite an input'

expect_exit 2 "$PROGRAM" compare first missing
expect_text err 'no such file or folder'

expect_exit 0 "$PROGRAM" --help
expect_text out usage
