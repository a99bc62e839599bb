#!/bin/sh
# Tests the output and exit codes of the built program, $PROGRAM. It runs in an empty folder.
set -eu

# Runs a command, saves what it prints in the files out and err, and checks its exit code.
expect_exit() {
  expected_code=$1
  shift
  code=0
  "$@" > out 2> err || code=$?
  if [ "$code" != "$expected_code" ]; then
    echo "$*: expected exit code $expected_code, but got $code: $(cat err)"
    exit 1
  fi
}

expect_text() {
  grep -qF -- "$2" "$1" || { echo "expected '$2' in $1, but got: $(cat "$1")"; exit 1; }
}

cat > order <<END
stock red water
blend pale 1 drop red 25% water 75% within 1%
blend deep 1 drop red 75% water 25% within 1%
END
expect_exit 0 "$PROGRAM" order
expect_text out 'Used 4 drops of stock: 2 delivered and 2 wasted.'
expect_text out 'Sharing saves 2 drops.'

echo 'stock red red' > bad
expect_exit 1 "$PROGRAM" bad
expect_text err 'line 1: red is already in the stock'

expect_exit 2 "$PROGRAM" missing
expect_text err 'no such file or folder'

if [ -w /dev/full ]; then
  expect_exit 3 sh -c '"$PROGRAM" order > /dev/full'
  expect_text err 'the output is incomplete'
fi

expect_exit 0 "$PROGRAM" --help
expect_text out usage
