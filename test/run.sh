#!/bin/sh
# Tests the output and exit codes of the built program, $PROGRAM. It runs in an empty folder.
set -eu

# Runs a command, saves what it prints in the files out and err, and checks its exit code.
expect_exit() {
  expected_code=$1
  shift
  code=0
  "$@" > out 2> err || code=$?
  if [ "$code" != "$expected_code" ]; then
    echo "$*: expected exit code $expected_code, but got $code: $(cat err)"
    exit 1
  fi
}

expect_text() {
  grep -qF -- "$2" "$1" || { echo "expected '$2' in $1, but got: $(cat "$1")"; exit 1; }
}

printf '1 192.0.2.1 1 ms\n2 * * *\n3 192.0.2.3 9 ms\n' > ams.txt
expect_exit 0 "$PROGRAM" ams.txt
expect_text out '1 silent hop'
expect_exit 0 "$PROGRAM" ams.txt -o saved.svg
"$PROGRAM" ams.txt | cmp - saved.svg

expect_exit 2 "$PROGRAM" missing
expect_text err 'no such file or folder'

expect_exit 0 "$PROGRAM" --help
expect_text out usage
expect_text out '--healthy NAMES'

# A file is one location, however it's reached. A copy is another, and so is a pipe.
mkdir folder
ln -s ams.txt symbolic.txt
ln ams.txt hard.txt
ln -s . here
for again in ./ams.txt "$PWD/ams.txt" folder/../ams.txt here/ams.txt symbolic.txt hard.txt; do
  expect_exit 2 "$PROGRAM" ams.txt "$again"
  expect_text err 'are the same file'
done
cp ams.txt copy.txt
cat ams.txt | expect_exit 0 "$PROGRAM" ams.txt copy.txt /dev/stdin
expect_text out 'Routes from 3 locations'

# If the findings can't be printed, the run fails.
expect_exit 0 "$PROGRAM" ams.txt --slow ams --delays 5 --text
expect_text out '192.0.2.1 → 1 silent hop → 192.0.2.3 adds 8 ms for ams'
if [ -e /dev/full ]; then
  expect_exit 3 sh -c '"$PROGRAM" ams.txt --text > /dev/full'
fi
