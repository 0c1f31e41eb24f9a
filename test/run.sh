#!/bin/sh
# Tests the output and exit codes of the built program, $PROGRAM. It runs in an empty folder.
set -e

# Runs a command, saves what it prints in the files out and err, and checks its exit code.
expect_exit() {
  expected_code=$1
  shift
  code=0
  "$@" > out 2> err || code=$?
  if [ "$code" != "$expected_code" ]; then
    echo "$*: expected exit code $expected_code, but got $code: $(cat err)"
    exit 1
  fi
}

expect_text() {
  grep -qF -- "$2" "$1" || { echo "expected '$2' in $1, but got: $(cat "$1")"; exit 1; }
}

printf 'P4\n8 4\n\377\377\377\377' > in
printf 'P4\n8 4\n\377\201\201\377' > expected
expect_exit 0 "$PROGRAM" --rim 1 --pattern blank in
cmp expected out
expect_text err 'total for 1 page: saved 12 of 32 black dots (37.5%)'

head -c 9 in > short
expect_exit 1 "$PROGRAM" short
expect_text err 'the input ends before the page does'

# This page has just one row. A window for the rows that its header promises would take 200 GB.
printf 'P4\n2000000 2000000000\n' > header
(cat header; head -c 250000 /dev/zero | LC_ALL=C tr '\0' '\377') > damaged
for command in '"$PROGRAM" damaged' 'cat damaged | "$PROGRAM"'; do
  expect_exit 1 sh -c "$command --rim 400000"
  cmp header out
  expect_text err 'page 1: the input ends before the page does'
done

expect_exit 2 "$PROGRAM" missing
expect_text err 'no such file or folder'

expect_exit 0 "$PROGRAM" --help
expect_text out usage
for option in '--keep [PAGES:]' '--keep-pages PAGES' '--dpi N' /STEP --skip-blank; do
  expect_text out "$option"
done

# The program's limits let it read and write the files that it's given.
expect_exit 0 "$PROGRAM" -r 1 -p blank in --out saved
cmp expected saved

# The original survives when it comes in as standard input.
cp in original
expect_exit 2 "$PROGRAM" -r 1 --out in < in
cmp original in

# Output that was lost is a failure, and gets no line in the report and no total.
if [ -w /dev/full ]; then
  expect_exit 2 sh -c '"$PROGRAM" in > /dev/full'
  expect_text err 'the disk is full'
  if grep -e page -e total err; then exit 1; fi
fi
