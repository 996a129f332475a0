#!/bin/sh
# Tests the output and exit codes of the built program, $PROGRAM. It runs in an empty folder.
set -eu
samples=$(dirname "$0")/../samples

# Runs the program, saves what it prints in the files out and err, and checks its exit code.
expect_exit() {
  expected_code=$1
  shift
  code=0
  "$PROGRAM" "$@" > out 2> err || code=$?
  if [ "$code" != "$expected_code" ]; then
    echo "$*: expected exit code $expected_code, but got $code: $(cat err)"
    exit 1
  fi
}

expect_text() {
  grep -qF -- "$2" "$1" || { echo "expected '$2' in $1, but got: $(cat "$1")"; exit 1; }
}

# A plan's listing packs to the same file again.
expect_exit 0 pack "$samples/petrel.txt" --out petrel.bay
expect_exit 0 slots petrel.bay
mv out listing.txt
expect_exit 0 pack listing.txt --out again.bay
cmp petrel.bay again.bay

expect_exit 0 compare petrel.bay
expect_text out 'agree on 14 filled slots'

expect_exit 0 stacks petrel.bay
expect_text out '9 boxes in 14 slots'
expect_exit 0 lifts petrel.bay
expect_text out 'DEHAM: 3 boxes to discharge, 2 to lift aside, 2 covers to open'

# Problems are reported even if nobody reads the lists.
grep -v '^030004' listing.txt > flawed.txt
expect_exit 1 pack flawed.txt --out flawed.bay
"$PROGRAM" lifts flawed.bay 2> err | true
expect_text err 'unmatched half'

# Output that can't be written has its own exit code, and the problems are still reported.
if [ -w /dev/full ]; then
  code=0
  "$PROGRAM" lifts flawed.bay > /dev/full 2> err || code=$?
  test $code = 3
  expect_text err 'unmatched half'
  expect_text err 'the output is incomplete'
fi

# The plan on departure never replaces the plan on arrival, under any name.
ln -s petrel.bay link.bay
expect_exit 2 depart petrel.bay --out link.bay
cmp petrel.bay again.bay

# A plan can go to standard output, unless that leads to a file which holds something else.
"$PROGRAM" pack listing.txt --out /dev/stdout | cmp - petrel.bay
expect_exit 0 pack listing.txt --out /dev/stdout
cmp out petrel.bay
expect_exit 0 pack listing.txt --out /dev/null
echo 'my notes' > notes.txt
code=0
"$PROGRAM" pack listing.txt --out /dev/stdout >> notes.txt 2> err || code=$?
test $code = 2
expect_text err "isn't a plan file"
test "$(cat notes.txt)" = 'my notes'

# A named pipe is refused without waiting to read it.
mkfifo pipe
expect_exit 3 pack listing.txt --out pipe

# A damaged plan is replaced, even if it's too large to be read as one.
{ cat petrel.bay; head -c 3000000 /dev/zero; } > padded.bay
expect_exit 0 pack listing.txt --out padded.bay
cmp padded.bay petrel.bay

# The plan on departure is saved even if the return list can't be printed.
if [ -w /dev/full ]; then
  code=0
  "$PROGRAM" depart petrel.bay --out next.bay > /dev/full 2> err || code=$?
  test $code = 3
  expect_text err 'the output is incomplete'
  expect_exit 0 slots next.bay
  expect_text out 'voyage DEHAM DKAAR'
fi

head -c 100 petrel.bay > cut.bay
expect_exit 2 slots cut.bay
expect_text err 'cut short'

# No command reads to the end of something that's far too large to be a plan.
for command in slots stacks lifts depart compare 'compare --against petrel.bay' 'compare petrel.bay --against'; do
  { head -c 20000000 /dev/zero 2> /dev/null && touch all_read; } | expect_exit 2 $command /dev/stdin
  if [ -e all_read ]; then
    echo "$command: read all 20 MB"
    exit 1
  fi
  expect_text err 'too large to be a plan file'
done

expect_exit 0 --help
expect_text out usage
