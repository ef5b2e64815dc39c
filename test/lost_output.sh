#!/bin/sh
# Checks that the built program, $PROGRAM, never exits with 0 when some of its output was lost.
set -eu

if [ ! -w /dev/full ]; then
  echo 'this system has no /dev/full' > "$SKIP_FILE"
  exit 0
fi

# Fails unless the second argument is the same as the third.
expect() {
  [ "$2" = "$3" ] || { echo "$1: expected '$3', but got '$2'"; exit 1; }
}

# One asset fits in the output buffer, and is only lost at the end. Many are lost on the way.
for count in 1 5000; do
  awk -v count="$count" 'BEGIN {
    print "asset,date,life,cost,salvage,rate"
    for (i = 0; i < count; i++) printf "A%d,2024-01-01,5,10000,0,40%%\n", i
  }' > assets.csv

  code=0
  "$PROGRAM" assets.csv > /dev/full 2> err || code=$?
  expect "the exit code for $count assets on a full disk" "$code" 3
  expect "the message for $count assets on a full disk" "$(cat err)" \
    'depreciate: the output is incomplete: "standard output": the disk is full'

  code=0
  "$PROGRAM" assets.csv >&- 2> err || code=$?
  expect "the exit code for $count assets with no standard output" "$code" 3

  code=0
  "$PROGRAM" --year 2024 assets.csv > /dev/full 2> err || code=$?
  expect "the exit code for a year report of $count assets on a full disk" "$code" 3
done

for option in --help -h; do
  code=0
  "$PROGRAM" "$option" > /dev/full 2> err || code=$?
  expect "the exit code for $option on a full disk" "$code" 3
  expect "the message for $option on a full disk" "$(cat err)" \
    'depreciate: the output is incomplete: "standard output": the disk is full'

  code=0
  "$PROGRAM" "$option" >&- 2> err || code=$?
  expect "the exit code for $option with no standard output" "$code" 3
done

code=0
"$PROGRAM" --unknown > /dev/full 2> err || code=$?
expect 'the exit code for a wrong command line on a full disk' "$code" 2
