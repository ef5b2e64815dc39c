#!/bin/sh
# Tries the built program, $PROGRAM, on real files. It runs in an empty folder.
set -eu

header=asset,date,life,cost,salvage,rate

# Fails unless the second argument is the same as the third.
expect() {
  [ "$2" = "$3" ] || { echo "$1: expected '$3', but got '$2'"; exit 1; }
}

printf '%s\n' "$header" 'Press,2024-01-01,5,10000,0,40%' > small.csv
"$PROGRAM" small.csv > out
expect 'the textbook case' "$(awk '/^20/ { printf "%s ", $(NF - 1) }' out)" \
  '4,000.00 2,400.00 1,440.00 1,080.00 1,080.00 '

code=0
"$PROGRAM" missing.csv 2> err || code=$?
expect 'the exit code for a missing file' "$code" 2

# A large register, in which every schedule has 21 years and the same salvage.
awk -v header="$header" 'BEGIN {
  print header
  for (i = 0; i < 50000; i++) printf "A%d,2000-%02d-01,20,%d.37,12.34,%d%%\n", i, i % 11 + 2, 100 + i, i % 60
}' > large.csv
"$PROGRAM" large.csv > out
expect 'schedules that end at salvage' "$(grep -c '^2020 .* 12\.34$' out)" 50000

# The largest cost over the whole calendar, with its life revised in every month.
awk -v header="$header" 'BEGIN {
  print header
  print "A,0000-01-01,10000,92233720368547758.07,0.01,0.05%"
  for (m = 0; m < 119999; m++) printf "A,%04d-%02d-01,%dm,,,\n", m / 12, m % 12 + 1, 120000 - m % 2
}' > longest.csv
"$PROGRAM" longest.csv > out
expect 'the end of the longest life' "$(tail -n 1 out | awk '{ print $1, $NF }')" '9999 0.01'
