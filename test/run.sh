#!/bin/sh
# Tries the built program, $PROGRAM, on real files. It runs in an empty folder.
set -eu

header=asset,date,life,cost,salvage,rate

# Fails unless the second argument is the same as the third.
expect() {
  [ "$2" = "$3" ] || { echo "$1: expected '$3', but got '$2'"; exit 1; }
}

printf '%s\n' "$header" 'Press,2024-01-01,5,10000,0,40%' > small.csv
"$PROGRAM" small.csv > out
expect 'the textbook case' "$(awk '/^20/ { printf "%s ", $(NF - 1) }' out)" \
  '4,000.00 2,400.00 1,440.00 1,080.00 1,080.00 '

code=0
"$PROGRAM" missing.csv 2> err || code=$?
expect 'the exit code for a missing file' "$code" 2

# A large register, in which every schedule has 21 years and the same salvage.
awk -v header="$header" 'BEGIN {
  print header
  for (i = 0; i < 50000; i++) printf "A%d,2000-%02d-01,20,%d.37,12.34,%d%%\n", i, i % 11 + 2, 100 + i, i % 60
}' > large.csv
"$PROGRAM" large.csv > out
expect 'schedules that end at salvage' "$(grep -c '^2020 .* 12\.34$' out)" 50000

# A line break in its very last row still stops every schedule.
printf '"Van\nblue",2000-01-01,20,100,0,40%%\n' >> large.csv
code=0
"$PROGRAM" large.csv > out 2> err || code=$?
expect 'the exit code and output for a line break in a cell' "$code$(cat out)" 1
expect 'the line of that cell' "$(cut -d : -f 2 err)" ' line 50002'

# The largest cost over the whole calendar, with its life revised in every month.
awk -v header="$header" 'BEGIN {
  print header
  print "A,0000-01-01,10000,92233720368547758.07,0.01,0.05%"
  for (m = 0; m < 119999; m++) printf "A,%04d-%02d-01,%dm,,,\n", m / 12, m % 12 + 1, 120000 - m % 2
}' > longest.csv
"$PROGRAM" longest.csv > out
expect 'the end of the longest life' "$(tail -n 1 out | awk '{ print $1, $NF }')" '9999 0.01'

"$PROGRAM" --year 9999 longest.csv > out
expect 'the last year of the longest life' "$(awk '/^Total/ { print $6 }' out)" 0.01

# A large register of the largest cost, half of which is scrapped halfway through its life.
awk -v header="$header" 'BEGIN {
  print header ",proceeds"
  for (i = 0; i < 50000; i++) {
    if (i % 2) printf "A%d,2010-01-01,,,,,0\n", i
    printf "A%d,2000-01-01,20,92233720368547758.00,0,0%%,\n", i
  }
}' > scrapped.csv
"$PROGRAM" scrapped.csv > out
expect 'disposals at a loss' "$(grep -c '^Disposed .* a loss of 46,116,860,184,273,879\.00$' out)" 25000
"$PROGRAM" --year 2010 scrapped.csv > out
expect 'rows in the year report' "$(grep -c '^A[0-9]' out)" 50000
expect 'the total opening value and gain' "$(awk '/^Total/ { print $2, $8 }' out)" \
  '2,305,843,009,213,693,950,000.00 -1,152,921,504,606,846,975,000.00'

# In whole units, each asset's last year is 4,611,686,018,427,387.90 to the cent.
"$PROGRAM" --year 2019 --whole scrapped.csv > out
expect 'rows in whole units' "$(grep -c '^A[0-9]' out)" 25000
expect 'the total depreciation and closing value in whole units' \
  "$(awk '/^Total/ { print $4, $6 }' out)" '115,292,150,460,684,700,000 0'
