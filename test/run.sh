#!/bin/sh
# Runs the built program, $PROGRAM, on the examples and on a large input. It starts in an empty
# folder.
set -eu
examples=$(dirname "$0")/../examples

plan() { "$PROGRAM" --lat 51.48 --lon -0.1 --date 2027-01-08 --zone Europe/London "$@"; }

# For a sketch that takes about a second.
quick_plan() {
  timeout 30 "$PROGRAM" --lat 51.48 --lon -0.1 --date 2027-01-08 --stars "$examples/stars.csv" \
    "$1" > out || { echo "$1 took too long, or failed"; exit 1; }
}

expect_text() {
  grep -qF -- "$2" "$1" || { echo "expected '$2' in $1, but got: $(head -n 60 "$1")"; exit 1; }
}

plan --stars "$examples/stars.csv" "$examples/garden.txt" "$examples/car-park.txt" > out
expect_text out 'Sirius      Garden      6h58m  20:17-03:14'
expect_text out 'Betelgeuse  Car park   10h35m  18:11-03:41'
expect_text out '20 |######### VVV        BB         SSSSSSSSS      || BB    PP  VVV ########|'

code=0
plan --stars "$examples/stars.csv" missing 2> err || code=$?
[ "$code" = 2 ]
expect_text err 'no such file or folder'

# A plan that can't be written out isn't passed off as complete.
if [ -w /dev/full ]; then
  code=0
  plan --stars "$examples/stars.csv" "$examples/garden.txt" > /dev/full 2> err || code=$?
  [ "$code" = 3 ]
  expect_text err 'the output is incomplete'
fi

# As many stars as the eye can see, from both example spots.
awk 'BEGIN {
  print "name,ra,dec"
  for (i = 0; i < 9000; i++) printf "Star %d,%dd,%.2f\n", i, i * 137 % 360, i / 50 - 90
}' > many.csv
plan --stars many.csv "$examples/garden.txt" "$examples/car-park.txt" > out
[ "$(sed -n '/^RECOMMENDED/,/^TRACKS/p' out | grep -c '^Star [0-9]')" = 9000 ]

# A running order for those stars has each of them once, takes under ten seconds, and is the same
# each time.
order_many() {
  timeout 10 "$PROGRAM" --lon 0 --date 2027-01-08 --stars many.csv "$@" > out \
    || { echo "the order for $* took too long, or failed"; exit 1; }
  grep -o 'Star [0-9][0-9]*' out > named
  [ "$(wc -l < named)" -eq 9000 ]
  [ "$(sort -u named | wc -l)" -eq 9000 ]
  [ "$(tail -n 1 out)" = 'This may not be the best order.' ]
}

order_many --lat 51.48 --each 5 "$examples/garden.txt" "$examples/car-park.txt"
mv out first
order_many --lat 51.48 --each 5 "$examples/garden.txt" "$examples/car-park.txt"
cmp first out

# A polar night can have a slot in every minute, and neither of these spots shows every star.
printf '45 |  ##|\n 0 |  ##|\n    0 180\n' > east.txt
printf '45 |##  |\n 0 |##  |\n    0 180\n' > west.txt
order_many --lat 89 --each 1 --move 1 east.txt west.txt
[ "$(grep -c '^[0-9][0-9]:' out)" = 1440 ]
[ "$(grep -c '(move)' out)" -le 10 ]

# Set times for every other star are kept, within the same ten seconds.
mv many.csv untimed.csv
awk -F, 'NR == 1 { print $0 ",at"; next }
  { printf "%s,%s\n", $0, NR % 2 ? "" : sprintf("%02d:%02d", NR * 487 % 1440 / 60, NR * 487 % 60) }
' untimed.csv > many.csv
order_many --lat 89 --each 1 --move 1 east.txt west.txt
awk -F ',|-[0-9:]*  +|  +' 'NR == FNR { at[$1] = $4; next }
  /^[0-9][0-9]:/ && at[$2] != "" { timed++; if ($1 != at[$2]) wrong++ }
  END { exit wrong || timed < 100 }
' many.csv out

# The night has 200 minutes to spare, so making way for each of these long slots nearly works.
awk 'BEGIN {
  print "name,ra,dec,minutes,at"
  for (i = 0; i < 9000; i++) printf "Star %d,%dd,80,%s\n", i, i % 360, i < 1240 ? "," : "240,21:00"
}' > many.csv
order_many --lat 89 --each 1 "$examples/garden.txt" "$examples/car-park.txt"
[ "$(grep -c '^[0-9][0-9]:' out)" = 1240 ]

# A panorama with cells of a tenth of a degree, and a row of lamps.
awk 'BEGIN {
  for (row = 899; row >= 0; row--) {
    printf "%2s |", row % 10 ? "" : row / 10
    for (c = 0; c < 3600; c++) printf "%s", row < 50 ? "#" : row == 100 && c % 10 == 0 ? "*" : " "
    print "|"
  }
  printf "    %-1800s%s\n", "N", "S"
}' > fine.txt
plan --stars "$examples/stars.csv" fine.txt > out
expect_text out 'Polaris     fine.txt   13h09m  17:33-06:41'

# A lit street, 5° high and all the way round, in cells of a tenth of a degree.
awk 'BEGIN {
  print "glare: 45"
  for (row = 50; row >= 0; row--) {
    printf "%2s |", row % 10 ? "" : row / 10
    for (c = 0; c < 3600; c++) printf "%s", row < 50 ? "*" : " "
    print "|"
  }
  printf "    %-1800s%s\n", "N", "S"
}' > street.txt
quick_plan street.txt
expect_text out 'Polaris     street.txt   13h09m  17:33-06:41'

# As many lamps as a row can hold, each with the widest glare. Any work for each pair of columns
# would take hours.
awk 'BEGIN {
  print "glare: 180"
  for (row = 1; row >= 0; row--) {
    printf "%2s |", row * 45
    for (c = 0; c < 1296000; c++) printf "%s", row ? " " : "*"
    print "|"
  }
  printf "    N"
  for (c = 1; c < 648000; c++) printf " "
  print "S"
}' > ring.txt
quick_plan ring.txt
expect_text out 'Polaris     none        -  hidden at every spot'
