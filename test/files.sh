#!/bin/sh
# Sorts a million records in a thousand files, each with its header, which should take seconds.
set -eu

# Each record ends with its own file and line. Every other file has no line feed at its end.
awk 'BEGIN {
  srand(1)
  for (day = 0; day < 1000; day++) {
    name = sprintf("day%03d", day)
    printf "key\tplace" > name
    for (line = 2; line <= 1001; line++) {
      record = sprintf("k%d\t%s line %d", rand() < 0.5 ? 500 : rand() * 1000, name, line)
      printf "\n%s", record > name
      print record > "rows"
    }
    if (day % 2) printf "\n" > name
    close(name)
  }
}'
printf 'key\tplace\n' > expected
LC_ALL=C sort -s -t "$(printf '\t')" -k1,1 rows >> expected

# The files are open one at a time.
ulimit -n 100
run() { timeout 60 "$PROGRAM" day* --header --nodes 500000,400000,300000,200000 --crash 2@60 "$@"; }

run --show records > out
cmp expected out

# Every place in a heading or the timeline is the one that its record gives.
run --key key --key place --show summary > out
run --key key --key place --show timeline >> out
places=$(grep -o '(day' out | wc -l)
right=$(grep -o '"\(day[0-9]* line [0-9]*\)" (\1)' out | wc -l)
[ "$places" -ge 8 ] && [ "$right" = "$places" ] || { echo "$right of $places places are right"; exit 1; }
