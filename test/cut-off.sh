#!/bin/sh
# Whichever node is cut off, and whenever it's back, each of the other three keeps a fair share.
# Around tick 70, it comes back just as each side is giving up on the other.
set -eu

seq -w 100000 > in

for node in 0 1 2 3; do
  for end in 50 68 70 72 100 150 200 1000; do
    "$PROGRAM" in --nodes 100000,100000,100000,100000 --cut-off "$node@30..$end" --seed "$end" \
      --show summary > out
    fair=$(tr -d , < out | awk -v node="$node" '$2 == 100000 && NF == 6 && $1 != node && $4 >= 20000' | wc -l)
    [ "$fair" = 3 ] || { echo "uneven shares with --cut-off $node@30..$end"; cat out; exit 1; }
  done
done
