#!/bin/sh
# Compares the built program, $PROGRAM, with the system's stable sort.
set -eu

# Half of the records have the same key.
awk 'BEGIN {
  srand(1)
  for (i = 0; i < 300000; i++) printf "k%d\t%d\n", rand() < 0.5 ? 500 : rand() * 1000, i
}' > in
LC_ALL=C sort -s -t "$(printf '\t')" -k1,1 in > expected

check() {
  "$PROGRAM" in --show records "$@" > out
  cmp expected out || { echo "wrong output with: $*"; exit 1; }
}

check --nodes 140000,90000,60000,30000
check --nodes 140000,120000,90000,60000,50000 --crash 0@60 --crash 3@90..200 --loss 30
check --nodes 150100,100100,50100 --batch 100 --samples 2 --cut-off 1@50..150
check --nodes "10$(printf ',3600%.0s' $(seq 100))"
