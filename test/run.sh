#!/bin/sh
# Compares the built program, $PROGRAM, with the system's stable sort.
set -eu

awk 'BEGIN { srand(1); for (i = 0; i < 1000; i++) printf "k%d\t%d\n", rand() * 50, i }' > in
LC_ALL=C sort -s -t "$(printf '\t')" -k1,1 in > expected
"$PROGRAM" in > out
cmp expected out
