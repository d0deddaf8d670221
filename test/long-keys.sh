#!/bin/sh
# Sorts 10,000 lines of 50 KB that are all key, on 100 nodes, which should take seconds.
set -eu

# Prints the lines, with a number in front of the padding or behind it. A step of 1 is in order.
lines() {
  awk -v side="$1" -v step="$2" 'BEGIN {
    for (padding = "x"; length(padding) < 50000; ) padding = padding padding
    padding = substr(padding, 1, 50000)
    for (i = 0; i < 10000; i++) {
      number = sprintf("%05d", i * step % 10000)
      if (side == "front") print number, padding; else print padding, number
    }
  }'
}

check() {
  nodes="200$(printf ',200%.0s' $(seq 99))"
  sorted=$(lines "$1" 7919 | timeout "$2" "$PROGRAM" --nodes "$nodes" --show records | cksum)
  [ "$sorted" = "$(lines "$1" 1 | cksum)" ] || { echo "wrong or too slow: $1"; exit 1; }
}

check front 40

# These differ only at their ends, so each comparison has to read them whole.
check back 120
