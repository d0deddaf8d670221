#!/bin/sh
# Sorts 10,000 lines of 50 KB that are all key, on 100 nodes, which should take seconds.
set -eu

# Prints lines with a number in front of the padding or behind it. A step of 1 is in order.
lines() {
  awk -v side="$1" -v count="$2" -v step="$3" 'BEGIN {
    for (padding = "x"; length(padding) < 50000; ) padding = padding padding
    padding = substr(padding, 1, 50000)
    for (i = 0; i < count; i++) {
      number = sprintf("%05d", i * step % count)
      if (side == "front") print number, padding; else print padding, number
    }
  }'
}

check() {
  nodes="200$(printf ',200%.0s' $(seq 99))"
  sorted=$(lines "$@" 7919 | timeout 40 "$PROGRAM" --nodes "$nodes" --show records | cksum)
  [ "$sorted" = "$(lines "$@" 1 | cksum)" ] || { echo "wrong or too slow: $1"; exit 1; }
}

check front 10000

# These differ only at their ends, so each comparison has to read them whole.
check back 1500
