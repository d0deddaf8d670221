#!/bin/sh
# Sorts a million records by two keys, which should take seconds, and compares them with the system's
# stable sort. That takes a missing number for 0, so none is missing here.
set -eu

printf 'order\tcountry\tamount\n' > in
cp in expected
awk 'BEGIN {
  srand(1)
  for (i = 0; i < 1000000; i++) {
    amount = rand() < 0.3 ? (rand() < 0.5 ? "7" : "007.0") : sprintf("%.2f", rand() * 3000 - 1000)
    printf "%d\tc%d\t%s\n", i, rand() * 30, amount
  }
}' > rows
cat rows >> in
LC_ALL=C sort -s -t "$(printf '\t')" -k2,2 -k3,3nr rows >> expected

timeout 60 "$PROGRAM" in --nodes 500000,400000,300000,200000 --crash 2@60 \
  --header --key country --key amount:number:desc --show records > out
cmp expected out

# Numbers of a million digits, which differ only in the last.
long=$(head -c 1000000 /dev/zero | tr '\0' 9)
printf '%s\n' "-${long}1" "-${long}0" "0.${long}" "0.${long}1" "${long}0" "${long}1" > expected
tac expected | timeout 60 "$PROGRAM" --nodes 4,4 --key 1:number --show records > out
cmp expected out
