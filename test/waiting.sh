#!/bin/sh
# A tick on which the nodes only wait has to be cheap, however many runs the input has. Each sort
# here takes a second or two, and would take many minutes if every tick went through the runs.
set -eu

seq -w 100000 > in

check() {
  timeout 30 "$PROGRAM" in --batch 1 --show records "$@" > out ||
    { echo "exit code $? (124 is too slow) with: $*"; exit 1; }
  cmp in out || { echo "wrong output with: $*"; exit 1; }
}

# Whichever node is out, and however, the others finish what they can and wait for its room.
for outage in --crash --cut-off; do
  for node in 0 1; do
    check --nodes 70000,70000 "$outage" "$node@30..1000000"
  done
done

# Here batches are still wanted while the nodes wait, for a slow network or a slow one that's lossy.
check --nodes 70000,70000 --delay 50000
check --nodes 70000,70000 --delay 5000 --loss 50
