#!/bin/sh
# A tick on which the nodes only wait has to be cheap, however many runs the input has. Each sort
# here takes a second or two, and would take many minutes if every tick went through the runs.
set -eu

seq -w 100000 > in

check() {
  timeout 30 "$PROGRAM" in --batch 1 --show records "$@" > out ||
    { echo "exit code $? (124 is too slow) with: $*"; exit 1; }
  cmp in out || { echo "wrong output with: $*"; exit 1; }
}

check --nodes 70000,70000 --crash 1@30..1000000
