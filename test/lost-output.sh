#!/bin/sh
# Records that couldn't be written are never passed off as a finished sort.
set -eu

if [ -c /dev/full ]; then
  code=0
  echo k | "$PROGRAM" --nodes 9 > /dev/full 2> err || code=$?
  [ "$code" = 3 ] || { echo "exit code $code when the output was lost"; exit 1; }
fi
