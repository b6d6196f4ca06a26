#!/bin/sh
# Gives each command that prints an output that can't be written.
set -eu

"$PROGRAM" create tree
"$PROGRAM" put tree key value

for command in "check tree" "map tree" "scan tree" "get tree key" "defrag tree" "shrink tree" --help; do
  code=0
  "$PROGRAM" $command > /dev/full 2> errors || code=$?
  echo "$command: exit $code"
  test "$code" -eq 3
  test "$(cat errors)" = 'leaforder: "standard output": the disk is full'
done
