#!/bin/sh
# Repacks rows whose keys are so long that a branch holds four, and a third of the file is branches.
set -eu

for keys in 5000 50000; do
  rm -f tree
  "$PROGRAM" create tree
  seq "$keys" -1 1 | awk '{ printf "put\t%01000d\t\n", $1 }' | "$PROGRAM" apply tree
  rows=$("$PROGRAM" scan tree | cksum)
  before=$(($(wc -c < tree) / 4096))

  "$PROGRAM" defrag tree --trim --pause 0s > report
  after=$(($(wc -c < tree) / 4096))
  echo "$keys keys: from $before pages to $after"
  test "$after" -le $((before + 100))
  grep -q '^after: 0 jumps' report
  test "$("$PROGRAM" scan tree | cksum)" = "$rows"
done
