#!/bin/sh
# Defragments a million randomly inserted rows, first within a budget and then completely.
set -eu

"$PROGRAM" create tree
awk 'BEGIN { srand(3); for (i = 0; i < 1000000; i++) printf "put\t%09d\t%020d\n", rand() * 1e9, i }' |
  "$PROGRAM" apply tree
rows=$("$PROGRAM" scan tree | cksum)
size=$(wc -c < tree)
cp tree whole

"$PROGRAM" defrag tree --budget 5000 > report
written=$(awk '/^wrote/ { print $2 }' report | tr -d ,)
test "$written" -gt 4900
test "$written" -le 5000
test "$("$PROGRAM" scan tree | cksum)" = "$rows"

"$PROGRAM" defrag whole --spare 64 > report
grep -q '^after: 0 jumps .* 89% full' report
test "$("$PROGRAM" scan whole | cksum)" = "$rows"

# The file has grown by the spare pages, and at most a few branches.
test "$(wc -c < whole)" -le $((size + (64 + 3) * 4096))

bytes=$(cksum < whole)
"$PROGRAM" defrag whole > report
grep -q '^wrote 0 pages' report
test "$(cksum < whole)" = "$bytes"
