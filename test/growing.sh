#!/bin/sh
# Runs with the default options on an index that keeps growing. Once it has used up the pages that
# the first run freed, some ranges fit in no hole.
set -eu
export LC_ALL=C

puts() {
  awk -v from="$1" -v to="$2" \
    'BEGIN { for (i = from; i <= to; i++) printf "put\t%07d\t%079d\n", i * i % 9999991, i }'
}

deletes() {
  awk -v from="$1" -v to="$2" \
    'BEGIN { for (i = from; i <= to; i++) printf "delete\t%07d\n", i * i % 9999991 }'
}

# Prints the jumps, the leaves, the free pages and all the pages, from one line of the report.
counts() { tr -d , < report | awk -v line="$1:" '$1 == line { print $2, $9, $13, $15 }'; }

"$PROGRAM" create tree
puts 1 200000 | "$PROGRAM" apply tree

runs_without_room=0
for night in $(seq 0 27); do
  {
    puts $((200001 + night * 6000)) $((206000 + night * 6000))
    deletes $((1 + night * 3000)) $((3000 + night * 3000))
  } | "$PROGRAM" apply tree
  "$PROGRAM" defrag tree --pause 0s > report
  set -- $(counts before) $(counts after)
  echo "night $night: from $1 jumps to $5, and from $4 pages to $8"

  # Lacking room doesn't make a run give up, or grow the file by more than the spares and a few
  # branches. It leaves under one jump for each 32 leaves.
  test "$5" -le "$1"
  test $(($5 * 32)) -lt "$6"
  test "$8" -le $(($4 + 16 + 3))

  if grep -Eq '; finished, but found no room for [0-9]+ ranges?$' report; then
    runs_without_room=$((runs_without_room + 1))
  else
    grep -q '; finished$' report
  fi
done

test "$runs_without_room" -gt 0

# What's left stays as it is, until there are enough spare pages for it.
bytes=$(cksum < tree)
"$PROGRAM" defrag tree > report
grep -q '^wrote 0 pages in 0 steps; finished, but found no room' report
test "$(cksum < tree)" = "$bytes"
"$PROGRAM" defrag tree --spare 200 > report
grep -q '; finished$' report

expected=$(puts 84001 368000 | cut -f 2- | sort | cksum)
test "$("$PROGRAM" scan tree | cksum)" = "$expected"
