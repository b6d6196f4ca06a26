#!/bin/sh
# Checks the built program against sort, with bytes that aren't text.
set -eu
export LC_ALL=C

awk 'BEGIN { srand(1); for (i = 0; i < 20000; i++) printf "%d-%d\t\377%d\n", rand() * 1e6, i, i }' > rows
"$PROGRAM" create tree
awk '{ print "put\t" $0 }' rows | "$PROGRAM" apply tree
sort rows > expected
"$PROGRAM" scan tree | cmp - expected

key=$(printf 'k\376')
"$PROGRAM" put tree "$key" value
test "$("$PROGRAM" scan tree | tail -n 1)" = "$(printf 'k\376\tvalue')"

# A scan can feed edits to its own file.
"$PROGRAM" scan tree | awk -F '\t' '{ print "delete\t" $1 }' | "$PROGRAM" apply tree
test "$("$PROGRAM" check tree)" = "ok: 0 rows"
