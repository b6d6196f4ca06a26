#!/bin/sh
# Purges 60% of a million rows, and gives their pages back: at once, over several nights, and with
# real kills and edits on the way.
set -eu
export LC_ALL=C

# Prints the jumps, the free pages and all the pages.
counts() { "$PROGRAM" map "$1" | tr -d , | awk 'NR == 1 { print $1, $12, $14 }'; }

expect_shrunk() {
  test "$(counts "$1")" = "0 0 $pages_in_use"
  test "$(wc -c < "$1")" -eq $((pages_in_use * 4096))
  test "$("$PROGRAM" scan "$1" | cksum)" = "$rows"
}

"$PROGRAM" create purged
awk 'BEGIN { for (i = 0; i < 1000000; i++) printf "put\t%07d\t%020d\n", i, i }' | "$PROGRAM" apply purged
"$PROGRAM" defrag purged --spare 256 --pause 0s > report
awk 'BEGIN { for (i = 0; i < 600000; i++) printf "delete\t%07d\n", i }' | "$PROGRAM" apply purged
rows=$("$PROGRAM" scan purged | cksum)
set -- $(counts purged)
pages_in_use=$(($3 - $2))

cp purged tree
"$PROGRAM" shrink tree
expect_shrunk tree

cp purged tree
for night in $(seq 10); do
  "$PROGRAM" shrink tree --budget 1500 > report
  test "$(awk '/^wrote/ { print $2 }' report | tr -d ,)" -le 1500
  if grep -q '; finished$' report; then break; fi
done
test "$night" -gt 1
expect_shrunk tree

cp purged tree
for delay in 0.005 0.008 0.011 0.015 0.02 0.03; do
  "$PROGRAM" shrink tree --spare 2 --pause 0s > /dev/null &
  sleep "$delay"
  kill -9 $! 2> /dev/null || true
  wait $! 2> /dev/null || true
  test "$("$PROGRAM" scan tree | cksum)" = "$rows"
done
"$PROGRAM" shrink tree > report
expect_shrunk tree

cp purged tree
"$PROGRAM" scan tree > expected
"$PROGRAM" shrink tree > report &
shrink=$!
for i in $(seq 10 49); do
  "$PROGRAM" put tree "new$i" "$i"
  printf 'new%s\t%s\n' "$i" "$i" >> expected
done
wait $shrink
"$PROGRAM" scan tree | cmp - expected
test "$(counts tree | cut -d ' ' -f 2)" -eq 0
