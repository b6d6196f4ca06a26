#!/bin/sh
# Trims README.md's demo, and then a million rows: at once, and with real kills and edits on the way.
set -eu
export LC_ALL=C

# Prints the jumps and the free pages.
counts() { "$PROGRAM" map "$1" | tr -d , | awk 'NR == 1 { print $1, $12 }'; }

"$PROGRAM" create demo
awk 'BEGIN { for (i = 1; i <= 5000; i++) printf "put\t%05d\t%080d\n", i * i * i % 99989, i }' |
  "$PROGRAM" apply demo
test "$("$PROGRAM" defrag demo --trim | tail -n 2)" = "gave back 52 pages (212,992 bytes)
wrote 311 pages in 9 steps; finished"
test "$(wc -c < demo)" -eq $((124 * 4096))

"$PROGRAM" create tree
awk 'BEGIN { srand(3); for (i = 0; i < 1000000; i++) printf "put\t%09d\t%020d\n", rand() * 1e9, i }' |
  "$PROGRAM" apply tree
"$PROGRAM" scan tree > expected
cp tree whole

"$PROGRAM" defrag whole --spare 256 --pause 0s --trim --keep 500 > report
test "$(counts whole)" = "0 500"
"$PROGRAM" scan whole | cmp - expected

# With the repacking done, the kills and the edits come during the trim.
"$PROGRAM" defrag tree --spare 256 --pause 0s > report
for delay in 0.01 0.02 0.03 0.05; do
  "$PROGRAM" defrag tree --trim --spare 1 --pause 10ms > /dev/null &
  sleep "$delay"
  kill -9 $! 2> /dev/null || true
  wait $! 2> /dev/null || true
  "$PROGRAM" scan tree | cmp - expected
done

"$PROGRAM" defrag tree --trim --spare 1 --pause 10ms > report &
run=$!
for i in $(seq 10 29); do
  "$PROGRAM" put tree "new$i" "$i"
  printf 'new%s\t%s\n' "$i" "$i" >> expected
done
wait $run
"$PROGRAM" scan tree | cmp - expected
test "$(counts tree | cut -d ' ' -f 2)" -eq 0
