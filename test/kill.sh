#!/bin/sh
# Kills real runs at random moments, and edits the tree while another is under way.
set -eu
export LC_ALL=C

awk 'BEGIN { srand(2); for (i = 0; i < 30000; i++) printf "%d-%d\t%060d\n", rand() * 1e6, i, i }' > rows
"$PROGRAM" create tree
awk '{ print "put\t" $0 }' rows | "$PROGRAM" apply tree
sort rows > expected

for delay in 0.005 0.007 0.009 0.011 0.013 0.016 0.019 0.022 0.026 0.03; do
  "$PROGRAM" defrag tree --spare 1 --pause 0s > /dev/null &
  sleep "$delay"
  kill -9 $! 2> /dev/null || true
  wait $! 2> /dev/null || true
  "$PROGRAM" scan tree | cmp - expected
done

"$PROGRAM" defrag tree --spare 4 > report &
run=$!
for i in $(seq 40); do
  "$PROGRAM" put tree "$((i * 24007))-new" "$i"
  printf '%s\t%s\n' "$((i * 24007))-new" "$i" >> rows
done
wait $run

grep -q '; finished' report
sort rows > expected
"$PROGRAM" scan tree | cmp - expected
