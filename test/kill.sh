#!/bin/sh
# Kills real runs at random moments, and edits the tree while another is under way.
set -eu
export LC_ALL=C

awk 'BEGIN { srand(2); for (i = 0; i < 30000; i++) printf "%d-%d\t%060d\n", rand() * 1e6, i, i }' > rows
"$PROGRAM" create tree
awk '{ print "put\t" $0 }' rows | "$PROGRAM" apply tree
sort rows > expected
cp tree budgeted

# Takes the file, and any more options.
kill_run() {
  "$PROGRAM" defrag "$@" --spare 1 --pause 0s > /dev/null &
  sleep "$delay"
  kill -9 $! 2> /dev/null || true
  wait $! 2> /dev/null || true
  "$PROGRAM" scan "$1" | cmp - expected
}

for delay in 0.005 0.007 0.009 0.011 0.013 0.016 0.019 0.022 0.026 0.03; do
  kill_run tree
  kill_run budgeted --budget 300

  # This one has to pay for undoing whatever that left half done.
  "$PROGRAM" defrag budgeted --budget 40 > report
  test "$(awk '/^wrote/ { print $2 }' report)" -le 40
done

"$PROGRAM" scan budgeted | cmp - expected

"$PROGRAM" defrag tree --spare 4 > report &
run=$!
for i in $(seq 40); do
  "$PROGRAM" put tree "$((i * 24007))-new" "$i"
  printf '%s\t%s\n' "$((i * 24007))-new" "$i" >> rows
done
wait $run

grep -q '; finished' report
sort rows > expected
"$PROGRAM" scan tree | cmp - expected
