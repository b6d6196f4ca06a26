#!/bin/sh
# Gives budgets to runs on an index that was put in order, and has had a few more rows since.
set -eu

add_rows() {
  awk -v from="$1" -v to="$2" \
    'BEGIN { for (i = from; i <= to; i++) printf "put\t%06d\t%080d\n", i * i % 999983, i }' |
    "$PROGRAM" apply tree
}

jumps() { "$PROGRAM" map "$1" | awk 'NR == 1 { print $1 }' | tr -d ,; }

expect_fewer_jumps() {
  before=$(jumps copy)
  "$PROGRAM" defrag copy --budget "$1" > report
  echo "--budget $1: from $before jumps to $(jumps copy)"
  test "$(jumps copy)" -lt "$before"
  test "$("$PROGRAM" scan copy | cksum)" = "$rows"
}

"$PROGRAM" create tree
add_rows 1 50000
"$PROGRAM" defrag tree > report
test "$(jumps tree)" = 0
add_rows 50001 54000
test "$(jumps tree)" = 252
rows=$("$PROGRAM" scan tree | cksum)

for budget in 500 1000 2000; do
  cp tree copy
  expect_fewer_jumps "$budget"
done

cp tree copy
"$PROGRAM" defrag copy > report
test "$(jumps copy)" -le 8

# Each night's run helps, until there's at most a jump for each of the 42 ranges.
cp tree copy
for night in $(seq 10); do
  expect_fewer_jumps 500
  if grep -q '; finished$' report; then break; fi
done

test "$(jumps copy)" -le 42
"$PROGRAM" defrag copy > report
grep -q '^wrote 0 pages in 0 steps; finished$' report
