#!/bin/sh
# Builds the command, and runs it on ten years of daily work and sales by a team of 30.
set -eu

scratch=$(mktemp -d)
trap 'rm -rf "$scratch"' EXIT
PROGRAM=$scratch/revshare
stet build src/revshare/main.stet -o "$PROGRAM"
cd "$scratch"

awk 'BEGIN {
  print "2020-01-01 product Game\n2020-01-01 product Cellar"
  for (p = 0; p < 30; p++) print "2020-01-01 join P" p, 20 + p
  for (day = 0; day < 3360; day++) {
    date = sprintf("%d-%02d-%02d", 2020 + day / 336, 1 + int(day / 28) % 12, 1 + day % 28)
    for (p = 0; p < 30; p++) print date, "work P" p, ((day + p) % 3 ? "Game" : "Cellar"), "7.25"
    print date, "wages P" day % 30, "Game 500"
    print date, "expense P" day % 30, "Cellar 70"
    print date, "sale 1001 Game=15 Cellar=5"
  }
}' > journal

# Checks that the lines of `out` that match a pattern end in amounts that add up to all the sales.
expect_all_paid() {
  paid=$(tr -d , < out | awk "/$1/"' { sum += $NF } END { printf "%d", sum }')
  [ "$paid" -eq $((3360 * 1001)) ] || { echo "the lines that match $1 add up to $paid"; exit 1; }
}

"$PROGRAM" receipts journal > out
expect_all_paid ' P[0-9]'

"$PROGRAM" statements journal > out
expect_all_paid '^Paid from receipts'

# A report that couldn't be written mustn't pass for a complete one.
if [ -w /dev/full ]; then
  code=0
  "$PROGRAM" statements journal > /dev/full 2> complaint || code=$?
  [ "$code" -eq 3 ] || { echo "lost output gave the exit code $code"; exit 1; }
fi
