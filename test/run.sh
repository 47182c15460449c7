#!/bin/sh
# Runs the built program, $PROGRAM, on logs far longer than any roast's, and on one that's refused.
set -e

# Writes 500,000 readings that gain $1 degrees each second. Every 100th is missing, and the
# temperature then starts again, so that a rate across a dropout would be far off.
long_log() {
  awk -v gain="$1" 'BEGIN {
    print "time,temperature,event\n0,,charge\n400050,,first crack"
    for (t = 0; t < 500000; t++) print t "," (t % 100 ? 90 + gain * (t % 100) : "")
  }'
}

long_log 1 > reference.csv
long_log 2 > batch.csv
"$PROGRAM" reference.csv batch.csv > out
test "$(grep -c 'unknown: both probes dropped out' out)" = 5000
test "$(grep -c 'faster by 60.0' out)" = 5001
test "$(grep -c 'slower' out)" = 0

# The last of the lowest readings is at 400,001 seconds, and the batch is 20 degrees up in half the
# time.
"$PROGRAM" reference.csv batch.csv --dry-end 110 | tr -s ' ' > out
grep -qx ' turning point ? ? ? ? ? ?' out
grep -qx ' dry end 6667:00 6666:50 -0:10 110.0 110.0 0.0' out

# Writes 500,000 readings that gain $1 degrees each second, with none missing.
unbroken_log() {
  awk -v gain="$1" 'BEGIN {
    print "time,temperature,event\n0,,charge\n400000,,first crack\n499999,,drop"
    for (t = 0; t < 500000; t++) printf "%d,%.4f\n", t, 90 + gain * t
  }'
}

unbroken_log 0.001 > unbroken.csv
unbroken_log 0.0015 | sed 's/^300000,.*/300000,/' > broken.csv
"$PROGRAM" unbroken.csv broken.csv --averages | tr -s ' ' > out
grep -qx ' turning point to dry end 0.1 0.1 0.0' out
grep -qx ' dry end to first crack 0.1 ? ?' out
grep -qx ' first crack to drop 0.1 0.1 0.0' out

grep -v charge batch.csv > uncharged.csv
code=0
"$PROGRAM" reference.csv uncharged.csv > out 2> err || code=$?
test "$code" = 1
grep -q "uncharged.csv is refused: charge isn't marked" err
