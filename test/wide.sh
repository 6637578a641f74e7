#!/bin/sh
# Runs the built program on long flat lists with splits, which take the most turns to untangle.
set -eu

# Lists this many brands on each side in different orders, and splits one in every so many.
try() {
  awk -v count="$1" -v every="$2" 'BEGIN {
    print "old,new" > "links.csv"
    for (n = 0; n < count; n++) {
      print "Old " n > "old.txt"
      print "New " n * 7919 % count > "new.txt"
      print "Old " n ",New " n > "links.csv"
      seed = (seed * 16807 + 1) % 2147483647
      if (n % every == 0) print "Old " n ",New " seed % count > "links.csv"
    }
  }'

  # Each run needs 10 to 20 seconds of processor time.
  (ulimit -t 90; "$PROGRAM" old.txt new.txt links.csv -o wide.svg 2> summary) ||
    { echo "$1 brands, with 1 in $2 split, weren't drawn in time"; exit 1; }

  # The search has to get somewhere too: at least nine crossings in ten are gone.
  tr -d , < summary | awk '{ exit !($1 * 10 < $5) }' || { cat summary; exit 1; }
}

try 20000 2
try 300000 20
