#!/bin/sh
# Runs the built program on stores of 40 departments, where one category moves from each of the first
# 20 to the department 20 further on. No lines need cross, once each pair is side by side.
set -eu

# Gives each department this many sections, of this many categories each.
make_store() {
  awk -v size="$1" 'BEGIN {
    print "old,new" > "links.csv"
    for (d = 1; d <= 40; d++) for (s = 1; s <= size; s++) for (c = 1; c <= size; c++) {
      section = "D" d " > S" s " > "
      name = "C" d "." s "." c
      is_first = s == 1 && c == 1
      print section name > "old.txt"
      if (is_first && d > 20) print section "C" (d - 20) ".1.1" > "new.txt"
      if (!is_first || d > 20) print section name > "new.txt"
      print name "," name > "links.csv"
    }
  }'
}

expect_summary() {
  expected=$1
  shift
  "$PROGRAM" old.txt new.txt links.csv "$@" -o moves.svg 2> summary
  [ "$(cat summary)" = "$expected" ] || { echo "expected $expected, but got $(cat summary)"; exit 1; }
}

make_store 3
expect_summary "0 crossings, down from 3,390" --expand

make_store 10
expect_summary "0 crossings, down from 7,390"
expect_summary "0 crossings, down from 39,790" --expand
