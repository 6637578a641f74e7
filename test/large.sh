#!/bin/sh
# Runs the built program on a store with 50,000 lowest categories, and on a very deep tree.
set -eu

awk 'function section(n) { return "D" int(n / 2000) " > A" int(n / 200) " > S" int(n / 10) }
BEGIN {
  print "old,new" > "links.csv"
  for (n = 0; n < 50000; n++) {
    from = section(n) " > Item " n
    print from > "old.txt"
    if (n % 500 == 7) continue
    to = section(n % 97 == 0 ? n * 7919 % 50000 : n) " > Item " n
    print to > "unsorted.txt"
    print from "," to > "links.csv"
  }
}'
sort -r unsorted.txt > new.txt
"$PROGRAM" old.txt new.txt links.csv -o large.svg 2> summary

dropped=$(grep -c '>no destination<' large.svg)
[ "$dropped" = 100 ] || { echo "$dropped of the 100 dropped categories are drawn"; exit 1; }

# Counts the crossings from the ends of the curves, as the swaps that an insertion sort makes.
counted=$(sed -n 's/.* d="M [0-9]* \([0-9]*\) C [0-9 ]* \([0-9]*\)".*/\1 \2/p' large.svg |
  sort -n -k1,1 -k2,2 |
  awk '{
    for (at = NR; at > 1 && ends[at - 1] > $2; at--) { ends[at] = ends[at - 1]; swaps++ }
    ends[at] = $2 + 0
  } END { printf "%d", swaps }')
reported=$(cut -d ' ' -f 1 summary | tr -d ,)
[ "$counted" -gt 0 ]
[ "$counted" = "$reported" ] || { echo "$reported were reported, but $counted are drawn"; exit 1; }

awk 'BEGIN { for (n = 0; n < 2000; n++) printf "S > "; print "a" }' > deep.txt
echo old,new > none.csv
"$PROGRAM" deep.txt deep.txt none.csv -o deep.svg
grep -q '>no destination<' deep.svg
