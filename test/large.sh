#!/bin/sh
# Runs the built program on a store with 50,000 lowest categories: whole, for one department and for
# its changed links. Then runs it on a very deep tree.
set -eu

awk 'function section(n) { return "D" int(n / 2000) " > A" int(n / 200) " > S" int(n / 10) }
BEGIN {
  print "old,new" > "links.csv"
  for (n = 0; n < 50000; n++) {
    from = section(n) " > Item " n
    print from > "old.txt"
    if (n % 500 == 7) continue
    to = section(n % 97 == 0 ? n * 7919 % 50000 : n) " > Item " n
    print to > "unsorted.txt"
    print from "," to > "links.csv"
  }
}'
sort -r unsorted.txt > new.txt
"$PROGRAM" old.txt new.txt links.csv -o large.svg 2> summary

dropped=$(grep -c '>no destination<' large.svg)
[ "$dropped" = 100 ] || { echo "$dropped of the 100 dropped categories are drawn"; exit 1; }

# Counts the crossings from the ends of the curves, as the swaps that an insertion sort makes.
check_crossings() {
  counted=$(sed -n 's/.* d="M [0-9]* \([0-9]*\) C [0-9 ]* \([0-9]*\)".*/\1 \2/p' "$1" |
    sort -n -k1,1 -k2,2 |
    awk '{
      for (at = NR; at > 1 && ends[at - 1] > $2; at--) { ends[at] = ends[at - 1]; swaps++ }
      ends[at] = $2 + 0
    } END { printf "%d", swaps }')
  reported=$(cut -d ' ' -f 1 summary | tr -d ,)
  [ "$counted" -gt 0 ]
  [ "$counted" = "$reported" ] || { echo "$reported were reported, but $counted are drawn"; exit 1; }
}

check_crossings large.svg

"$PROGRAM" --only D3 old.txt new.txt links.csv -o department.svg 2> summary
check_crossings department.svg
grep -q '; showing 2,0[0-9][0-9] of 50,000 old categories and 2,0[0-9][0-9] of 49,900 new$' summary
dropped=$(grep -c '>no destination<' department.svg)
listed=$(grep -c '^<text.*"#c42b2b">D[0-9]' department.svg)
[ "$dropped $listed" = "4 96" ] || { echo "$dropped are drawn and $listed are listed"; exit 1; }
grep -q ', 100 with no destination (96 listed below)<' department.svg

"$PROGRAM" --changed old.txt new.txt links.csv -o changed.svg 2> summary
check_crossings changed.svg
moved=$(awk -F , 'NR > 1 && $1 != $2' links.csv | wc -l)
grep -q "; showing $moved of 50,000 old categories and $moved of 49,900 new\$" summary
drawn=$(grep -c '^<g><title>[a-z ]*: ' changed.svg)
listed=$(grep -c '^<text.*"#c42b2b">D[0-9]' changed.svg)
[ "$drawn $listed" = "$moved 100" ] || { echo "$drawn lines are drawn and $listed listed"; exit 1; }

awk 'BEGIN { for (n = 0; n < 2000; n++) printf "S > "; print "a" }' > deep.txt
echo old,new > none.csv
"$PROGRAM" deep.txt deep.txt none.csv -o deep.svg
grep -q '>no destination<' deep.svg

# One chain of splits and merges reaches from the first category to all the others.
awk 'BEGIN {
  print "old,new" > "chain.csv"
  for (n = 0; n < 50000; n++) {
    print n > "chain.txt"
    print n "," n > "chain.csv"
    if (n > 0) print n "," n - 1 > "chain.csv"
  }
}'
"$PROGRAM" chain.txt chain.txt chain.csv --only 0 -o chain.svg 2> summary
grep -q '; showing 50,000 of 50,000 old categories and 50,000 of 50,000 new$' summary
