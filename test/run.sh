#!/bin/sh
# Runs the built program, $PROGRAM, on the example. It starts in an empty folder.
set -eu
example=$(dirname "$0")/../example

"$PROGRAM" "$example/old.txt" "$example/new.txt" "$example/links.csv" > printed.svg
"$PROGRAM" "$example/old.txt" "$example/new.txt" "$example/links.csv" -o saved.svg
cmp printed.svg saved.svg
grep -q '>Fax Machines<' saved.svg

code=0
"$PROGRAM" "$example/old.txt" "$example/new.txt" "$example/links.csv" > /dev/full || code=$?
[ "$code" = 3 ] || { echo "a full disk gave exit code $code"; exit 1; }
