#!/bin/sh
# Runs the built program on the examples.
set -eu

project=$(dirname "$0")/..
example=$project/example

# README.md's indented lines are the first example's note, book, command and report, as they are.
command='example/first/places.csv example/first/book.csv'
(cd "$project" && "$PROGRAM" $command) > report.txt
{
  cat "$example/first/places.csv" "$example/first/book.csv"
  echo "tmp/main $command"
  grep . report.txt
} > expected.txt
sed -n 's/^    //p' "$project/README.md" | diff expected.txt -

"$PROGRAM" "$example/places.csv" "$example/mill.csv" "$example/sewing.csv" > report.txt
diff "$example/report.txt" report.txt

# Rows are followed by their times, whichever book comes first.
"$PROGRAM" "$example/places.csv" "$example/sewing.csv" "$example/mill.csv" > report.txt
diff "$example/report.txt" report.txt

# The example of picks.
"$PROGRAM" "$example/places.csv" "$example/slips.csv" > report.txt
grep -A1 '^Order-1' report.txt | grep -qF '900 g, of which 0 to 400 g'
grep -A1 '^Order-2' report.txt | grep -qF '600 g, of which 600 g (100.0%)'
"$PROGRAM" --help | grep -q from_batch

# The example of deliveries.
"$PROGRAM" "$example/places.csv" "$example/deliveries.csv" > report.txt
grep -qxF 'Y, received 2026-03-01 00:00:00 (first of 2 deliveries)' report.txt
grep -A2 '^Order-1' report.txt | grep -qF 'parent  Y  certain, at least 500 g'

# A report that can't be written mustn't look like a success.
status=0
"$PROGRAM" "$example/places.csv" "$example/mill.csv" > /dev/full 2> errors.txt || status=$?
test "$status" = 3
grep -q 'the output is incomplete' errors.txt
