#!/bin/sh
# Runs the built program on the README's example.
set -eu

example=$(dirname "$0")/../example

"$PROGRAM" "$example/places.csv" "$example/mill.csv" "$example/sewing.csv" > report.txt
diff "$example/report.txt" report.txt

# Rows are followed by their times, whichever book comes first.
"$PROGRAM" "$example/places.csv" "$example/sewing.csv" "$example/mill.csv" > report.txt
diff "$example/report.txt" report.txt
