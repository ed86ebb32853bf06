#!/bin/sh
# Runs the built program on books that repeat a few drawn rows 1,200 times, in a store that's never
# emptied. Each takes a few seconds at most, unless its time grows with the cube.
set -eu

printf 'place,kind\nsewing,machine\nmixed,mixed\nrack,oldest-first\n' > places.csv

for seed in $(seq 1 12); do
  awk -v seed="$seed" '
    # Each awk has its own rand(), and this has to draw the same books everywhere.
    function below(n) { state = state * 16807 % 2147483647; return int(state / 7) % n }
    function row(rest) { print day "," rest }
    function receive(place, grams, lot, share) {
      row("receive,," place "," grams "," lot "," int(grams * share))
    }

    BEGIN {
      print "time,action,from,to,grams,batch,certified_grams"
      state = seed * 104729
      split("0 1 0.5 0.999", shares, " ")
      store = below(3) ? "mixed" : "rack"
      entry = below(3) ? store : "sewing"
      large = below(3); large_share = shares[1 + below(4)]
      small = below(4); small_share = shares[1 + below(4)]
      shipped = 497000 + 1500 * below(3)

      day = "1999-01-01"
      receive(store, large ? 1000000 : 600000000, "Y", large_share)
      for (i = 0; i < 1200; i++) {
        day = sprintf("%d-01-%02d", 2000 + int(i / 20), 1 + i % 20)
        if (large) receive(entry, 500000, large == 1 ? "Y" : "Y-" i, large_share)
        grams = small == 1 ? 50 + below(300) : small == 2 ? 10 + int(i / 3) : 200
        receive(entry, grams, small ? "P-" i : "P", small_share)
        made = (large ? 500000 : 0) + grams + 50
        if (entry == "sewing") row("make,sewing," store "," made ",S-" i ",")
        row("ship," store ",O-" i "," shipped ",,")
      }
      if (store == "rack") print "4000-01-01,empty,rack,,,,"
    }' > book.csv

  timeout 30 "$PROGRAM" places.csv book.csv > report.txt || { echo "seed $seed failed"; exit 1; }
  test "$(grep -c '^O-' report.txt)" = 1200
done
