#!/bin/sh
# Runs the built program on stores that are never emptied, and have thousands of small sources.
set -eu

printf 'place,kind\nsewing,machine\nmixed,mixed\nrack,oldest-first\n' > places.csv
header=time,action,from,to,grams,batch,certified_grams

# Reports on book.csv, and checks that the last order has this line.
check() {
  timeout 30 "$PROGRAM" places.csv book.csv > report.txt
  sed -n '/^Last, shipped/,/^$/p' report.txt | grep -qF "$1"
}

# Each batch of certified fabric comes out 100 g heavier, and orders are of five batches.
sew() {
  awk -v header="$header" -v store="$1" -v variant="$2" 'BEGIN {
    print header
    for (i = 0; i < 3000; i++) {
      if (variant == "one-lot") {
        print "2026-03-01,receive,," store ",100100,Y,100000"
      } else {
        print "2026-03-01,receive,,sewing,100000,F-" i ",100000"
        if (variant == "thread") print "2026-03-01,receive,,sewing,100,T-" i ","
        print "2026-03-01,make,sewing," store ",100100,S-" i ","
      }
      if (i < 10 || i % 5 != 4) continue
      print "2026-03-01,ship," store "," (i == 2999 ? "Last" : "O-" i) ",500500,,"
      if (variant == "waste") print "2026-03-01,waste," store ",,10,,"
    }
  }' > book.csv
}

for variant in "mixed gain" "mixed thread" "mixed one-lot" "rack waste"; do
  sew $variant
  check '500,500 g, of which 200,500 to 500,500 g'
done

# Each round brings 500 kg of Y and a 200 g sample, and ships 499 kg.
sample() {
  awk -v header="$header" -v store="$1" -v variant="$2" 'BEGIN {
    print header
    if (variant == "opening") print "2026-03-01,receive,," store ",750000000,Y,"
    for (i = 0; i < 1500; i++) {
      certified = variant == "half" ? 250000 : 0
      if (variant != "opening") print "2026-03-01,receive,," store ",500000,Y," certified
      print "2026-03-01,receive,," store ",200,Sample-" i ","
      print "2026-03-01,ship," store "," (i == 1499 ? "Last" : "O-" i) ",499000,,"
    }
    if (variant == "loss") print "2026-03-02,empty," store ",,,,"
  }' > book.csv
}

for variant in "mixed plain" "mixed opening" "mixed half" "rack loss"; do
  sample $variant
  check 'certain, at least 199,000 g'
done
