#!/bin/sh
# Runs the built program on long books, on the heaviest one that it can count, and on many books.
set -eu

printf 'place,kind\nyarn,oldest-first\nknit,machine\ngoods,mixed\n' > places.csv
header=time,action,from,to,grams,batch,certified_grams

# In each of 20,000 rounds, 600 g of certified yarn and 400 g of plain yarn yield a 900 g shipment.
{
  echo "$header"
  awk 'BEGIN {
    for (i = 0; i < 20000; i++) {
      day = sprintf("%d-01-%02d", 2000 + int(i / 20), 1 + i % 20)
      print day " 08:00,receive,,yarn,600,A" i ",600"
      print day " 09:00,receive,,yarn,400,B" i ","
      print day " 10:00,move,yarn,knit,1000,,"
      print day " 11:00,make,knit,goods,900,F" i ","
      print day " 12:00,waste,knit,,70,,"
      print day " 13:00,empty,knit,,,,"
      print day " 14:00,ship,goods,S" i ",900,,"
    }
  }'
} > long.csv

"$PROGRAM" places.csv long.csv --json > report.json
test "$(grep -c '^{"name":"S.*{"least":500,"most":600}' report.json)" = 20000
test "$(grep -c '"waste_grams":70,"discrepancy_grams":30,' report.json)" = 20000
test "$(grep -c possible report.json)" = 0

# One lot lasts through 30,000 waste rows and shipments, and then its bin is found empty.
{
  echo "$header"
  echo "1999-01-01,receive,,yarn,1000000,A,1000000"
  awk 'BEGIN {
    for (i = 0; i < 30000; i++) {
      day = sprintf("%d-01-%02d", 2000 + int(i / 20), 1 + i % 20)
      print day ",waste,yarn,,1,,"
      print day ",ship,yarn,S" i ",10,,"
    }
  }'
  echo "4000-01-01,empty,yarn,,,,"
} > lossy.csv

timeout 30 "$PROGRAM" places.csv lossy.csv --json > report.json
test "$(grep -c '^{"name":"S.*{"least":10,"most":10}' report.json)" = 30000

# Two lots last through 50,000 rounds in a mixed bin. Each round picks one of them, beginning with
# what the knitter last gave back of it.
{
  echo "$header,from_batch"
  echo "1999-01-01,receive,,goods,50000000,A,50000000,"
  echo "1999-01-01,receive,,goods,50000000,B,,"
  awk 'BEGIN {
    for (i = 0; i < 50000; i++) {
      day = sprintf("%d-01-%02d", 2000 + int(i / 20), 1 + i % 20)
      lot = i % 2 ? "A" : "B"
      print day ",move,goods,knit,600,,," lot
      print day ",make,knit,goods,560,F" i ",,"
      print day ",return,knit,goods,30,,," lot
      print day ",empty,knit,,,,,"
      print day ",ship,goods,S" i ",500,,,F" i
    }
  }'
} > picked.csv

timeout 30 "$PROGRAM" places.csv picked.csv --json > report.json
test "$(grep -c '^{"name":"S.*{"least":500,"most":500}' report.json)" = 25000
test "$(grep -c '^{"name":"S.*{"least":0,"most":0}' report.json)" = 25000
test "$(grep -c possible report.json)" = 0

# Two lots come in 30,000 deliveries each. Every delivery of A has its own certified weight.
{
  echo "$header"
  awk 'BEGIN {
    for (i = 0; i < 30000; i++) {
      day = sprintf("%d-01-%02d", 2000 + int(i / 20), 1 + i % 20)
      print day " 08:00,receive,,yarn,600,A," (i % 2 ? 600 : 100)
      print day " 09:00,receive,,yarn,400,B,"
      print day " 10:00,ship,yarn,S" i ",1000,,"
    }
  }'
} > delivered.csv

timeout 30 "$PROGRAM" places.csv delivered.csv > report.txt
grep -qxF 'A, received 2000-01-01 08:00:00 (first of 30,000 deliveries)' report.txt
grep -qF '18,000,000 g, of which 10,500,000 g' report.txt
test "$(grep -c '1,000 g, of which 100 g' report.txt)" = 15000
test "$(grep -c 'parent  A  certain, at least 600 g' report.txt)" = 30000

# Each of 50,000 rounds picks a new delivery of one lot, and what the last round gave back.
{
  echo "$header,from_batch"
  echo "1999-01-01,receive,,goods,30,A,30,"
  awk 'BEGIN {
    for (i = 0; i < 50000; i++) {
      day = sprintf("%d-01-%02d", 2000 + int(i / 20), 1 + i % 20)
      print day ",receive,,goods,570,A,570,"
      print day ",move,goods,knit,600,,,A"
      print day ",ship,knit,S" i ",570,,,"
      print day ",return,knit,goods,30,,,A"
    }
  }'
} > topped-up.csv

timeout 30 "$PROGRAM" places.csv topped-up.csv --json > report.json
test "$(grep -c '^{"name":"S.*{"least":570,"most":570}' report.json)" = 50000

# These weights add up to 2^63 - 1.
cat > heavy.csv <<BOOK
$header
2026-03-02,receive,,goods,4611686018427387904,A,4611686018427387903
2026-03-03,ship,goods,S,4611686018427387903,,
BOOK

"$PROGRAM" places.csv heavy.csv > report.txt
grep -qF '387,902 to 4,611,686,018,427,387,903 g (99.9% to 100.0%)' report.txt

# A factory may keep a book for each day and department.
mkdir daily
awk -v header="$header" 'BEGIN {
  for (i = 0; i < 10000; i++) {
    book = "daily/" i ".csv"
    print header "\n2026-03-02,receive,,goods,1,A" i "," > book
    close(book)
  }
}'

timeout 30 "$PROGRAM" places.csv daily/*.csv --json > report.json
grep -q '"on_hand_grams":10000}' report.json
