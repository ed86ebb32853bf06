# Reviews

## 2027-01-08, of fd340e9
One bug was found, and it's in speed. No figure or link broke the rules.

### What was tried
- 74,000 random books of up to 14 rows, against a new model that tries every path of every gram. They had deliveries, picks, losses, gains, waste and returns. All links and figures matched. Another 800 books were refused by both. Dealing each into three books, named in both orders, changed no figure.
- Odd times (years 0 and 9999, 24:00, long fractions), odd weights (up to 2^63 - 1), a byte order mark, other encodings and separators, quotes and control characters.
- A book that's empty, cut short, copied, reached by a link or read from a pipe, and a full disk.
- Long books of several shapes. One of 1.2 million rows, with deliveries and picks, took 3 seconds.

### Bug: a nearly all-certified store that's never emptied takes minutes for a few thousand rows
**Input.** A factory sews 100 kg batches of organic fabric. Each comes out 100 g heavier, and goes into a mixed store that's never emptied. Orders are of five batches.

    awk -v n=4000 -v gain=100 'BEGIN {
      print "time,action,from,to,grams,batch,certified_grams"
      for (i = 0; i < n; i++) {
        print "2026-03-01,receive,,sewing,100000,F-" i ",100000"
        print "2026-03-01,make,sewing,finished-goods," 100000 + gain ",S-" i ","
        if (i >= 10 && i % 5 == 4) print "2026-03-01,ship,finished-goods,O-" i "," 5 * (100000 + gain) ",,"
      }
    }' > tmp/slow.csv
    time tmp/main example/places.csv tmp/slow.csv | wc -c

**The right answer** is a report in seconds. README.md says that with such a store, time grows with the square of the size, and that 46,000 rows took 35 seconds. NOTES.md takes those speeds as the standard.

**What the program did.** Twice the rows take eight times as long, so time grows with the cube. With no gain, the same rows give the same links in about a second.

| n | gain | rows | report | time |
|-|-|-|-|-|
| 4000 | 0 | 8,798 | 88 MB | 1.2 s |
| 1000 | 100 | 2,198 | 6 MB | 2.4 s |
| 2000 | 100 | 4,398 | 22 MB | 18 s |
| 4000 | 100 | 8,798 | 88 MB | 149 s |

It's about as slow in these cases:
- The 100 g is thread with its own `receive` row, as README.md advises for dye: 16 s for n = 2000, and stopped at 100 s for n = 4000.
- The store is oldest-first, with a `waste` row after each order: 10 s for n = 2000.
- There's no machine and just one lot, in 4,000 deliveries of 100,000 g with 99,900 g certified, shipped in the same way: 66 s for 4,798 rows and a report of 125 KB. All certified, it takes 0.5 s.

### For the owner to decide
These follow the written rules, but each can overstate certified cotton with no warning.

1. **Should a true slip be able to turn a plain order into a certified one?** An oldest-first bin gets 100 g each of Y (certified), P (plain) and Y again (certified), on three days. Two orders of 100 g follow. With no slips, the first is Y, and the second is P and 0% certified. Write `Y` on the first order, which is true, and the second becomes 100% certified, with Y as its certain parent and no link to P. The pick is taken to be of the newest delivery, though a worker in such a bin would take the oldest. The first open question in NOTES.md only covers deliveries that aren't certified alike. Here they are, and links go wrong too.
2. **Should a slip be given the newest delivery's certified cotton?** This is that open question. A mixed bin gets 100 g of Y with none certified, and then 100 g of Y that's all certified. An order of 100 g that picks Y is called 100% certified, though it may be 0%.
3. **Should a `receive` row that's exactly repeated count as another delivery?** A goods-in book has 100 g of certified Y go into an oldest-first bin. Another book adds 200 g of plain P and ships 200 g, which is 50% certified. Name a copy of the goods-in book too, and Y weighs 200 g and the order is 100% certified. Before deliveries, the repeated name was refused. The same goes for two exports that overlap, or two suppliers who use one lot number. In the JSON, nothing says that there were two rows.
4. **Should a heading that's nearly `from_batch` be refused?** With `from batch`, every slip is ignored. An oldest-first bin gets certified Y and then plain P, and an order that picks P is reported as certainly Y and 100% certified.
5. **Should a cell that spans lines be refused?** If two rows of a hand-typed book each end in a ditto mark (`"`) in a column of remarks, they're read as one row, as CSV has it. The second row is lost.

One more errs on the safe side, and belongs with the second open question in NOTES.md. One book receives 100 g of Y with none certified and then 100 g that's all certified, and another book receives 100 g of certified Y, all into one bin at one time. A pick of 100 g is 0 to 100% certified. So the tie with the second book also undoes "within one book, the later row is the newer".
