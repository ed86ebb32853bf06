# Reviews

## 2027-01-08, of fd340e9
One bug was found, and it's in speed. No figure or link broke the rules.

### What was tried
- 74,000 random books of up to 14 rows, against a new model that tries every path of every gram. They had deliveries, picks, losses, gains, waste and returns. All links and figures matched. Another 800 books were refused by both. Dealing each into three books, named in both orders, changed no figure.
- Odd times (years 0 and 9999, 24:00, long fractions), odd weights (up to 2^63 - 1), a byte order mark, other encodings and separators, quotes and control characters.
- A book that's empty, cut short, copied, reached by a link or read from a pipe, and a full disk.
- Long books of several shapes. One of 1.2 million rows, with deliveries and picks, took 3 seconds.

### Bug: a nearly all-certified store that's never emptied takes minutes for a few thousand rows
**Input.** A factory sews 100 kg batches of organic fabric. Each comes out 100 g heavier, and goes into a mixed store that's never emptied. Orders are of five batches.

    awk -v n=4000 -v gain=100 'BEGIN {
      print "time,action,from,to,grams,batch,certified_grams"
      for (i = 0; i < n; i++) {
        print "2026-03-01,receive,,sewing,100000,F-" i ",100000"
        print "2026-03-01,make,sewing,finished-goods," 100000 + gain ",S-" i ","
        if (i >= 10 && i % 5 == 4) print "2026-03-01,ship,finished-goods,O-" i "," 5 * (100000 + gain) ",,"
      }
    }' > tmp/slow.csv
    time tmp/main example/places.csv tmp/slow.csv | wc -c

**The right answer** is a report in seconds. README.md says that with such a store, time grows with the square of the size, and that 46,000 rows took 35 seconds. NOTES.md takes those speeds as the standard.

**What the program did.** Twice the rows take eight times as long, so time grows with the cube. With no gain, the same rows give the same links in about a second.

| n | gain | rows | report | time |
|-|-|-|-|-|
| 4000 | 0 | 8,798 | 88 MB | 1.2 s |
| 1000 | 100 | 2,198 | 6 MB | 2.4 s |
| 2000 | 100 | 4,398 | 22 MB | 18 s |
| 4000 | 100 | 8,798 | 88 MB | 149 s |

It's about as slow in these cases:
- The 100 g is thread with its own `receive` row, as README.md advises for dye: 16 s for n = 2000, and stopped at 100 s for n = 4000.
- The store is oldest-first, with a `waste` row after each order: 10 s for n = 2000.
- There's no machine and just one lot, in 4,000 deliveries of 100,000 g with 99,900 g certified, shipped in the same way: 66 s for 4,798 rows and a report of 125 KB. All certified, it takes 0.5 s.

### For the owner to decide
These follow the written rules, but each can overstate certified cotton with no warning.

1. **Should a true slip be able to turn a plain order into a certified one?** An oldest-first bin gets 100 g each of Y (certified), P (plain) and Y again (certified), on three days. Two orders of 100 g follow. With no slips, the first is Y, and the second is P and 0% certified. Write `Y` on the first order, which is true, and the second becomes 100% certified, with Y as its certain parent and no link to P. The pick is taken to be of the newest delivery, though a worker in such a bin would take the oldest. The first open question in NOTES.md only covers deliveries that aren't certified alike. Here they are, and links go wrong too.
2. **Should a slip be given the newest delivery's certified cotton?** This is that open question. A mixed bin gets 100 g of Y with none certified, and then 100 g of Y that's all certified. An order of 100 g that picks Y is called 100% certified, though it may be 0%.
3. **Should a `receive` row that's exactly repeated count as another delivery?** A goods-in book has 100 g of certified Y go into an oldest-first bin. Another book adds 200 g of plain P and ships 200 g, which is 50% certified. Name a copy of the goods-in book too, and Y weighs 200 g and the order is 100% certified. Before deliveries, the repeated name was refused. The same goes for two exports that overlap, or two suppliers who use one lot number. In the JSON, nothing says that there were two rows.
4. **Should a heading that's nearly `from_batch` be refused?** With `from batch`, every slip is ignored. An oldest-first bin gets certified Y and then plain P, and an order that picks P is reported as certainly Y and 100% certified.
5. **Should a cell that spans lines be refused?** If two rows of a hand-typed book each end in a ditto mark (`"`) in a column of remarks, they're read as one row, as CSV has it. The second row is lost.

One more errs on the safe side, and belongs with the second open question in NOTES.md. One book receives 100 g of Y with none certified and then 100 g that's all certified, and another book receives 100 g of certified Y, all into one bin at one time. A pick of 100 g is 0 to 100% certified. So the tie with the second book also undoes "within one book, the later row is the newer".

## 2027-01-08, a second review, of 544cda7
Two bugs were found: another slow case, and a sound book that's refused. No figure or link broke the rules. The code is the same as in the review above, so its bug and questions are still open.

### What was tried
- 10,000 random sets of three books, of up to 120 rows in all, with deliveries, picks and many rows at the same time. Each was run in all six orders. The order changed no link or figure, and every range with `--in-order` was inside the one without it. Multiplying the weights by 2^50 only scaled the answers, and dropping a row never caused a crash.
- The growth of time for 16 kinds of book written by hand, 24 three-stage factories, and 1,200 random patterns of repeated rows with no certified cotton.
- Books as spreadsheets save them: each separator with the others in its remarks, cells of several lines, blank headings and rows, and line numbers in refusals. Also invisible marks in names, file names that aren't UTF-8, two books joined into one file, and a report piped back in.

### Bug 1: one large lot among many small ones takes minutes, even with no certified cotton
**Input.** A mixed store is never emptied. In each round it gets 500 kg of the lot Y and a 200 g sample lot, and ships 499 kg.

    awk -v n=2000 -v small=200 'BEGIN {
      print "time,action,from,to,grams,batch,certified_grams"
      for (i = 0; i < n; i++) {
        print "2026-03-01,receive,,greige-bin,500000,Y,"
        print "2026-03-01,receive,,greige-bin," small ",Sample-" i ","
        print "2026-03-01,ship,greige-bin,O-" i ",499000,,"
      }
    }' > tmp/slow.csv
    time tmp/main example/places.csv tmp/slow.csv | wc -c

**The right answer** is a report in seconds. README.md says that with such a store, time grows with the square of the size, and that 46,000 rows took 35 seconds.

**What the program did.** Twice the rows take about eight times as long. With larger samples, the same rows give as many links in about a second.

| n | small | rows | report | time |
|-|-|-|-|-|
| 2000 | 500000 | 6,000 | 64 MB | 0.9 s |
| 500 | 200 | 1,500 | 4 MB | 2.2 s |
| 1000 | 200 | 3,000 | 16 MB | 17 to 21 s |
| 2000 | 200 | 6,000 | 64 MB | 148 to 161 s |

The slow case in the review above needs stock that's nearly all certified. This one has none, so try both after a fix. It's also slow in these cases:
- Y comes on one row, as opening stock: 82 s for n = 2000, which is 4,001 rows.
- Y is half certified: 30 s for n = 1000.
- The store is oldest-first, and is found `empty` at the end: 19 s for n = 1000.

### Bug 2: a short book is refused because of what's in a column of remarks
**Input.** A day's goods-in book, saved with semicolons, has an address of three lines in one cell.

    time;action;from;to;grams;batch;certified_grams;remarks
    2026-03-01;receive;;greige-bin;100;Y;100;"Anand Spinning, Unit 2
    14 Mill Road, Avinashi
    Tiruppur, India"

**The right answer** is a report with the lot Y. The file is sound CSV, and NOTES.md says that other columns are ignored and that cells may be separated by semicolons. With the three commas taken out of the address, that's what it gives.

**What the program did.** It exited with 1 and said, of line 1, `the header has no 'time' column`, which is false and doesn't lead to the remark.

Books of 2, 3, 5 and 10 rows are refused too if each row has a remark of two lines with a comma in each. So is a book with commas between its cells and semicolons or tabs in such remarks. The books of 20 and 1,000 rows that were tried were read.

### For the owner to decide
These follow the written rules, but each can overstate certified cotton with no warning.

1. **Should a book that's listed newest first be refused?** A mixed bin gets 100 g of certified Y on 1 March. On 2 March it gets 100 g of plain P, and then ships 100 g. The rows have no times of day. Oldest first, the order is 0 to 100% certified. With the same rows newest first, as many systems export them, it's 100% certified, with Y as its certain parent and no link to P. The days are put back in order, but the rows within a day aren't, though the falling dates show which way the book runs.
2. **Should a shipment's name be usable again long afterwards?** `Order-1` ships 100 g of plain cotton in March 2026. The numbers start again, and a new `Order-1` ships 900 g of certified cotton in March 2027. They're reported as one shipment of 2027 that's 90% certified, so the first order's 0% is lost. Neither report says that there were two rows, or when the first was.
3. **Should there be figures for what a customer kept?** An order of 200 g is exactly half certified, and 100 g of it comes back. It's still reported as having 100 g certified, beside the weight that came back. What the customer kept may have none, and the same certified grams can be counted again in a later order.
