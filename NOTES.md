# Notes

## Open questions for the owner
If the program's answer to the first is wrong, it can report more certified cotton than a shipment has, and call the wrong origin certain.
- **Can a machine gain and lose weight in one run?** Only the net gain counts, and a machine that has given out all that went in is taken to hold nothing. So a dye bath that takes 100 g of certified fabric and gives 100 g yields a batch that's all certified, even if 5 g is dye and 5 g of fabric stayed behind for the next batch. The alternative is to have the books record dye and water, as a `receive` row into the machine already can.
- **Is a mixed bin, or a machine, evenly blended?** The spec doesn't say, so the program never assumes it: what leaves may be any of the grams that were there. Ranges are wider than averages would be, but a least figure can be relied on.
- **What is the weight that a machine gains?** It may be dye or water, or material that nobody wrote down. It counts as uncertified and of no lot, and may be in anything that left in that run. So a batch that weighs no more than its run gained has no certain parent.
- **May a bin give out more than it holds?** The program says no and refuses the books, since that usually means that a row is missing or has the wrong time.
- **How old is material in an oldest-first bin?** Its age counts from when it last entered that bin, so a return goes to the back. Loads that enter at the same recorded time are equally old, and either may be used first.
- **How large do books and shipments get?** The spec gives no sizes. README.md lists the shapes whose time grows with the square of their size, such as a shipment of tens of thousands of rows or batches. Those would need another way of tracing, with new proofs.

## Rules that must always hold
In 4 and 5, what the books allow depends on the answers above.
1. For every process, grams in equal grams out plus recorded waste and a reported discrepancy.
2. No batch descends from material that arrived after it was made.
3. A bin that was emptied passes none of its earlier origins to later batches.
4. An origin is called certain only if the books can't be explained without it, and no origin that they allow is left out.
5. A shipment's certified cotton is never below the least or above the most that's reported, and the books allow both figures.
6. Books that can't be followed are refused, with the file and the line, and nothing is reported from them.

## Other rules
- A machine's run ends at an `empty` row, or when it's loaded again after giving out all that went in. Nothing, not even waste, may leave it between an `empty` row and its next load.
- A run that still holds material when the books end shows it as its discrepancy, and is marked as open.
- A bin is emptied by an `empty` row, or by having its last gram taken.
- Each batch is named on one row only. Rolls or deliveries of one lot need a name each.
- Only a `make` row makes a batch. What leaves a machine by any other row keeps the batches that it went in as.
- A shipment's figures are for all that was shipped, and its time is that of its last row. A return may be any part of it, can't exceed what's still out, and closes it to further rows.
- The rows of one day must all have a time of day, or all lack one. A time with a zone is refused. Every digit of a fraction of a second counts for the order of rows, but reported times and ages in an oldest-first bin stop at the millisecond.
- Weights are whole grams above 0, and all the books' weights together must be under 2^63.
- A filled cell that the row's action doesn't use is refused. So are a row with more or fewer cells than its header, a heading that's repeated, a place that isn't in the note, a place called `supplier`, a shipment with a place's name, and a book that's given twice. A copy of a book counts as another book.
- Names are compared exactly, apart from spaces around them, including no-break and ideographic ones. Headings, actions and kinds may be in any case. Other columns are ignored, and cells may be separated by commas, semicolons, tabs or bars.
- The text report leaves out origins that just repeat the parents. It rounds a least or an exact percentage down, and a most up.
