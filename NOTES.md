# Notes

## Rules that must always hold
1. For every process, grams in equal grams out plus recorded waste and a reported discrepancy.
2. No batch descends from material that arrived after it was made.
3. A bin that was emptied passes none of its earlier origins to later batches.
4. Every range and link says just what the books allow, by the rules in README.md and below. A shipment's certified cotton is never outside its range, and the books allow both ends of it. An origin is called certain only if the books can't be explained without it, and none that they allow is left out. This holds whichever grams that aren't held were wasted or returned from an oldest-first bin, or were shown to be missing by an `empty` row. If the slips are true, it holds whichever labeled load was really picked.
5. Books that can't be followed are refused, with the file and the line, and nothing is reported from them.
6. Without `--in-order`, the order in which books are named changes no link and no figure, only the order of listing.
7. A row that picks moves only that batch, and no other row takes those grams from the place. Every range and link agrees with all the picks, earlier or later.
8. Where no bin is oldest-first, books with picks have no wider range than the same books with none, and no further link. Nor does filling in one more `from_batch` widen or add any, unless it labels a load that's picked from later.
9. Neither a pick nor a name that deliveries share changes any machine run or any bin's balance.
10. A lot appears at most once in any list of batches, parents or origins.
11. What a well-quoted remark says never changes a report.

## Other rules
- A machine that has given out all that went in is taken to hold nothing.
- A gain may be in anything that left in its run without being picked. So such a batch has no certain parent if it weighs no more than its run gained.
- Nothing, not even waste, may leave a machine before its first load, or between an `empty` row and its next load.
- A run that still holds material when the books end shows it as its discrepancy, and is marked as open.
- A loss in an oldest-first bin reaches back past a time when the bin had only held grams, since it wasn't empty.
- Only a `make` row makes a batch. What leaves a machine by any other row keeps the batches that it went in as.
- A return from a shipment may be any part of it, can't exceed what's still out, and closes it to further `ship` rows.
- The rows of one day must all have a time of day, or all lack one. A time with a zone is refused, and 14:30 is the same time as 14:30:00. Every digit of a fraction of a second counts for the order of rows and for whether two books clash, but reported times and ages in an oldest-first bin stop at the millisecond.
- Of several clashes, one of the earliest is named. If books have several faults, a delivery that's in two books is named first, then a book that runs newest first, a clash between books, a pick of a lot whose deliveries aren't certified alike, and only then a row that takes what isn't there.
- A row that picks and also overdraws its place is refused by the rules for picks: as picking too much, or else together with the earlier row that took its grams. A row that overdraws a bin without picking is refused as overdrawing, whatever is picked later.
- Weights are whole grams above 0, and all the books' weights together must be under 2^63.
- A filled cell that the row's action doesn't use is refused. So are a row with more or fewer cells than its header, a heading that's repeated, a place that isn't in the note, a place called `supplier`, a shipment with a place's name, and a book that's given twice. A copy of a book counts as another book, so it's refused for its deliveries or its clashes.
- Names are compared exactly, apart from spaces around them, including no-break and ideographic ones. Headings, actions and kinds may be in any case. A row with nothing but a remark counts as blank. Cells may be separated by commas, semicolons, tabs or bars, and the header alone shows which.
- The text report leaves out origins that just repeat the parents. It rounds a least or an exact percentage down, and a most up.
