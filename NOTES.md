# Notes

## Open questions for the owner
- **Is a mixed bin, or a machine, evenly blended?** The spec doesn't say, so the program never assumes it: what leaves may be any of the grams that were there. Ranges are wider than averages would be, but a least figure can be relied on.
- **What is the weight that a machine gains?** It may be dye or water, or material that nobody wrote down. It counts as uncertified and of no lot, and may be in anything that left in that run. So a batch that weighs no more than its run gained has no certain parent.
- **May a bin give out more than it holds?** The program says no and refuses the books, since that usually means that a row is missing or has the wrong time.
- **How old is material in an oldest-first bin?** Its age counts from when it last entered that bin, so a return goes to the back. Loads that enter at the same recorded time are equally old, and either may be used first.
- **Which grams are missing when an oldest-first bin is found empty?** They're taken to be the ones that the books still had there. If they really vanished earlier, later loads were reached sooner than the program says.

## Rules that must always hold
1. For every process, grams in equal grams out plus recorded waste and a reported discrepancy.
2. No batch descends from material that arrived after it was made.
3. A bin that was emptied passes none of its earlier origins to later batches.
4. An origin is called certain only if the books can't be explained without it, and no origin that they allow is left out.
5. A shipment's certified cotton is never below the least or above the most that's reported, and the books allow both figures.
6. Books that can't be followed are refused, with the file and the line, and nothing is reported from them.
