# lot-ancestry

This command reads a garment factory's stock books, and works out which lots of yarn and fabric went into each batch and shipment. It also gives the least and the most certified cotton that each could contain. It's for whoever has to answer for that cotton, such as the factory's staff, an auditor or a traceability service.

Stock books record weights, and seldom say which grams were taken. So the program never assumes an even blend, and keeps what is certain apart from what is only possible.

## A first report
You need a *note* that lists the factory's bins and machines, which are its *places*. This is example/first/places.csv:

    place,kind
    store,mixed
    knitter,machine
    rack,oldest-first

You also need one or more *books*, with a row for each movement. In example/first/book.csv, two lots of yarn come in, half of the yarn is knitted, and most of the fabric is shipped:

    time,action,from,to,grams,batch,certified_grams
    2026-03-01,receive,,store,800,Organic,800
    2026-03-01,receive,,store,200,Plain,
    2026-03-02,move,store,knitter,500,,
    2026-03-03,make,knitter,rack,480,Fabric,
    2026-03-03,waste,knitter,,15,,
    2026-03-03,empty,knitter,,,,
    2026-03-04,ship,rack,Order-1,400,,

Build the program with `stet build`, and run it:

    tmp/main example/first/places.csv example/first/book.csv

It prints this report:

    BATCHES

    Organic, received 2026-03-01 00:00:00
      800 g, of which 800 g (100.0%) is certified

    Plain, received 2026-03-01 00:00:00
      200 g, of which 0 g (0.0%) is certified

    Fabric, made in knitter 2026-03-03 00:00:00
      480 g, of which 280 to 480 g (58.3% to 100.0%) is certified
      parent  Organic  certain, at least 280 g
      parent  Plain    possible

    SHIPMENTS

    Order-1, shipped 2026-03-04 00:00:00
      400 g, of which 200 to 400 g (50.0% to 100.0%) is certified
      parent  Fabric   certain, at least 400 g
      origin  Organic  certain, at least 200 g
      origin  Plain    possible

    MACHINE RUNS, in grams

    machine  started               in  out  waste  discrepancy
    knitter  2026-03-02 00:00:00  500  480     15            5

    BINS, in grams

    bin       in  out  waste  discrepancy  on hand
    store  1,000  500      0            0      500
    rack     480  400      0            0       80

A *batch* is any named material, and a *lot* is a batch that came from a supplier. *Parents* are the batches that something was made from, and *origins* are the lots behind those. Both are called *links*. The order may have all 200 g of the plain yarn or none, so that origin is only *possible*. At least 200 g must be organic, so that one is *certain*. A chain of certain parents needn't make a certain origin, since part of a batch may have none of a lot that's in the whole.

With `--json`, it prints one object with the lists `batches`, `shipments`, `runs` and `bins`, whose fields are at the top of [src/findings.stet](src/findings.stet). There are longer books in [example/](example).

It exits with 1 if it refuses the note or the books, and names the file and the line. It exits with 2 for a wrong command line or an unreadable file, with 3 if output was lost, and quietly with 141 if its pipe was closed.

## The rules
[NOTES.md](NOTES.md) has the finer points.

### Writing the books
All files are CSV in UTF-8. A time is `2026-03-02` or `2026-03-02 14:30`, with seconds if you like, and all books share one clock. Record each movement once, in any book, and leave the cells that it doesn't use blank. The column `from_batch` is optional, and is explained under Picks.

| action | from | to | grams | batch | certified_grams | from_batch |
|-|-|-|-|-|-|-|
| `receive` a lot, or opening stock | | place | yes | new name, or an earlier lot's | blank means 0 | |
| `move` | place | place | yes | | | if known |
| `make` a batch | place | place | yes | new name | | if known |
| `waste` | place | | yes | | | if known |
| `return` unused material | place | place, or `supplier` | yes | | | if known |
| `return` shipped goods | shipment | place | yes | | | |
| `ship`, on one row or several | place | shipment | yes | | | if known |
| `empty`: cleaned out, or found empty | place | | | | | |

### Bins and machines
A *load* is the material that one row moves.

- What leaves a `mixed` bin may be any of the grams in it.
- An `oldest-first` bin gives out first what entered it first, so a return goes to the back. Loads that enter at the same time are equally old, and either may go first.
- A bin can't give out more than it holds. It's emptied by an `empty` row, or by having its last gram taken, and its *stretch* is the time from one emptying to the next.
- A `machine` is any process, such as knitting, dyeing or sewing. What leaves it may be any of the grams in it, so whatever hasn't come out may turn up in a later batch. Its *run* ends at an `empty` row, or when it's loaded again after giving out all that went in.
- A *discrepancy* is what went in, less what came out or was wasted, and isn't an error. Stock that's missing when a place is found `empty` is a *loss*. If a run gives out more than went in, that's a *gain*, which is uncertified and of no lot.

### Losses, waste and returns in an oldest-first bin
- If the bin is found `empty` with L grams missing, that much may have been passed over. In that stretch, a `move`, `make` or `ship` row of W grams may take any of the oldest W + L grams that the books have in the bin, or any grams if it holds fewer. What's passed over keeps its age, and other stretches are unaffected.
- A `waste` row, or a `return` row to anywhere, may take any grams in the bin. All that stays behind then counts as having entered at that row's time, so it's equally old, and still goes before later loads.

Both rules can apply in one stretch, and both can lengthen the lists of possible links.

### Rows with the same time
Within one book, the higher row comes first. Two rows *clash* if they have exactly the same time and use the same place or shipment, and at least one takes from it or empties it. `supplier` doesn't count as a place.

- Rows of different books that clash are refused. Give them times of day, or use `--in-order` to vouch that the book that's named first comes first. Without that option, the order of the books changes only the order of listing.
- If a book's times fall at least once and never rise, it runs newest first, and its rows of one time may be backwards too. It's refused if two of them clash, even with `--in-order`. List such a book oldest first.

### Deliveries
`receive` rows that share a name, in any book and into any place, are *deliveries* of one lot, as in [example/deliveries.csv](example/deliveries.csv). A `make` row needs a new name, and a `receive` row can't use the name of a batch that was made.

- The lot is listed once, in the position and with the time of its first delivery, and with the totals of them all. Only the text report says how many there were.
- A link is to the whole lot, so it can be certain even if no one delivery has to be there. Links are in the order in which batches are listed.
- Each delivery keeps its own certified weight and place, and takes its own turn in an oldest-first bin.
- `receive` rows in different books with the same time, place, lot, weight and certified weight are refused as *copies*, even with `--in-order`. Within one book, they're two deliveries.

### Picks
A worker's *slip* may say which batch was taken. Write that batch in `from_batch`, and the row *picks*: all its grams were of that batch, though they may be any grams of it, of any age. [example/slips.csv](example/slips.csv) has two picks.

- A load's *label* is the name that it can be picked by. That's the `batch` of a `receive` or `make` row, or the `from_batch` of a `move` or `return` row. Stock that's moved on a blank row has none, even if it can only be one batch. No label outlasts its stretch or run.
- Picked grams are *held* for their row from when they came into the place, so a pick can change the figures of earlier rows. Picks are met in row order, each from the newest earlier loads with its label, of what isn't yet picked.
- The rules above on which grams leave a place are for rows that don't pick, and for stock that isn't held. Missing grams are never held ones. A gain is never in a pick, and is there for other rows from the start of its run.
- A pick from an oldest-first bin may really have been of any earlier load with its label in that stretch. So everything that entered in the *span* from the time of the first such load to that of the last is equally old, including what waste or a return left behind meanwhile. Spans join if they share a time, and other stock keeps its turn.
- Books are refused if a row picks more than came in with that label, less earlier picks, and the message says how much could be picked. They're also refused if another row needs held grams, and the message names a later row that they're held for.
- One pick may draw on several deliveries, but can't say which. So such a lot can only be picked if all its deliveries are wholly certified, or none has any certified cotton. Otherwise the earliest row that picks it is refused, whenever and wherever the deliveries came, and they need a name each.

## Limits
The figures take the books at their word.

- A loss counts only once an `empty` row shows it. Until then a least figure can be too high, and that row can widen figures that were reported before it.
- A wrong slip that the stock could have met gives wrong figures, for other rows too. Even a true one can widen other rows' ranges, by making a span, or by labeling a newer load for a later pick to take.
- Only a machine's net gain is seen, so record dye or water as a `receive` row into it. If 5 g of unrecorded dye replaces 5 g of certified fabric, the batch is still called all certified.
- A newest-first book isn't noticed if all its rows have one time, or if its times rise anywhere, as when two exports are joined. Its rows of one time are then followed backwards.
- A repeated row is counted twice, unless it's refused as a copy, as a clash or for its batch's name.
- Two suppliers' lots with one name count as one lot. An order number that's used again, even a year later, is merged with the old shipment.
- A shipment's figures are for all that was shipped, and not for what the customer kept. Certified grams that came back can be counted again in a later order.
- Other columns are ignored, even one that's headed `from batch`, whose slips then don't count.
- A quoted cell may span lines. So if two rows each end in a lone ditto mark (`"`), the second is lost.

### Size
No limit is set on size. A book of 1.2 million rows, with oldest-first bins and machines that are emptied after each run, takes 1 to 3 seconds and about 500 MB. Picks add about a fifth to the time, and deliveries add little. 10,000 short books take under a second. In these cases, time grows with the square of the size:

| Case | Measured |
|-|-|
| Mixed bins or machines are never emptied | 35 s for 46,000 rows, with 1.7 GB of links, or 20 s for 30,000 rows of one lot |
| The same, with thousands of small lots or gains behind each order | 5 s for 6,000 rows |
| An oldest-first bin has a long stretch with a loss, or with frequent waste or returns | 3 s for 9,000 rows, with 1 GB of links |
| An oldest-first bin has a long span | 3 s for 15,000 rows |
| One shipment or batch is made of very many lots, deliveries, batches or rows | 2 s for 10,000 lots, or 4 s for 20,000 batches |

Time can grow with the cube if the same material keeps going round between places that are never emptied. The worst case that was found took 27 s for 2,500 rows.

## What is proved, and what is only tested
The program turns the rows into a *history*, which is a graph of which loads and heaps of stock went into which. It works out its figures from that. The figures are proved right for the history, but that the history allows exactly what the books do is only tested.

**These are proved of the history,** for every way that material could have gone through it ([src/flows.stet](src/flows.stet)):
- The certified cotton in a batch or a shipment is within its range, and some way reaches each end. Ranges and links' least weights lie between 0 and the whole weight.
- A link's least weight is always there, and some way needs no more. A link is certain just when that's above 0.
- The links are to just the batches that the history leads back to.

A quicker method for many small sources isn't proved. Its answers are checked on every call, so a wrong one would crash the program, and couldn't give a wrong figure. The figures are also tested against a library's maximum flow.

**These are proved of the books:**
- Rows are followed in order of time, and only `receive` rows share a name. A batch has the time of its first row and the weight of them all, and a lot has their certified weight. A shipment has the weight of all its rows, and the time of the last.
- No batch has a parent or an origin that first arrived, or was made, after it.
- A link is only made where the rows give the material a route ([src/routes.stet](src/routes.stet)), so an emptied place passes on only what later rows bring into it. A row that picks takes only that batch, and no gram is used twice.
- An oldest-first bin keeps the stock that isn't held in order of age, and gives out the oldest first. If L grams may be passed over, a load of W grams may hold just the batches that may be in the oldest W + L.
- Every run and bin is reported, and balances. A machine's runs add up to the weights of its rows, and so do a bin's figures. A bin's stock and discrepancy are never below 0.
- The checks for clashes and for copies refuse just the books that have them.
- The check for picks of deliveries that aren't certified alike refuses just such books, and names the earliest such row.
- The check for a row that overdraws a bin, or takes from an unloaded machine, refuses just such books, and names such a row.
- Nothing is reported from books that are refused.

**These are only tested,** by examples, by comparing small random books with a slow model that tries every path of every gram, and by acting random books out with grams going missing, wasted, returned and picked:
- The history keeps every route that the books allow, and puts a gain in the right place.
- Each row is given the right loss, and waste, returns and picks make the right stock equally old.
- The right grams are held for a pick. Picks change no run or balance, and with no oldest-first bin they widen no range and add no link.
- A lot is linked once and in its place, and sharing a name changes no run or balance. The proofs treat a lot as a whole, so it's only tested that each delivery and its certified cotton go just where that delivery could.
- A book that runs newest first is found, and gives the same figures or is refused. The order of books with no clash changes no link or figure, and a refusal names rows that do clash or are copies.
- Runs begin and end at the right rows. Times, where a batch was made and how much of a shipment came back are reported rightly.
- The files are read rightly, rows with the same time keep their order, and all other refusals are right.
- Both reports print each batch and shipment once, and say what was found.
- The program never crashes or hangs.
