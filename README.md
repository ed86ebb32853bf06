# lot-ancestry

Turns a garment factory's stock books into batch links. For every batch and shipment, it gives:

- its **parents** (the batches it was made from) and its **origins** (the received lots behind those). Each is *certain*, with the least weight that must be there, or merely *possible*
- the **least and most certified cotton** that it could contain.

It also balances every machine run and every bin. It never assumes an even blend. Half of a batch may hold none of a lot that's certainly in the whole, so a chain of certain parents needn't make a certain origin.

## Running it
Build it with `stet build`, and then:

    tmp/main example/places.csv example/mill.csv example/sewing.csv
    tmp/main example/places.csv example/mill.csv example/sewing.csv --json

The first prints [example/report.txt](example/report.txt), which includes:

    Order-17, shipped 2026-03-09 10:00:00 (2,000 g of it came back)
      80,000 g, of which 39,000 to 80,000 g (48.7% to 100.0%) is certified
      parent  Shirts-1   certain, at least 80,000 g
      origin  Y-organic  certain, at least 39,000 g
      origin  Y-plain    possible

The second prints one object with the lists `batches`, `shipments`, `runs` and `bins`, whose fields are at the top of [src/findings.stet](src/findings.stet).

It exits with 1 for a mistake in the note or the books, naming the file and the line, with 2 for a wrong command line or an unreadable file, and with 3 if output was lost, or quietly with 141 if its pipe was closed. A discrepancy isn't an error.

## The input
All files are CSV in UTF-8. The first is the note of places, with the columns `place` and `kind`. A kind is `mixed` or `oldest-first` for a bin, or `machine` for any process, such as knitting, dyeing or sewing.

The rest are stock books, with the columns `time`, `action`, `from`, `to`, `grams`, `batch` and `certified_grams`, and if you like `from_batch`. A time is `2026-03-02` or `2026-03-02 14:30`, with seconds if you like, and all books share one clock. Record each movement once, in any book, and leave the cells that it doesn't use blank.

| action | from | to | grams | batch | certified_grams | from_batch |
|-|-|-|-|-|-|-|
| `receive` a lot, or opening stock | | place | yes | new name, or an earlier lot's | blank means 0 | |
| `move` | place | place | yes | | | if known |
| `make` a batch | place | place | yes | new name | | if known |
| `waste` | place | | yes | | | if known |
| `return` unused material | place | place, or `supplier` | yes | | | if known |
| `return` shipped goods | shipment | place | yes | | | |
| `ship`, on one row or several | place | shipment | yes | | | if known |
| `empty`: cleaned out, or found empty | place | | | | | |

Until a machine is recorded as `empty`, whatever hasn't come out of it may still be inside, and may turn up in any later batch.

## A lot in several deliveries
A `receive` row may repeat the name on an earlier `receive` row, in any book and into any place. Those rows are *deliveries* of one lot. This is [example/deliveries.csv](example/deliveries.csv), in which `greige-bin` is mixed:

    time,action,from,to,grams,batch,certified_grams
    2026-03-01,receive,,greige-bin,600,Y,600
    2026-03-02,receive,,greige-bin,400,Y,300
    2026-03-03,ship,greige-bin,Order-1,500,,

Its report includes:

    Y, received 2026-03-01 00:00:00 (first of 2 deliveries)
      1,000 g, of which 900 g (90.0%) is certified

    Order-1, shipped 2026-03-03 00:00:00
      500 g, of which 400 to 500 g (80.0% to 100.0%) is certified
      parent  Y  certain, at least 500 g

- Both reports list the lot once, in the position and with the time of its first delivery, and with the totals of its rows. Only the text says how many deliveries it had.
- A link is to the lot as a whole, so it can be certain even if no one delivery has to be there. Links are in the order in which batches are listed.
- Each delivery keeps its own certified weight, and takes its own turn in an oldest-first bin.
- Every delivery has the lot's name as its label, so one pick may draw on several. But a slip can't say which, so such a lot can only be picked if all its deliveries are wholly certified, or none has any certified cotton. Otherwise the books are refused at the earliest row that picks it, whenever and wherever the deliveries came, and they need a name each.
- `receive` rows in different books that have the same time, place, lot, weight and certified weight are taken to be copies, and are refused, even with `--in-order`. Within one book, they're two deliveries.
- A `make` row needs a new name, and a `receive` row can't use the name of a batch that was made.

## Saying which batch was picked
A row with a `from_batch` *picks*: all its grams were of that batch, though they may be any grams of it. This is [example/slips.csv](example/slips.csv), in which `greige-bin` is mixed:

    time,action,from,to,grams,batch,certified_grams,from_batch
    2026-03-01,receive,,greige-bin,1000,F-organic,1000,
    2026-03-02,receive,,greige-bin,1000,F-plain,,
    2026-03-03,ship,greige-bin,Order-1,900,,,
    2026-03-04,move,greige-bin,finished-goods,600,,,F-organic
    2026-03-05,ship,finished-goods,Order-2,600,,,F-organic

With no picks, each order could be 0 to 100% certified. With them, Order-2 is all certified. Its 600 g were in the bin all along, so Order-1 has at most 400 g of certified cotton.

- **Labels.** Only grams that came into the place with that label can be picked. What a `receive` or `make` row puts in has its `batch` as its only label, and what a `move` or `return` row puts in has its `from_batch`. Labels don't outlast the emptying of a bin, or the end of a machine's run.
- **Held grams.** Picked grams are *held* for their row from when they came into the place, so a pick can change the figures of earlier rows. Picks are met in row order, each from the newest earlier loads with its label, of what isn't yet picked. A pick may be of any age.
- **Ages.** A pick from an oldest-first bin may really have been of any load with its label that came in before it, since the bin was last empty. So everything that entered from the time of the first such load to the time of the last is equally old, including what waste or a return left behind meanwhile. Such *spans* join if they share a time. Other stock keeps its turn.
- **Other rows** follow the rules below on the stock that isn't held. Grams found missing are never held ones. A machine's gain is never in a pick, and counts as stock that isn't held from the start of its run.
- **Refusals.** Books are refused if a row picks more than came in with that label, less earlier picks, or if a row that doesn't pick needs more than the stock that isn't held. The first message says how much could be picked, and the second also names a later row that grams are held for.

## Where the books leave room for doubt
- **Stock that's missing from an oldest-first bin.** If the bin is found `empty` with L grams missing, that much may have been passed over since it was last empty. In that stretch, a `move`, `make` or `ship` row of W grams may take any of the oldest W + L grams that the books have in the bin, or any grams if it holds fewer. What's passed over keeps its age, and other stretches are unaffected.
- **Waste and returns from an oldest-first bin.** Unless it picks, a `waste` row, or a `return` row to anywhere, may take any grams in the bin that aren't held. All that stays behind then counts as having entered at that row's time, so it's equally old, and still goes before later loads. Both rules can apply in one stretch.
- **Two books at the same time.** Books are refused if two rows in different books have exactly the same time and use the same place or shipment, and at least one of them takes from it or empties it. Rows that both only put in are fine, and `supplier` is no place. Give such rows times of day, or use `--in-order` to vouch that the book that's named first comes first. Without that option, the order of the books changes only the order of listing. Within one book, the higher row comes first.
- **A book that runs newest first.** If a book's times fall at least once and never rise, its rows of one time may be backwards too. It's refused if two of them use the same place or shipment, and at least one takes from it or empties it, even with `--in-order`. List such a book oldest first.

## How sure it is
The figures take the books at their word, so these limits remain:
- A loss counts only once an `empty` row shows it. Until then a least figure can be too high, and that row can widen figures that were reported before it.
- A loss can lengthen the lists of possible links, since a few grams of any earlier lot in its stretch may have been passed over. So can waste and returns.
- Picks are taken at their word. A wrong slip that the stock could have met gives wrong figures, for other rows too.
- A slip can widen other rows' ranges. In an oldest-first bin it makes a span equally old, and on a `move` or a `return` it labels a newer load for a later pick to take.
- A newest-first book isn't noticed if all its rows have one time, as a single day's export may, or if its times rise anywhere, as when two exports are joined. Its rows of one time are then followed backwards.
- A copy is only noticed by a `receive` row that's the same in another book. A row that's repeated within one book, or copied with another time, place, name or weight, is counted twice. So is any other kind of row, unless it's refused as a clash or for its batch's name. Two suppliers' lots with one name count as one lot.
- Other columns are ignored, even one whose heading is nearly `from_batch`, such as `from batch`. Its slips then don't count.
- A quoted cell may span lines. So if two rows each end in a lone ditto mark (`"`), they're read as one, and the second is lost.
- A shipment's name is one shipment, however far apart its rows are. An order number that's used again a year later is merged with the old one.
- A shipment's figures are for all that was shipped. There are none for what the customer kept after a return, and certified grams that came back can be counted again in a later order.
- Labeled stock that's moved on a blank row can't be picked again, even if it can only be one batch.
- Dye or water should be a `receive` row into the machine, since only a machine's net gain is seen. If 5 g of unrecorded dye replaces 5 g of certified fabric, the batch is still called all certified.

The program turns the rows into a *history*: a graph of which loads and heaps went into which. Certified ranges and links' least weights are proved right for that history. That it allows exactly what the books do is only tested.

The proofs don't cover reading the files or printing the reports. That the program never crashes or hangs is only tested too.

**Proved of the books**
- Rows are followed in order of time. Only `receive` rows share a name. Each batch has the time of the first row that names it and the weight of them all, and a lot has their certified weight. A shipment has the weight of all its rows, and the time of the last.
- No batch has a parent or an origin that first arrived, or was made, after it.
- A link is only made where the rows give the material a route, as defined in [src/routes.stet](src/routes.stet). Once a place is found `empty`, or a bin's last gram is taken, it passes on only the batches that later rows bring into it.
- A row that picks takes only that batch, so it can only pass on that batch and what it may have been made of. No gram is used twice, whether it's held or not.
- Without `--in-order`, books that break the rule for "Two books at the same time" are refused, and that check refuses no others.
- The same goes for a delivery that two books both record, and for rows that clash within a book that was found to run newest first, with `--in-order` or without. Finding which books run that way is only tested.
- Books that pick a lot of several deliveries, which is only partly certified, are refused. That check names the earliest such row, and refuses no other books.
- An oldest-first bin keeps the stock that isn't held in order of age, and gives out the oldest first. If L grams may be passed over, a load of W grams may hold just the batches that may be in the oldest W + L. Working out L, and when waste, returns or picks make stock equally old, is only tested.
- In every machine run, grams in equal grams out plus waste and discrepancy. Every run is reported, and a machine's runs add up to just the weights in, out and wasted of its rows.
- Every bin is reported, with the weights in, out, wasted and on hand that its rows give. It balances, and neither its discrepancy nor its stock is below 0.
- Books are refused if a row overdraws a bin, or takes from a machine that isn't loaded. That check names such a row's file and line, and refuses no other books. Nothing is reported from books that are refused.
- A least certified weight is at least 0 and no more than the most, and the most is no more than the whole weight. A link's least weight is within the whole weight too.

The rules on arrival, routes and picks treat a lot as a whole. That a batch has none of a delivery that came later, or was cleared out earlier, is only tested.

**Proved of the history,** for every way that material could have gone through it, as defined in [src/flows.stet](src/flows.stet):
- The certified cotton in a batch or a shipment is within the reported range, and some way reaches each end of it.
- A link's least weight is always there, and some way needs no more. A link is certain just when that's above 0.
- The links are to just the batches that the history leads back to.

Where there are many small sources, a quicker method that isn't proved proposes how they flow. Each proposal is checked as it's used, so a wrong one would crash the program, and couldn't give a wrong figure.

**Only tested**
- That the history allows exactly what the books do. It's proved to invent no route, but not to keep every one, nor to put a machine's gain in the right place. On small random books, all links and figures match a model that tries every path of every gram. Those books come in three files, and move material among two bins of each kind, two machines and two shipments. The figures also match a library's maximum flow, on longer histories too.
- Which loss a row is given, which rows may take any grams, and the weights and the age of what's passed over or left behind. The model has those rules. Random books are also acted out with any grams vanishing, wasted or returned, and every range and link must be true of the outcome.
- Which grams are held for a pick, its span, and the other refusals of picks. The model has those rules too. Random books are acted out with picks from any labeled load, and every range and link must be true of the outcome. Slips that are written from what really happened are accepted and give true figures, unless they pick a lot whose deliveries aren't certified alike. On random books, picks change no run or balance, and with no oldest-first bin, books with picks have no wider range or further link than with none.
- That a lot is linked at most once and in its place, that each delivery's certified cotton only goes where that delivery could, and that sharing a name changes no run or balance. The model has deliveries too.
- That the order of books with no clash changes no link or figure, that a book which is listed newest first gives the same figures or is refused, and that a refusal names rows that clash or are copies.
- Where one run ends and the next begins, its times, and whether it's open. Also where a batch was made, how a time is written in a record, and how much of a shipment came back.
- Reading the files, whatever their remarks say, the order of rows with the same time, and all other refusals.
- That each batch and shipment is printed once, and that the text and the JSON say what the records do.

## Size
A book of 1.2 million rows, with oldest-first bins and machines that are emptied after each run, took 1 to 3 seconds and 500 MB, or about a fifth longer and 560 MB when its moves, waste and shipments all picked. It takes about as long if its lots come in many deliveries. 10,000 short books took under a second. Time grows with the square of the size in these cases:
- Mixed bins or machines are never emptied, so each batch may descend from all earlier ones. 46,000 such rows gave 1.7 GB of links in 35 seconds. Even with just one lot, 30,000 rows took 20 seconds. It takes about five times as long if each order may draw on thousands of small lots or gains: 6,000 such rows took 5 seconds.
- An oldest-first bin goes a long time without being empty, and has a loss, or frequent waste or returns. 6,000 lots and 3,000 shipments in one such stretch gave 1 GB of links in 3 seconds.
- An oldest-first bin has a long span, which makes it like a mixed one. 15,000 rows of one lot, which kept being delivered and picked, took 3 seconds.
- One shipment or batch is made of very many lots, deliveries, batches or rows. 10,000 lots took up to 2 seconds, and 20,000 batches 4 seconds.

It can grow faster, up to the cube, if the same material keeps going round between places that are never emptied. 1,800 rows that reworked nearly all of a store 600 times took 3 seconds, and 2,500 rows that passed half of one back and forth took 27.
