# lot-ancestry

Turns a garment factory's stock books into batch links. For every batch and shipment, it gives:

- its **parents** (the batches it was made from) and its **origins** (the received lots behind those). Each is *certain*, with the least weight that must be there, or merely *possible*
- the **least and most certified cotton** that it could contain.

It also balances every machine run and every bin. It never assumes an even blend. Half of a batch may hold none of a lot that's certainly in the whole, so a chain of certain parents needn't make a certain origin.

## Running it
Build it with `stet build`, and then:

    tmp/main example/places.csv example/mill.csv example/sewing.csv
    tmp/main example/places.csv example/mill.csv example/sewing.csv --json

The first prints [example/report.txt](example/report.txt), which includes:

    Order-17, shipped 2026-03-09 10:00:00 (2,000 g of it came back)
      80,000 g, of which 39,000 to 80,000 g (48.7% to 100.0%) is certified
      parent  Shirts-1   certain, at least 80,000 g
      origin  Y-organic  certain, at least 39,000 g
      origin  Y-plain    possible

The second prints one object with the lists `batches`, `shipments`, `runs` and `bins`, whose fields are at the top of [src/findings.stet](src/findings.stet).

It exits with 1 for a mistake in the note or the books, naming the file and the line, with 2 for a wrong command line or an unreadable file, and with 3 if output was lost. A discrepancy isn't an error.

## The input
All files are CSV in UTF-8. The first is the note of places, with the columns `place` and `kind`. A kind is `mixed` or `oldest-first` for a bin, or `machine` for any process, such as knitting, dyeing or sewing.

The rest are stock books, with the columns `time`, `action`, `from`, `to`, `grams`, `batch` and `certified_grams`. A time is `2026-03-02` or `2026-03-02 14:30`, with seconds if you like, and all books share one clock. Record each movement once, in any book, and leave the cells that it doesn't use blank.

| action | from | to | grams | batch | certified_grams |
|-|-|-|-|-|-|
| `receive` a lot, or opening stock | | place | yes | new name | blank means 0 |
| `move` | place | place | yes | | |
| `make` a batch | place | place | yes | new name | |
| `waste` | place | | yes | | |
| `return` unused material | place | place, or `supplier` | yes | | |
| `return` shipped goods | shipment | place | yes | | |
| `ship`, on one row or several | place | shipment | yes | | |
| `empty`: cleaned out, or found empty | place | | | | |

Until a machine is recorded as `empty`, whatever hasn't come out of it may still be inside, and may turn up in any later batch.

## How sure it is
**Proved**
- In every run that's reported, grams in equal grams out plus waste and discrepancy. Each place's runs add up to just the weights in, out and wasted of the rows that were read.
- The search for parents and origins never finds material that's dated after the batch. This rests on a check, made at run time whenever material is put together, that no part is dated after the whole.
- A draw gives just the weight asked for, and only from what's in the place. A place that's cleared or used up keeps nothing, and its next load is mixed with nothing. That the right rows clear and draw on the right places is only tested.
- The report isn't started unless the books were followed to their end.

**Only tested**
- That the links are complete, that certain and possible are told apart, and that the least and most figures are exact. On small random books, they match a model that tries every path of every gram. The figures also match a library's maximum flow.
- Reading the files, refusing bad rows, where one run ends and the next begins, and the printed text and JSON.

## Size
A book of 1.2 million rows, with oldest-first bins and machines that are emptied after each run, took 3 seconds and 400 MB. Time grows with the square of the size in two cases. If mixed bins or machines are never emptied, each batch may descend from all earlier ones, and 46,000 such rows gave 1.7 GB of links in 35 seconds. And one shipment made from 10,000 different lots took up to half a minute.
