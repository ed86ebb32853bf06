BATCHES

Y-organic, received 2026-03-02 08:00:00
  100,000 g, of which 100,000 g (100.0%) is certified

Y-plain, received 2026-03-02 09:00:00
  80,000 g, of which 0 g (0.0%) is certified

F-1, made in knitter 2026-03-03 16:00:00
  112,000 g, of which 92,000 to 100,000 g (82.1% to 89.3%) is certified
  parent  Y-organic  certain, at least 92,000 g
  parent  Y-plain    certain, at least 12,000 g

F-2, made in knitter 2026-03-04 12:00:00
  19,500 g, of which 0 g (0.0%) is certified
  parent  Y-plain  certain, at least 19,500 g

F-navy, made in dye-bath 2026-03-05 15:00:00
  101,500 g, of which 60,500 to 100,000 g (59.6% to 98.6%) is certified
  parent  F-1        certain, at least 80,500 g
  parent  F-2        possible
  origin  Y-organic  certain, at least 60,500 g
  origin  Y-plain    possible

Shirts-1, made in sewing 2026-03-06 17:00:00
  90,000 g, of which 49,000 to 90,000 g (54.4% to 100.0%) is certified
  parent  F-navy     certain, at least 90,000 g
  origin  Y-organic  certain, at least 49,000 g
  origin  Y-plain    possible

SHIPMENTS

Order-17, shipped 2026-03-09 10:00:00 (2,000 g of it came back)
  80,000 g, of which 39,000 to 80,000 g (48.7% to 100.0%) is certified
  parent  Shirts-1   certain, at least 80,000 g
  origin  Y-organic  certain, at least 39,000 g
  origin  Y-plain    possible

MACHINE RUNS, in grams

machine   started                   in      out   waste  discrepancy
knitter   2026-03-03 08:00:00  120,000  117,000   2,500          500
knitter   2026-03-04 08:00:00   20,000   19,500     500            0
dye-bath  2026-03-05 08:00:00  100,000  101,500       0       -1,500
sewing    2026-03-06 08:00:00  101,500   90,000  11,000          500  may still be inside

BINS, in grams

bin                  in      out  waste  discrepancy  on hand
yarn-store      185,000  140,000      0            0   45,000
greige-bin      131,500  100,000      0            0   31,500
dyed-rack       101,500  101,500      0            0        0
finished-goods   92,000   80,000      0            0   12,000
