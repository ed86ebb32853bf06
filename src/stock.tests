// Adds a lot of 10 g at each of these hours. Each is named for its position, from 0.
fn stock_of(edit history: History, order: Order, hours: [Int]) -> Stock {
  var stock = Stock.new(order)
  for at, hour in hours {
    lot = history.introduce(:lot("{at}", 0), Moment.epoch() + 1h * hour, 10)
    stock.add(edit history, lot, history.parcels[lot.parcel].time)
  }

  stock
}

fn lots_drawn(edit stock: Stock, edit history: History, grams: Grams) -> Text {
  load = history.combine(:unnamed, Moment.epoch() + 24h, stock.draw(grams))
  lots = history.sources(load.parcel, :origins)
  lots.filter_map(lot => history.parcels[lot].batch_name()).join(" ")
}

test "oldest-first stock is used a layer at a time" {
  var history = History.new()
  var stock = stock_of(edit history, :oldest_first, [1, 2, 3])
  expect lots_drawn(edit stock, edit history, 6) == "0"
  expect lots_drawn(edit stock, edit history, 14) == "0 1"
  expect lots_drawn(edit stock, edit history, 10) == "2"
}

test "loads that came at the same time are equally old" {
  var history = History.new()
  var stock = stock_of(edit history, :oldest_first, [1, 1, 2])
  expect lots_drawn(edit stock, edit history, 1) == "0 1"
}

test "any gram of mixed stock may be drawn" {
  var history = History.new()
  var stock = stock_of(edit history, :mixed, [1, 2, 3])
  expect lots_drawn(edit stock, edit history, 29) == "0 1 2"
  expect lots_drawn(edit stock, edit history, 1) == "0 1 2"
}

test "stock that was used up or cleared forgets its lots" {
  var history = History.new()
  var stock = stock_of(edit history, each(Order.all), [1, 2])
  if each(true, false) { stock.clear() } else { _ = stock.draw(20) }
  lot = history.introduce(:lot("new", 0), Moment.epoch() + 2h, 5)
  stock.add(edit history, lot, history.parcels[lot.parcel].time)
  expect lots_drawn(edit stock, edit history, 5) == "new"
}

test "blended stock is as old as a load that comes at that time, and older than a later one" {
  var history = History.new()
  var stock = stock_of(edit history, :oldest_first, [1, 2][..each(1, 2)])
  stock.blend(edit history, Moment.epoch() + 3h)
  for (name, hour) in [("same", 3), ("later", 4)] {
    lot = history.introduce(:lot(name, 0), Moment.epoch() + 1h * hour, 5)
    stock.add(edit history, lot, history.parcels[lot.parcel].time)
  }

  drawn = lots_drawn(edit stock, edit history, 1)
  expect drawn.starts_with("0 ") and drawn.ends_with(" same")
}
