test "parents stop at the nearest batch, and origins go on to the lots" {
  var history = History.new()
  now = Moment.epoch()
  yarn = history.introduce(:lot("yarn", 0), now, 10)
  thread = history.introduce(:lot("thread", 0), now, 1)
  _ = history.introduce(:lot("unused", 0), now, 5)
  fabric = history.combine(:made("fabric"), now, [yarn])
  heap = history.combine(:unnamed, now, [fabric, thread])
  shirts = history.combine(:made("shirts"), now, [heap])

  expect shirts.grams == 11
  expect history.sources(shirts.parcel, :parents) == [thread.parcel, fabric.parcel]
  expect history.sources(shirts.parcel, :origins) == [yarn.parcel, thread.parcel]
  expect history.sources(yarn.parcel, :origins).is_empty()
}

test "a source that's reached in two ways is listed once" {
  var history = History.new()
  now = Moment.epoch()
  half = Part { ..history.introduce(:lot("yarn", 0), now, 10), grams: 5 }
  first = history.combine(:unnamed, now, [half])
  second = history.combine(:unnamed, now, [half])
  fabric = history.combine(:made("fabric"), now, [first, second])
  expect history.sources(fabric.parcel, :parents) == [half.parcel]
}
