test "a batch's newest loads are released first, and no other batch's" {
  var reserve = Reserve.new()
  reserve.hold(0, Part { parcel: 1, grams: 10 })
  reserve.hold(0, Part { parcel: 2, grams: 10 })
  reserve.hold(3, Part { parcel: 3, grams: 10 })
  expect reserve.release(0, 4) == [Part { parcel: 2, grams: 4 }]
  expect reserve.release(0, 16) == [Part { parcel: 2, grams: 6 }, Part { parcel: 1, grams: 10 }]
  expect reserve.by_batch.keys() == [3]
}

test "loads of one parcel are joined, unless another came between them" {
  var reserve = Reserve.new()
  for parcel in [1, 2, 1, 1] { reserve.hold(0, Part { parcel, grams: 10 }) }
  expect reserve.release(0, 40).map(part => (part.parcel, part.grams))
    == [(1, 20), (2, 10), (1, 10)]
}
