// The findings as one JSON object, written a record at a time.
import json
import ./ancestry { Ancestry }
import ./findings

pub fn write<E>(ancestry: Ancestry, add: fn([u8]) fails E) {
  var list = ListWriter {}
  add("\{\"batches\":[")
  findings.each_batch(ancestry, batch => add(list.item(json.encode(batch))))
  add(list.begin_next("shipments"))
  findings.each_shipment(ancestry, shipment => add(list.item(json.encode(shipment))))
  add(list.begin_next("runs"))
  for run in findings.runs(ancestry) { add(list.item(json.encode(run))) }
  add(list.begin_next("bins"))
  for bin in findings.bins(ancestry) { add(list.item(json.encode(bin))) }
  add("\n]}\n")
}

type ListWriter { has_items: Bool = false }

fn ListWriter.item(edit self, record: Str) -> Text {
  if replace(edit @has_items, true) { ",\n{record}" } else { "\n{record}" }
}

fn ListWriter.begin_next(edit self, name: Str) -> Text {
  @has_items = false
  "\n],\n\"{name}\":["
}
