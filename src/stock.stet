// What lies in one place, and which of it goes next.
import ./parcels { Grams, History, Part }

pub type Order = mixed | oldest_first

// Any gram of a layer may be taken before any other, but no layer is touched until those in front
// of it are gone. Mixed stock is all one layer.
pub type Stock { order: Order, layers: Deque<Part> }

pub fn Stock.new(order: Order) -> Stock { Stock { order, layers: Deque() } }

spec fn Stock.holds(self, part: Part) -> Bool {
  any layer in @layers.items() { layer.parcel == part.parcel }
}

spec fn weight(parts: [Part]) -> Int { parts.sum(part => part.grams) }

// Puts a load in, at the time of its parcel.
pub fn Stock.add(edit self, edit history: History, load: Part) {
  // In an empty place, a load is mixed with nothing.
  claim if (old @layers).is_empty() { @layers.size == 1 and @layers[0] == load }

  now = history.parcels[load.parcel].time
  if @layers.last() is some(newest)
      and (@order is :mixed or history.parcels[newest.parcel].time == now) {
    // allow(slow-guard): it looks at two parts.
    @layers.set(@layers.size - 1, history.combine(:unnamed, now, [newest, load]))
  } else {
    @layers.push_back(load)
  }
}

// Takes out this much, which has to be there.
pub fn Stock.draw(edit self, grams: Grams) -> List<Part> {
  claim weight(result) == grams
  claim weight(@layers.items()) == weight(old @layers.items()) - grams

  // Only what's there is given out, and taking the last gram leaves no trace behind.
  claim every part in result { (old self).holds(part) }

  claim if grams == weight(old @layers.items()) { @layers.is_empty() }

  var parts = List<Part>(), wanted: Int = grams
  while wanted > 0 {
    invariant wanted >= 0 and weight(parts) == grams - wanted
    invariant weight(@layers.items()) + weight(parts) == weight(old @layers.items())
    invariant every layer in @layers.items() { (old self).holds(layer) }

    oldest = @layers.pop_front() else panic("no more is drawn than the place holds")
    taken = min(wanted, oldest.grams)
    parts.push(Part { ..oldest, grams: taken })
    if taken < oldest.grams {
      @layers.push_front(Part { ..oldest, grams: oldest.grams - taken })
    }

    wanted -= taken
  }

  parts
}

pub fn Stock.clear(edit self) {
  claim @layers.is_empty()

  @layers.clear()
}
