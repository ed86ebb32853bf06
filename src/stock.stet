// What lies in one place, and which of it goes next.
import ./parcels { Grams, History, ParcelId, Part, grams_of }

pub type Order = mixed | oldest_first

// Any gram of a layer may be taken before any other, but no layer is touched until those in front
// of it are gone, unless some of them may be missing. Mixed stock is all one layer.
pub type Stock {
  pub readonly order: Order,
  layers: Deque<Part>,
  blended_at: Moment? = none,  // when it was last all made equally old
}
  claim @order is :oldest_first or @layers.size <= 1

pub fn Stock.new(order: Order) -> Stock { Stock { order, layers: Deque() } }

spec fn Stock.holds(self, part: Part) -> Bool {
  any layer in @layers.items() { layer.parcel == part.parcel }
}

spec fn weight(parts: [Part]) -> Int { parts.sum(part => part.grams) }

// Every part weighs something, so more of them weigh more.
proof fn prefixes_grow(parts: [Part], count: Int) {
  require 0 <= count <= parts.size

  claim every at in 0..count { weight(parts[..at]) < weight(parts[..count]) }
  claim every at in count..=parts.size { weight(parts[..at]) >= weight(parts[..count]) }
}

pub spec fn Stock.grams(self) -> Int { weight(@layers.items()) }

pub spec fn Stock.grams_of(self, id: Int) -> Int {
  claim result >= 0

  grams_of(@layers.items(), id)
}

pub spec fn Stock.may_contain(self, history: History, batch: Text) -> Bool {
  any layer in @layers.items() { history.may_contain(layer.parcel, batch) }
}

// Whether the batch may be in a layer that begins within the oldest `grams`.
spec fn Stock.has_within(self, history: History, grams: Int, batch: Text) -> Bool {
  any at, layer in @layers.items() {
    weight(@layers.items()[..at]) < grams and history.may_contain(layer.parcel, batch)
  }
}

// Each layer came in later than those in front of it, and none after `now`.
pub spec fn Stock.is_by_age(self, history: History, now: Moment) -> Bool {
  (every layer in @layers.items() { history.has_by(layer.parcel, now) })
    and every back in 0..@layers.size {
      every front in 0..back {
        history.time_of(@layers[front]) < history.time_of(@layers[back])
      }
    }
}

// Puts a load in, at the time of its parcel. It's as old as all that has come in, or been blended,
// from `since` on.
pub fn Stock.add(edit self, edit history: History, load: Part, since: Moment) {
  proved require load.parcel < history.parcels.size and @is_by_age(history, history.time_of(load))
  require since <= history.parcels[load.parcel].time
  proved require every id: ParcelId { @grams_of(id) + load.grams_of(id) <= history.unused(id) }

  claim every id: ParcelId {
    history.unused(id) - @grams_of(id)
      == (old history).unused(id) - (old self).grams_of(id) - load.grams_of(id)
  }

  claim history.continues(old history) and @grams() == old @grams() + load.grams
  claim every batch: Text {
    @may_contain(history, batch)
      == ((old self).may_contain(old history, batch) or history.may_contain(load.parcel, batch))
  }

  // In an empty place, a load is mixed with nothing.
  claim if (old @layers).is_empty() { @layers.size == 1 and @layers[0] == load }

  // A load goes to the back, and in oldest-first stock it's never mixed with older material.
  claim @is_by_age(history, history.time_of(load))
  claim @layers.last() is some(back) and history.time_of(back) == history.time_of(load)
  claim every at, layer in (old @layers).items() {
    if @order is :oldest_first
        and history.time_of(layer) < since
        and not (@blended_at is some(blended) and blended >= since) {
      @layers.get(at) == layer
    }
  }

  now = history.parcels[load.parcel].time
  was_blended = @blended_at is some(blended) and blended >= since
  if @layers.last() is some(newest)
      and (@order is :mixed or was_blended or history.parcels[newest.parcel].time >= since) {
    @layers.set(@layers.size - 1, history.combine(:unnamed, now, [newest, load]))
  } else {
    @layers.push_back(load)
  }
}

// Takes out this much, which has to be there.
pub fn Stock.draw(edit self, grams: Grams) -> List<Part> {
  claim weight(result) == grams
  claim weight(@layers.items()) == weight(old @layers.items()) - grams
  claim every id: ParcelId {
    grams_of(result, id) + @grams_of(id) == (old self).grams_of(id)
  }

  // Only what's there is given out, and taking the last gram leaves no trace behind.
  claim every part in result { (old self).holds(part) }
  claim every layer in @layers.items() { (old self).holds(layer) }

  claim if grams == weight(old @layers.items()) { @layers.is_empty() }

  // The layers go from the front, and only the last one that's reached may be split.
  claim 1 <= result.size <= old @layers.size
  claim every at, part in result { part.parcel == (old @layers)[at].parcel }
  claim every at in 0..result.size - 1 { result[at] == (old @layers)[at] }
  claim every at in 0..old @layers.size {
    (at < result.size) == (weight((old @layers).items()[..at]) < grams)
  }

  claim every at, layer in @layers.items() {
    layer.parcel == (old @layers)[old @layers.size - @layers.size + at].parcel
  }

  // Nothing leaves while something older stays.
  claim every history: History {
    every now: Moment {
      if (old self).is_by_age(history, now) {
        @is_by_age(history, now) and every part in result {
          every layer in @layers.items() { history.time_of(part) <= history.time_of(layer) }
        }
      }
    }
  }

  var parts = List<Part>(), wanted: Int = grams
  while wanted > 0 {
    invariant wanted >= 0 and weight(parts) == grams - wanted
    invariant weight(@layers.items()) + weight(parts) == weight(old @layers.items())
    invariant if wanted > 0 { parts + @layers.items() == (old @layers).items() }
    invariant parts.size - 1 <= old @layers.size - @layers.size <= parts.size
    invariant if wanted == 0 {
      1 <= parts.size <= old @layers.size
        and weight((old @layers).items()[..parts.size - 1])
          < grams
          <= weight((old @layers).items()[..parts.size])
    }

    oldest = @layers.pop_front() else panic("no more is drawn than the place holds")
    taken = min(wanted, oldest.grams)
    parts.push(Part { ..oldest, grams: taken })
    if taken < oldest.grams {
      @layers.push_front(Part { ..oldest, grams: oldest.grams - taken })
    }

    wanted -= taken
  }

  parts
}

// Takes out this much, and may pass over `loss` grams that are older, since those may not really be
// there. So the load is any part of the oldest `grams + loss`.
pub fn Stock.draw_past(edit self, edit history: History, grams: Grams, loss: Int) -> List<Part> {
  proved require loss >= 0 and any now: Moment { @is_by_age(history, now) }
  proved require every id: ParcelId { @grams_of(id) <= history.unused(id) }

  claim history.continues(old history) and @order == old @order
  claim weight(result) == grams and @grams() == old @grams() - grams
  claim every id: ParcelId {
    history.unused(id) - @grams_of(id) - grams_of(result, id)
      == (old history).unused(id) - (old self).grams_of(id)
  }

  claim every now: Moment {
    if (old self).is_by_age(old history, now) {
      @is_by_age(history, now) and every part in result { history.has_by(part.parcel, now) }
    }
  }

  claim every batch: Text {
    if @may_contain(history, batch) { (old self).may_contain(old history, batch) }
  }

  // The load may have any batch that's within reach, and no other.
  claim every batch: Text {
    (any part in result { history.may_contain(part.parcel, batch) })
      == (old self).has_within(old history, grams + loss, batch)
  }

  // With no loss, nothing is mixed, and nothing leaves while something older stays.
  claim if loss == 0 {
    history == old history and every part in result {
      every layer in @layers.items() { history.time_of(part) <= history.time_of(layer) }
    }
  }

  reach = @weigh_up_to(grams + loss)
  proof prefixes_grow(@layers.items(), @layers.size)
  prove every batch: Text {
    @has_within(history, grams + loss, batch) == @has_within(history, reach, batch)
  }

  if reach <= grams or reach <= @layers[0].grams { return @draw(grams) }

  parts = @draw(reach)
  prove every batch: Text {
    (any part in parts { history.may_contain(part.parcel, batch) })
      == (old self).has_within(history, reach, batch)
  }

  newest = history.parcels[parts[parts.size - 1].parcel].time
  heap = history.combine(:unnamed, newest, parts)
  @put_back(edit history, Part { ..heap, grams: reach - grams })
  [Part { ..heap, grams }]
}

// The stock's weight, or the limit if that's less.
fn Stock.weigh_up_to(self, limit: Int) -> Int {
  claim result == min(@grams(), limit)

  var total = 0
  for at, layer in @layers {
    invariant total == weight(@layers.items()[..at])

    if total >= limit { break }
    total += layer.grams
  }

  min(total, limit)
}

// Leaves what was passed over at the front. It can share a layer with newer material, because it's
// no more than the loss, which the next load may pass over again.
fn Stock.put_back(edit self, edit history: History, passed_over: Part) {
  proved require @order is :oldest_first and passed_over.parcel < history.parcels.size
  proved require any now: Moment { @is_by_age(history, now) }
  proved require every layer in @layers.items() {
    history.time_of(passed_over) <= history.time_of(layer)
  }

  proved require every id: ParcelId {
    @grams_of(id) + passed_over.grams_of(id) <= history.unused(id)
  }

  claim history.continues(old history) and @order == old @order
  claim @grams() == old @grams() + passed_over.grams
  claim every id: ParcelId {
    history.unused(id) - @grams_of(id)
      == (old history).unused(id) - (old self).grams_of(id) - passed_over.grams_of(id)
  }

  claim every now: Moment {
    if (old self).is_by_age(old history, now) and (old history).has_by(passed_over.parcel, now) {
      @is_by_age(history, now)
    }
  }

  claim every batch: Text {
    @may_contain(history, batch)
      == ((old self).may_contain(old history, batch)
        or history.may_contain(passed_over.parcel, batch))
  }

  time = history.parcels[passed_over.parcel].time
  if @layers.first() is some(next) and history.parcels[next.parcel].time == time {
    @layers.set(0, history.combine(:unnamed, time, [passed_over, next]))
  } else {
    @layers.push_front(passed_over)
    prove every at in 1..@layers.size { @layers[at] == (old @layers)[at - 1] }
  }
}

// Makes all of the stock equally old, as if it had just come in, so that any of it may go next.
pub fn Stock.blend(edit self, edit history: History, now: Moment) {
  proved require @is_by_age(history, now)
  proved require every id: ParcelId { @grams_of(id) <= history.unused(id) }

  claim history.continues(old history) and @order == old @order
  claim @grams() == old @grams() and @is_by_age(history, now)
  claim every id: ParcelId {
    history.unused(id) - @grams_of(id) == (old history).unused(id) - (old self).grams_of(id)
  }

  // All that was there is now in the one layer, which any load is taken from.
  claim @layers.size <= 1
  claim every batch: Text {
    @may_contain(history, batch) == (old self).may_contain(old history, batch)
  }

  @blended_at = now

  // A new parcel for every such row would make a long chain to trace back through.
  if @layers.size <= 1 { return }
  parts = replace(edit @layers, Deque()).into_list()
  @layers.push_back(history.combine(:unnamed, now, parts))
}

pub fn Stock.clear(edit self) {
  claim @layers.is_empty()

  @layers.clear()
}
