// What's reported, in the names that the books use. The fields' names are the JSON report's too.
import json { Json }
import time
import ./ancestry {
  Ancestry, batch_weighs_its_rows, last_shipped, named_grams, shipped, sources_come_first,
}
import ./balances { Account }
import ./books { Entry }
import ./parcels { Depth, History, ParcelId }
import ./routes
import ./tracer { Range, Share, Tracer }

pub type Certainty = certain | possible
pub data Link { batch: Text, certainty: Certainty, least_grams: Int }

// What a batch or a shipment is made of.
pub data Contents { grams: Int, certified_grams: Range, parents: List<Link>, origins: List<Link> }

pub data Batch is Json { name: Text, time: Text, made_in: Text?, contents: Contents }
pub data Shipment is Json { name: Text, time: Text, returned_grams: Int, contents: Contents }

pub data Run is Json {
  machine: Text,
  started: Text,
  ended: Text,
  in_grams: Int,
  out_grams: Int,
  waste_grams: Int,
  discrepancy_grams: Int,
  is_open: Bool,
}

pub data Bin is Json {
  name: Text,
  in_grams: Int,
  out_grams: Int,
  waste_grams: Int,
  discrepancy_grams: Int,
  on_hand_grams: Int,
}

spec fn Contents.links(self) -> [Link] { @parents + @origins }

// Whether every batch at that depth which the history leads back to has a link.
spec fn are_complete(links: [Link], history: History, id: ParcelId, depth: Depth) -> Bool {
  every source, parcel in history.parcels {
    every batch: Text {
      if history.leads_to(id, source, depth) and parcel.label.names(batch) {
        any link in links { link.batch == batch }
      }
    }
  }
}

// Whether the link is to a source, has its least share, and is certain just if that's above 0.
spec fn Link.is_right_for(self, history: History, id: ParcelId, depth: Depth) -> Bool {
  (@certainty is :certain) == (@least_grams > 0) and any source, parcel in history.parcels {
    parcel.label.names(@batch)
      and history.leads_to(id, source, depth)
      and Share { source, least: @least_grams }.is_right_for(history, id, depth)
  }
}

spec fn Contents.is_right_for(self, history: History, id: ParcelId) -> Bool {
  parcel = history.parcels.get(id) else return false
  are_complete(@parents, history, id, :parents)
    and are_complete(@origins, history, id, :origins)
    and (every link in @parents { link.is_right_for(history, id, :parents) })
    and (every link in @origins { link.is_right_for(history, id, :origins) })
    and if parcel.label is :lot(_, certified) {
      @certified_grams.least == certified and @certified_grams.most == certified
    } else {
      @certified_grams.is_right_for(history, id)
    }
}

spec fn Contents.is_within_its_weight(self) -> Bool {
  0 <= @certified_grams.least <= @certified_grams.most <= @grams
    and every link in @links() { 0 <= link.least_grams <= @grams }
}

spec fn is_first_to_name(entries: [Entry], at: Int, name: Text) -> Bool {
  0 <= at < entries.size
    and entries[at].names(name)
    and every earlier in 0..at { not entries[earlier].names(name) }
}

// There may be far more links than rows, so only one batch's are kept at a time.
pub fn each_batch<E>(ancestry: Ancestry, visit: fn(Batch) fails E) {
  var tracer = Tracer.new(ancestry.history)
  for name, _ in ancestry.batches { visit(batch_named(ancestry, edit tracer, name)) }
}

pub fn each_shipment<E>(ancestry: Ancestry, visit: fn(Shipment) fails E) {
  var tracer = Tracer.new(ancestry.history)
  for name, _ in ancestry.shipments { visit(shipment_named(ancestry, edit tracer, name)) }
}

fn batch_named(ancestry: Ancestry, edit tracer: Tracer, name: Text) -> Batch {
  proved require tracer.is_ready_for(ancestry.history) and ancestry.batches.has(name)

  claim tracer.is_ready_for(ancestry.history) and result.name == name
  claim result.contents.is_right_for(ancestry.history, ancestry.batches[name].parcel)
  claim result.contents.is_within_its_weight()
  claim result.contents.grams == named_grams(ancestry.entries, name)
  claim every at, entry in ancestry.entries {
    if is_first_to_name(ancestry.entries, at, name) { result.time == clock_text(entry.time) }
  }

  // No batch descends from material that arrived after it was made.
  claim every link in result.contents.links() {
    every made in ancestry.entries {
      every at, arrived in ancestry.entries {
        if made.names(name) and is_first_to_name(ancestry.entries, at, link.batch) {
          arrived.is_no_later_than(made)
        }
      }
    }
  }

  // Nor from material that only reached its place before that was emptied.
  claim every link in result.contents.links() {
    every at, made in ancestry.entries {
      if made.names(name) {
        routes.may_move(ancestry.places, ancestry.entries[..at], made, link.batch)
      }
    }
  }

  batch = ancestry.batches.get(name) else panic("it's one of the batches")
  contents = contents_of(ancestry, edit tracer, batch.parcel)
  proof sources_come_first(ancestry, name)
  proof batch_weighs_its_rows(ancestry, name)
  Batch {
    name,
    time: clock_text(ancestry.history.parcels[batch.parcel].time),
    made_in: batch.made_in,
    contents,
  }
}

fn shipment_named(ancestry: Ancestry, edit tracer: Tracer, name: Text) -> Shipment {
  proved require tracer.is_ready_for(ancestry.history) and ancestry.shipments.has(name)

  claim tracer.is_ready_for(ancestry.history) and result.name == name
  claim result.contents.is_right_for(ancestry.history, ancestry.shipments[name].parcel)
  claim result.contents.is_within_its_weight()
  claim result.contents.grams == shipped(ancestry.entries, name)
  claim last_shipped(ancestry.entries, name) is some(last) and result.time == clock_text(last)
  claim every link in result.contents.links() {
    routes.may_hold(ancestry.places, ancestry.entries, :shipment(name), link.batch)
  }

  shipment = ancestry.shipments.get(name) else panic("it's one of the shipments")
  Shipment {
    name,
    time: clock_text(ancestry.history.parcels[shipment.parcel].time),
    returned_grams: shipment.returned,
    contents: contents_of(ancestry, edit tracer, shipment.parcel),
  }
}

fn contents_of(ancestry: Ancestry, edit tracer: Tracer, id: ParcelId) -> Contents {
  proved require tracer.is_ready_for(ancestry.history)

  claim tracer.is_ready_for(ancestry.history)
  claim result.grams == ancestry.history.parcels[id].grams
  claim every link in result.links() { ancestry.history.may_contain(id, link.batch) }
  claim result.is_right_for(ancestry.history, id)
  claim result.is_within_its_weight()

  parcel = ancestry.history.parcels[id]
  Contents {
    grams: parcel.grams,
    certified_grams: if parcel.label is :lot(_, known) {
      Range { least: known, most: known }
    } else {
      tracer.certified(id)
    },
    parents: links(ancestry, edit tracer, id, :parents),
    origins: links(ancestry, edit tracer, id, :origins),
  }
}

// A gain is no batch, so it has no link.
fn links(ancestry: Ancestry, edit tracer: Tracer, id: ParcelId, depth: Depth) -> List<Link> {
  proved require tracer.is_ready_for(ancestry.history)

  claim tracer.is_ready_for(ancestry.history)
  claim every link in result { ancestry.history.may_contain(id, link.batch) }
  claim are_complete(result, ancestry.history, id, depth)
  claim every link in result { link.is_right_for(ancestry.history, id, depth) }

  tracer.shares(id, depth).filter_map(share => {
    batch = try ancestry.history.parcels[share.source].batch_name()
    certainty: Certainty = if share.least > 0 { :certain } else { :possible }
    Link { batch, certainty, least_grams: share.least }
  })
}

spec fn Run.weights(self) -> (Text, Int, Int, Int) {
  (@machine, @in_grams, @out_grams, @waste_grams)
}

spec fn weights_of_runs(account: Account) -> [(Text, Int, Int, Int)] {
  if account.place.kind is not :machine { return [] }
  account.runs.map(run => (account.place.name, run.grams_in, run.grams_out, run.waste))
}

pub fn runs(ancestry: Ancestry) -> List<Run> {
  claim every run in result {
    run.in_grams == run.out_grams + run.waste_grams + run.discrepancy_grams
  }

  // Every machine's runs are reported, once each and with their own weights.
  claim result.map(run => run.weights())
    == ancestry.accounts.flat_map(account => weights_of_runs(account))

  var found = List<Run>()
  for place, account in ancestry.accounts {
    invariant found.map(run => run.weights())
      == ancestry.accounts[..place].flat_map(each => weights_of_runs(each))

    if account.place.kind is not :machine { continue }
    spec earlier = found.map(run => run.weights())
    for at, run in account.runs {
      invariant found.map(each => each.weights()) == earlier + weights_of_runs(account)[..at]

      found.push(Run {
        machine: account.place.name,
        started: clock_text(run.started),
        ended: clock_text(run.ended),
        in_grams: run.grams_in,
        out_grams: run.grams_out,
        waste_grams: run.waste,
        discrepancy_grams: run.discrepancy,
        is_open: run.is_open(),
      })
    }
  }

  found
}

// Whether these are the figures that the rows give for the bin at this position in the note.
spec fn Bin.is_as_recorded(self, entries: [Entry], place: Int) -> Bool {
  @in_grams == entries.sum(entry => balances.recorded_in(entry.event, place))
    and @out_grams == entries.sum(entry => balances.recorded_out(entry.event, place))
    and @waste_grams == entries.sum(entry => balances.recorded_waste(entry.event, place))
    and @on_hand_grams == balances.in_stock(entries, place)
}

pub fn bins(ancestry: Ancestry) -> List<Bin> {
  // A bin balances, and can lose weight but never gain it.
  claim every bin in result {
    bin.in_grams == bin.out_grams + bin.waste_grams + bin.discrepancy_grams + bin.on_hand_grams
      and bin.discrepancy_grams >= 0
      and bin.on_hand_grams >= 0
  }

  // Every bin is reported with the books' own figures, and nothing else is.
  claim result.size == ancestry.accounts.count(account => account.place.kind is not :machine)
  claim every place, account in ancestry.accounts {
    account.place.kind is :machine or any bin in result {
      bin.name == account.place.name and bin.is_as_recorded(ancestry.entries, place)
    }
  }

  ancestry.accounts.filter(account => account.place.kind is not :machine).map(bin_of)
}

fn bin_of(account: Account) -> Bin {
  claim result.in_grams
    == result.out_grams + result.waste_grams + result.discrepancy_grams + result.on_hand_grams
  claim account.place.kind is :machine or result.discrepancy_grams >= 0

  Bin {
    name: account.place.name,
    in_grams: account.runs.sum(run => run.grams_in),
    out_grams: account.runs.sum(run => run.grams_out),
    waste_grams: account.runs.sum(run => run.waste),
    discrepancy_grams: account.runs.sum(run => run.discrepancy) - account.on_hand(),
    on_hand_grams: account.on_hand(),
  }
}

// The books' clock is the factory's own, so no time zone is shown.
fn clock_text(moment: Moment) -> Text { "{time.date(moment)} {time.time_of_day(moment)}" }
