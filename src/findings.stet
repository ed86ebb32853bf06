// What's reported, in the names that the books use. The fields' names are the JSON report's too.
import json { Json }
import time
import ./ancestry { Ancestry }
import ./parcels { Depth, ParcelId }
import ./tracer { Range, Tracer }

pub type Certainty = certain | possible
pub data Link { batch: Text, certainty: Certainty, least_grams: Int }

// What a batch or a shipment is made of.
pub data Contents { grams: Int, certified_grams: Range, parents: List<Link>, origins: List<Link> }

pub data Batch is Json { name: Text, time: Text, made_in: Text?, contents: Contents }
pub data Shipment is Json { name: Text, time: Text, returned_grams: Int, contents: Contents }

pub data Run is Json {
  machine: Text,
  started: Text,
  ended: Text,
  in_grams: Int,
  out_grams: Int,
  waste_grams: Int,
  discrepancy_grams: Int,
  is_open: Bool,
}

pub data Bin is Json {
  name: Text,
  in_grams: Int,
  out_grams: Int,
  waste_grams: Int,
  discrepancy_grams: Int,
  on_hand_grams: Int,
}

// There may be far more links than rows, so only one batch's are held at a time.
pub fn each_batch<E>(ancestry: Ancestry, visit: fn(Batch) fails E) {
  var tracer = Tracer.new(ancestry.history)
  for name, batch in ancestry.batches {
    visit(Batch {
      name,
      time: clock_text(ancestry.history.parcels[batch.parcel].time),
      made_in: batch.made_in,
      contents: contents_of(ancestry, edit tracer, batch.parcel),
    })
  }
}

pub fn each_shipment<E>(ancestry: Ancestry, visit: fn(Shipment) fails E) {
  var tracer = Tracer.new(ancestry.history)
  for name, shipment in ancestry.shipments {
    visit(Shipment {
      name,
      time: clock_text(ancestry.history.parcels[shipment.parcel].time),
      returned_grams: shipment.returned,
      contents: contents_of(ancestry, edit tracer, shipment.parcel),
    })
  }
}

fn contents_of(ancestry: Ancestry, edit tracer: Tracer, id: ParcelId) -> Contents {
  parcel = ancestry.history.parcels[id]
  Contents {
    grams: parcel.grams,
    certified_grams: if parcel.label is :lot(_, known) {
      Range { least: known, most: known }
    } else {
      tracer.certified(id)
    },
    parents: links(ancestry, edit tracer, id, :parents),
    origins: links(ancestry, edit tracer, id, :origins),
  }
}

// A gain is no batch, so it has no link.
fn links(ancestry: Ancestry, edit tracer: Tracer, id: ParcelId, depth: Depth) -> List<Link> {
  tracer.shares(id, depth).filter_map(share => {
    batch = try ancestry.history.parcels[share.source].batch_name()
    certainty: Certainty = if share.least > 0 { :certain } else { :possible }
    Link { batch, certainty, least_grams: share.least }
  })
}

pub fn runs(ancestry: Ancestry) -> List<Run> {
  claim every run in result {
    run.in_grams == run.out_grams + run.waste_grams + run.discrepancy_grams
  }

  var found = List<Run>()
  for account in ancestry.accounts {
    if account.place.kind is not :machine { continue }
    for run in account.runs {
      found.push(Run {
        machine: account.place.name,
        started: clock_text(run.started),
        ended: clock_text(run.ended),
        in_grams: run.grams_in,
        out_grams: run.grams_out,
        waste_grams: run.waste,
        discrepancy_grams: run.discrepancy,
        is_open: run.is_open(),
      })
    }
  }

  found
}

pub fn bins(ancestry: Ancestry) -> List<Bin> {
  ancestry.accounts.filter(account => account.place.kind is not :machine).map(account => Bin {
    name: account.place.name,
    in_grams: account.runs.sum(run => run.grams_in),
    out_grams: account.runs.sum(run => run.grams_out),
    waste_grams: account.runs.sum(run => run.waste),
    discrepancy_grams: account.runs.sum(run => run.discrepancy) - account.on_hand(),
    on_hand_grams: account.on_hand(),
  })
}

// The books' clock is the factory's own, so no time zone is shown.
fn clock_text(moment: Moment) -> Text { "{time.date(moment)} {time.time_of_day(moment)}" }
