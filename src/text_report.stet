// The findings, laid out for a person.
import printf
import unicode
import ./ancestry { Ancestry }
import ./findings { Contents, Link }

pub fn write<E>(ancestry: Ancestry, add: fn([u8]) fails E) {
  add("BATCHES\n")
  findings.each_batch(ancestry, batch => {
    how = if batch.made_in is some(place) { "made in {place}" } else { "received" }
    var title = "{batch.name}, {how} {batch.time}"
    if ancestry.split_lots.get(batch.name) is some(lot) {
      title.add(" (first of {lot.deliveries.with_commas()} deliveries)")
    }

    add(describe(title, batch.contents))
  })

  add("\nSHIPMENTS\n")
  findings.each_shipment(ancestry, shipment => {
    var title = "{shipment.name}, shipped {shipment.time}"
    if shipment.returned_grams > 0 {
      title.add(" ({shipment.returned_grams.with_commas()} g of it came back)")
    }

    add(describe(title, shipment.contents))
  })

  add("\nMACHINE RUNS, in grams\n\n{runs_table(findings.runs(ancestry))}")
  add("\nBINS, in grams\n\n{bins_table(findings.bins(ancestry))}")
}

fn describe(title: Str, contents: Contents) -> Text {
  var text = "\n{printf.replace_control_chars(title)}\n"
  text.add("  {contents.grams.with_commas()} g, of which {certified_text(contents)} is certified\n")
  var rows = contents.parents.map(link => link_row("parent", link))
  if contents.origins != contents.parents {
    rows.append(contents.origins.map(link => link_row("origin", link)))
  }

  text + unicode.format_table(rows, [])
}

// Percentages are rounded outward, so that they never promise more than the grams do.
fn certified_text(contents: Contents) -> Text {
  range = contents.certified_grams
  least = percent(range.least, contents.grams, :floor)
  if range.least == range.most { return "{range.least.with_commas()} g ({least})" }
  most = percent(range.most, contents.grams, :ceiling)
  "{range.least.with_commas()} to {range.most.with_commas()} g ({least} to {most})"
}

fn percent(part: Int, whole: Int, rounding: Round) -> Text {
  tenths = part.mul_div(1000, whole, rounding) else panic("a part is no more than its whole")
  "{tenths / 10}.{tenths % 10}%"
}

fn link_row(relation: Str, link: Link) -> List<Text> {
  verdict = match link.certainty {
    :certain => "certain, at least {link.least_grams.with_commas()} g"
    :possible => "possible"
  }

  ["  {relation}", link.batch, verdict]
}

fn runs_table(runs: [findings.Run]) -> Text {
  var rows: List<List<Text>> = [["machine", "started", "in", "out", "waste", "discrepancy"]]
  for run in runs {
    var row: List<Text> = [run.machine, run.started]
    row.append(figures([run.in_grams, run.out_grams, run.waste_grams, run.discrepancy_grams]))
    if run.is_open { row.push("may still be inside") }
    rows.push(row)
  }

  unicode.format_table(rows, [:left, :left, :right, :right, :right, :right])
}

fn bins_table(bins: [findings.Bin]) -> Text {
  var rows: List<List<Text>> = [["bin", "in", "out", "waste", "discrepancy", "on hand"]]
  for bin in bins {
    var row: List<Text> = [bin.name]
    row.append(figures([bin.in_grams, bin.out_grams, bin.waste_grams]))
    row.append(figures([bin.discrepancy_grams, bin.on_hand_grams]))
    rows.push(row)
  }

  unicode.format_table(rows, [:left, :right, :right, :right, :right, :right])
}

fn figures(weights: [Int]) -> List<Text> { weights.map(grams => grams.with_commas()) }
