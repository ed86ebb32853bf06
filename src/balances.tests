import ./factory

// The runs of one place, after 500 g has come into the heap, or why the rows are refused.
fn runs_of(name: Str, rows: [Str]) -> Text {
  var all_rows: List<Str> = ["receive,,heap,500,A,"]
  all_rows.extend(rows)
  all = factory.all_places()
  accounts = balance(all.all, factory.entries(all_rows)) catch e { return e.text() }
  account = accounts[all.find(name) else panic("it's in the note")]
  lines = account.runs.map(run => {
    state = if run.is_open() { " open" } else { "" }
    "{run.grams_in}={run.grams_out}+{run.waste}+{run.discrepancy}{state}"
  })

  lines.join(", ")
}

test "what a run neither made, returned nor wasted is its discrepancy" {
  var rows: List<Str> = [
    "move,heap,knit,100,,", "make,knit,shelf,80,F,", "waste,knit,,7,,", "return,knit,heap,10,,",
  ]
  expect runs_of("knit", rows) == "100=90+7+3 open"
  expect runs_of("knit", rows + ["move,heap,knit,20,,"]) == "120=90+7+23 open"
  rows.push("empty,knit,,,,")
  expect runs_of("knit", rows + ["move,heap,knit,20,,"]) == "100=90+7+3, 20=0+0+20 open"
}

test "a gain stays in its own run, and isn't paid for by the next load" {
  rows = [
    "move,heap,dye,100,,", "make,dye,shelf,100,F,", "waste,dye,,4,,", "move,heap,dye,50,,",
    "make,dye,shelf,50,G,", "move,heap,dye,9,,",
  ]
  expect runs_of("dye", rows) == "100=100+4+-4, 50=50+0+0, 9=0+0+9 open"
}

test "a bin that's found empty has lost what the books had in it" {
  expect runs_of("heap", ["ship,heap,S,490,,", "empty,heap,,,,", "empty,heap,,,,"])
    == "500=490+0+10"
  expect runs_of("shelf", ["empty,shelf,,,,"]) == ""
}

test "material can't leave before it's there" {
  expect runs_of("heap", ["ship,heap,S,500,,"]) == "500=500+0+0"
  expect runs_of("heap", ["ship,heap,S,501,,", "receive,,heap,9,B,"])
    == "book:3: 501 g leaves 'heap', which holds 500 g"
  expect runs_of("heap", ["empty,heap,,,,", "waste,heap,,1,,"])
    == "book:4: 1 g leaves 'heap', which holds 0 g"
  expect runs_of("knit", ["make,knit,heap,5,F,"])
    == "book:3: 5 g leaves 'knit', which hasn't been loaded"
  expect runs_of("knit", ["move,heap,knit,9,,", "empty,knit,,,,", "make,knit,heap,5,F,"])
    == "book:5: 5 g leaves 'knit', which hasn't been loaded"
}
