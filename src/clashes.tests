import ./factory

// The name that two one-row books clash over, or none.
fn clash_of(first: Str, second: Str) -> Text? {
  entries = factory.read_namesakes([first, second])
  refuse(factory.all_places().all, entries, :between_books) catch e {
    return e.message.split('\'').get(1) else ""
  }

  none
}

fn clash_on_one_day(first: Str, second: Str) -> Text? {
  clash_of("2026-03-02,{first}", "2026-03-02,{second}")
}

test "taking from a place or emptying it clashes with any other use of it" {
  taking = each("waste,heap,,5,,", "ship,heap,S,5,,", "return,heap,supplier,5,,", "empty,heap,,,,")
  other = each("receive,,heap,5,A,", "make,knit,heap,5,F,", "move,heap,dye,5,,", "empty,heap,,,,")
  expect clash_on_one_day(taking, other) == "heap"
  expect clash_on_one_day(other, taking) == "heap"
}

expect clash_on_one_day("ship,shelf,S,5,,", "return,S,heap,5,,") == "S"
expect clash_on_one_day("return,S,shelf,5,,", "return,S,heap,5,,") == "S"

test "rows that only put in don't clash, and neither suppliers nor waste are places" {
  expect clash_on_one_day("receive,,heap,5,A,", "move,knit,heap,5,,") is none
  expect clash_on_one_day("ship,shelf,S,5,,", "ship,heap,S,5,,") is none
  expect clash_on_one_day("receive,,heap,5,A,", "return,shelf,supplier,5,,") is none
  expect clash_on_one_day("waste,heap,,5,,", "waste,shelf,,5,,") is none
}

test "times clash if they're exactly the same, however they're written" {
  taking = "2026-03-02 14:30,waste,heap,,5,,"
  expect clash_of(taking, "2026-03-02T14:30:00.000,receive,,heap,5,A,") == "heap"
  expect clash_of(taking, "2026-03-02 14:30:00.0000001,receive,,heap,5,A,") is none
}

type Tick = Int where 1 <= it <= 3

test "a book runs newest first if its times fall and never rise" (
  first: List<Tick>,
  second: List<Tick>,
) {
  texts = [first, second].map(ticks => {
    factory.header + ticks.map(tick => "2026-03-02 08:00:00.0000{tick},empty,heap,,,,\n").join("")
  })

  found = newest_first_books(factory.read_books(texts))
  for book, ticks in [first, second] {
    expect found.has(book) == (ticks.reversed().is_sorted() and not ticks.is_sorted())
  }
}

// Why these books are refused if the first two run newest first. Their rows all have one time.
fn refusal_within(texts: [Str]) -> Text? {
  dated = texts.map(text => text.split(' ').map(row => "2026-03-02,{row}\n").join(""))
  entries = factory.read_books(dated.map(rows => factory.header + rows)) catch e {
    panic("{e.text()}")
  }

  doubt: Doubt = :within_books(Set.of([0, 1]))
  refuse(factory.all_places().all, entries, doubt) catch e { return e.text().cut(',').0 }
  none
}

test "a newest-first book's rows only clash with each other" {
  (taking, filling) = ("waste,heap,,5,,", "receive,,heap,5,A,")
  both = "{filling} {taking}"
  expect refusal_within([taking, taking, both]) is none
  expect refusal_within([both, taking]) == "b0:3: 'heap' is used at the same time at b0:2"
  expect refusal_within([filling, "{taking} {taking}"])
    == "b1:3: 'heap' is used at the same time at b1:2"
}
