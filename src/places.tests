fn refusal(text: Str) -> Text {
  _ = read(Sheet { name: "note", text }) catch e { return e.text() }
  "accepted"
}

test "a note is read as a spreadsheet saves it" {
  text = "\u{feff}Kind; Place ;floor\r\nMixed; yarn store ;1\r\n;;\r\noldest-first;rolls;\r\n"
  places = read(Sheet { name: "note", text })
  expect places.all
    == [Place { name: "yarn store", kind: :mixed }, Place { name: "rolls", kind: :oldest_first }]
  expect places.find("rolls") == 1 and places.find("yarn") is none
}

expect refusal("") == "note:1: the header has no 'place' column"
expect refusal("place,type\n") == "note:1: the header has no 'kind' column"
expect refusal("place,kind\na,mixed\n\na,machine") == "note:4: 'a' is listed twice"
expect refusal("place,kind\na,") == "note:2: 'kind' is blank"

expect refusal("place,kind\na,lifo")
  == "note:2: the kind 'lifo' isn't mixed, oldest-first or machine"

expect refusal("place,kind\nsupplier,mixed") == "note:2: a place can't be called 'supplier'"
expect refusal("place,kind\n\"a,mixed").starts_with("note:2: ")

expect refusal("place\u{a0},kind\na,mixed\na\u{3000},machine") == "note:3: 'a' is listed twice"
