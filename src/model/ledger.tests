// The rows that the slow model works on, and how they're written in a book.
import ../factory

// A place in the note, or a shipment.
pub table Site | word: Str {
  heap         | "heap"
  pile         | "pile"
  shelf        | "shelf"
  rack         | "rack"
  knit         | "knit"
  dye          | "dye"
  order_s      | "S"
  order_t      | "T"
}

pub const shipments: [Site] = [:order_s, :order_t]

pub fn is_oldest_first(site: Site?) -> Bool { site is some(:shelf | :rack) }
pub fn is_machine(site: Site?) -> Bool { site is some(:knit | :dye) }
pub fn is_shipment(site: Site?) -> Bool { site is some(each) and shipments.has(each) }

pub const note = """
  place,kind
  heap,mixed
  pile,mixed
  shelf,oldest-first
  rack,oldest-first
  knit,machine
  dye,machine
  """

// `from` is none for what a supplier brings. `to` is none for what goes back to one, for waste and
// for an `empty` row.
pub data Row {
  minute: Int,
  action: Text,
  from: Site? = none,
  to: Site? = none,
  grams: Int,
  batch: Text = "",
  certified: Int = 0,
  from_batch: Text = "",
  hidden_gain: Int = 0,  // what slips into a machine with this load, unrecorded
  starts_run: Bool = false,
}

pub fn site_name(site: Site?) -> Str { site?.word else "" }

pub fn Row.is_waste_or_return(self) -> Bool { @action is "waste" | "return" }

pub fn Row.time(self) -> Text { "2026-03-02 08:{@minute.zero_pad(2)}:00" }

pub fn Row.line(self) -> Text {
  to = if @action == "return" and @to is none { "supplier" } else { site_name(@to) }
  grams = if @action == "empty" { "" } else { "{@grams}" }
  certified = if @action == "receive" { "{@certified}" } else { "" }
  "{@time()},{@action},{site_name(@from)},{to},{grams},{@batch},{certified},{@from_batch}\n"
}

pub fn book_of(rows: [Row]) -> Text {
  factory.picking_header + rows.map(row => row.line()).join("")
}

// The grams that are really in a site after these rows.
pub fn weight(rows: [Row], site: Site) -> Int {
  since = rows.find_last_where(row => row.action == "empty" and row.from == site) else 0
  rows[since..].sum(row => {
    if row.to == site {
      row.grams + row.hidden_gain
    } else if row.from == site {
      -row.grams
    } else {
      0
    }
  })
}
