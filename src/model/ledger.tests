// The rows that the slow model works on, and how they're written in a book.
import ../factory

pub const sites: [Str] = ["heap", "pile", "shelf", "rack", "knit", "dye", "S", "T"]
pub const heap = 0
pub const shelf = 2
pub const shipments: [Int] = [6, 7]
pub const nowhere = -1
pub fn is_oldest_first(site: Int) -> Bool { site is 2 | 3 }
pub fn is_machine(site: Int) -> Bool { site is 4 | 5 }
pub fn is_shipment(site: Int) -> Bool { shipments.has(site) }

pub const note = """
  place,kind
  heap,mixed
  pile,mixed
  shelf,oldest-first
  rack,oldest-first
  knit,machine
  dye,machine
  """

pub data Row {
  minute: Int,
  action: Text,
  from: Int = nowhere,
  to: Int = nowhere,
  grams: Int,
  batch: Text = "",
  certified: Int = 0,
  from_batch: Text = "",
  hidden_gain: Int = 0,  // what slips into a machine with this load, unrecorded
  starts_run: Bool = false,
}

pub fn site_name(site: Int) -> Str {
  if site == nowhere { "" } else { sites[site] }
}

pub fn Row.is_waste_or_return(self) -> Bool { @action is "waste" | "return" }

pub fn Row.time(self) -> Text { "2026-03-02 08:{@minute.zero_pad(2)}:00" }

pub fn Row.line(self) -> Text {
  to = if @action == "return" and @to == nowhere { "supplier" } else { site_name(@to) }
  grams = if @action == "empty" { "" } else { "{@grams}" }
  certified = if @action == "receive" { "{@certified}" } else { "" }
  "{@time()},{@action},{site_name(@from)},{to},{grams},{@batch},{certified},{@from_batch}\n"
}

pub fn book_of(rows: [Row]) -> Text {
  factory.picking_header + rows.map(row => row.line()).join("")
}

// The grams that are really in a site after these rows.
pub fn weight(rows: [Row], site: Int) -> Int {
  since = rows.find_last_where(row => row.action == "empty" and row.from == site) else 0
  rows[since..].sum(row => {
    if row.to == site {
      row.grams + row.hidden_gain
    } else if row.from == site {
      -row.grams
    } else {
      0
    }
  })
}
