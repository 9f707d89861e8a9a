// A drawn catalog as it stands on paper, and the files that a distributor might save it as. This
// shares no code with the program, so it can say what the program should have made of them.
import random { Rng }
import ./load { Files }

// With no `vehicles` it's for any. Dates are blank or written in full, so they sort as text.
pub data Row { vehicles: List<Text>, from: Text, to: Text, demands: List<Demand> }
pub data Demand { detail: Text, is_excluded: Bool, values: List<Text> }

// `new_parts` has a quantity for each position in the paper's parts.
pub data Swap { name: Text, new_parts: Map<Int, Int> }

pub data Item {
  number: Text,
  description: Text,
  is_discontinued: Bool,
  stock: Int,  // what placed orders leave
  rows: List<Row>,
  swaps: List<Swap>,
}

pub data Paper { parts: List<Item> }

pub const vehicles: List<Text> = ["Ka", "Ka+", "Škoda T-40"]

pub const details: List<(Text, List<Text>)> = [
  ("Engine", ["1.6", "16", "2.0 diesel"]),
  ("Rear brakes", ["disc", "drum"]),
]

const days: List<Text> = [
  "2013-12-31",
  "2014-01-01",
  "2014-02-28",
  "2014-03-01",
  "2014-03-16",
  "2014-03-17",
  "2014-03-31",
  "2014-12-31",
  "2016-02-29",
]

const descriptions: List<Text> = ["Pads, front", "Hose 3/8\"; long", "Bolt M10", ""]

pub fn one_of<T: Copy>(edit rng: Rng, items: [T]) -> T { items[rng.below(items.size)] }

fn some_of(edit rng: Rng, items: [Text]) -> List<Text> {
  count = rng.between(1, 2)
  rng.sample(items, count)
}

fn draw_row(edit rng: Rng) -> Row {
  var row = Row { vehicles: [], from: "", to: "", demands: [] }
  if rng.chance(0.5) { row.vehicles = some_of(edit rng, vehicles) }
  ends = [one_of(edit rng, days), one_of(edit rng, days)].sorted()
  if rng.chance(0.2) { row.from = ends[0] }
  if rng.chance(0.2) { row.to = ends[1] }
  while rng.chance(0.3) {
    (detail, values) = one_of(edit rng, details)
    is_excluded = rng.chance(0.4)
    row.demands.push(Demand { detail, is_excluded, values: some_of(edit rng, values) })
  }

  row
}

// Has from 2 to 12 parts. Without loops, a part is only replaced by those after it.
pub fn draw(edit rng: Rng, has_loops: Bool) -> Paper {
  size = rng.between(2, 12)
  var parts = List<Item>()
  for at in 0..size {
    prefix = one_of(edit rng, ["BP-", "8P ", "CA."])
    sign = one_of(edit rng, ["/", "/", "?", "*"])
    var item = Item {
      number: "{prefix}{at.zero_pad(2)}{sign}{one_of(edit rng, ["0", "O", "10"])}X",
      description: one_of(edit rng, descriptions),
      is_discontinued: rng.chance(0.3),
      stock: one_of(edit rng, [0, 0, 0, 0, 1, 2, 3, 5, 8, 17, 60, 1234]),
      rows: [],
      swaps: [],
    }

    for _ in 0..one_of(edit rng, [0, 1, 1, 1, 1, 2, 2, 3]) { item.rows.push(draw_row(edit rng)) }
    others =
      List.filled_by(size, other => other).filter(other => other > at or (has_loops and other < at))
    for notice in 0..one_of(edit rng, [0, 0, 1, 1, 1, 2, 2, 3]) {
      var new_parts = Map<Int, Int>()
      count = one_of(edit rng, [1, 1, 1, 2, 2, 3])
      for other in rng.sample(others, min(count, others.size)) {
        new_parts[other] = one_of(edit rng, [1, 1, 1, 1, 2, 3, 12])
      }

      // Other old numbers have notices with the same names.
      if not new_parts.is_empty() { item.swaps.push(Swap { name: "N-{notice}", new_parts }) }
    }

    parts.push(item)
  }

  Paper { parts }
}

// The same number, as someone else might write it.
pub fn repunctuated(edit rng: Rng, number: Str) -> Text {
  var text = ""
  for char in number.chars {
    if char is '-' | '.' | '/' | ' ' { continue }
    text.push_char(if rng.chance(0.5) { char.lower_ascii() } else { char })
    text.add(one_of(edit rng, ["", "", "", "", " ", "-", ".", "/"]))
  }

  text
}

fn respelled(edit rng: Rng, name: Str) -> Text {
  match rng.below(4) {
    0 => name.upper_ascii()
    1 => name.replace(" ", "")
    else => name
  }
}

fn alternatives(edit rng: Rng, names: [Text]) -> Text {
  bar = one_of(edit rng, ["|", " | "])
  names.map(name => respelled(edit rng, name)).join(bar)
}

fn conditions(edit rng: Rng, demands: [Demand]) -> Text {
  space = one_of(edit rng, ["", " "])
  texts = demands.map(demand => {
    sign = if demand.is_excluded { "!=" } else { "=" }
    "{respelled(edit rng, demand.detail)}{space}{sign}{space}{alternatives(edit rng, demand.values)}"
  })

  texts.join(";{space}")
}

// The cells of each file's rows. The first row has the headings.
pub type Cells = List<List<Text>>
pub data Tables { parts: Cells, stock: Cells, fitment: Cells, replacements: Cells, orders: Cells }

pub fn Paper.tables(self, edit rng: Rng) -> Tables {
  var tables = Tables {
    parts: [["Number", "Description", "Status", "Price"]],
    stock: [["number", "quantity", "on order"]],
    fitment: [["Number", "Vehicle", "Built from", "Built to", "Conditions"]],
    replacements: [["notice", "old", "new", "quantity"]],
    orders: [["Order", "Caller", "Number", "Quantity", "Shipped"]],
  }

  for item in @parts {
    status = if item.is_discontinued { "discontinued" } else { one_of(edit rng, ["current", ""]) }
    tables.parts.push([item.number, item.description, respelled(edit rng, status), "9"])
    held = add_orders(edit rng, edit tables.orders, item.number)
    on_shelf = if item.stock > 0 { item.stock + held } else { rng.between(0, held) }
    if on_shelf > 0 or rng.chance(0.5) {
      tables.stock.push([repunctuated(edit rng, item.number), "{on_shelf}", "99"])
    }

    for row in item.rows {
      tables.fitment.push([
        repunctuated(edit rng, item.number),
        if row.vehicles.is_empty() { "*" } else { alternatives(edit rng, row.vehicles) },
        row.from,
        row.to,
        conditions(edit rng, row.demands),
      ])
    }

    for swap in item.swaps {
      for at, quantity in swap.new_parts {
        tables.replacements.push([
          swap.name,
          repunctuated(edit rng, item.number),
          repunctuated(edit rng, @parts[at].number),
          "{quantity}",
        ])
      }
    }
  }

  add_extra_columns(edit rng, edit tables.parts)
  add_extra_columns(edit rng, edit tables.stock)
  add_extra_columns(edit rng, edit tables.orders)
  tables
}

// Returns how many of the part the new rows hold.
fn add_orders(edit rng: Rng, edit orders: Cells, number: Str) -> Int {
  var held = 0
  while rng.chance(0.3) {
    (quantity, shipped) = (rng.between(1, 9), one_of(edit rng, ["", "", "", "yes", "Yes", "YES"]))
    if shipped == "" { held += quantity }
    is_unlisted = shipped != "" and rng.chance(0.5)
    orders.push([
      "{rng.between(1, 20)}",
      one_of(edit rng, ["Ann", "Smith, \"Bud\"", "Lee;\nKim", ""]),
      if is_unlisted { "GONE" } else { repunctuated(edit rng, number) },
      "{quantity}",
      shipped,
    ])
  }

  held
}

// Whatever else the distributor keeps in a file.
fn add_extra_columns(edit rng: Rng, edit cells: Cells) {
  while rng.chance(0.5) {
    cells[0].push(one_of(edit rng, ["Price €", "Price $", "Notes", "notes", "#", "", "Old number"]))
    for edit row in cells[1..] {
      row.push(one_of(edit rng, ["", "9,50", "a; b", "see\nabove"]))
    }
  }
}

// Writes the rows and the columns in any order, in one of the ways that spreadsheets do.
fn saved(edit rng: Rng, cells: Cells) -> Text {
  separator = one_of(edit rng, [",", ";", "\t"])
  line_end = one_of(edit rng, ["\n", "\r\n"])
  var columns = List.filled_by(cells[0].size, at => at), rows = copy cells
  rng.shuffle(edit columns)
  if rng.chance(0.3) { rows.push(List.filled(columns.size, Text())) }
  rng.shuffle(edit rows[1..])

  lines = rows.map(row => {
    written: List<Text> = columns.map(at => {
      cell = "{one_of(edit rng, ["", "", " "])}{row[at]}"
      is_quoted = cell.contains(separator) or cell.has('"') or cell.has('\n') or rng.chance(0.1)
      if is_quoted { "\"{cell.replace("\"", "\"\"")}\"" } else { cell }
    })

    written.join(separator)
  })

  "{one_of(edit rng, ["", "\u{feff}"])}{lines.join(line_end)}{one_of(edit rng, ["", line_end])}"
}

pub fn Tables.files(self, edit rng: Rng) -> Files {
  Files {
    parts: saved(edit rng, @parts),
    stock: saved(edit rng, @stock),
    fitment: saved(edit rng, @fitment),
    replacements: saved(edit rng, @replacements),
    orders: saved(edit rng, @orders),
  }
}

pub fn Paper.files(self, edit rng: Rng) -> Files { @tables(edit rng).files(edit rng) }

// A vehicle, a detail or a value, without its case and its spaces.
pub fn plain(name: Str) -> Text { name.replace(" ", "").replace("Š", "š").lower_ascii() }
