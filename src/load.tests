import random
import ./counter { Counter }
import ./fit { Listing, Name }
import ./paper { Item, Paper, Row, plain }
import ./samples { files_with, problems_in }

test "parts are read as a spreadsheet saves them" {
  parts = "\u{feff}Status;Price;Description; Number\r\nDiscontinued;9;Pads; BP-1 \r\n;;;\r\n"
  expect from_files(Files { ..files_with(), parts }).parts.map(part => part.value) == [
    Part {
      number: "BP-1",
      key: "bp1",
      description: "Pads",
      description_key: "pads",
      is_discontinued: true,
    },
  ]
}

test "a description is put on one line" {
  expect from_files(files_with(parts: ["A,\"Pads,\r\nfront\","])).parts[0].description
    == "Pads, front"
}

test "each mistake in the parts is reported with its line" {
  expect problems_in(files_with(parts: ["A-1,,", "a 1,,", "--,,", "B,,gone"])) == [
    "parts.csv, line 3: a 1 is already listed, as A-1",
    "parts.csv, line 4: a part number needs a letter or a digit",
    "parts.csv, line 5: the status has to be current, discontinued or blank",
  ]
}

test "a file that isn't the expected table is refused" {
  expect problems_in(Files { ..files_with(), parts: "" })
    == ["parts.csv, line 1: there's no number column"]
  expect problems_in(files_with(parts: ["A,,", "B"])) is [problem]
    and problem.starts_with("parts.csv, line 3: ")
}

test "stock is matched to its part however the number is punctuated" {
  catalog = from_files(files_with(parts: ["A-1,,", "B,,"], stock: ["a.1,7"]))
  expect catalog.parts.map(part => part.stock) == [7, 0]
}

test "each mistake in the stock is reported" {
  stock: List<Text> = ["A,1", "A,1", "Z,1", "B,-1", "C,99999999999999999999", "D,"]
  expect problems_in(files_with(parts: ["A,,", "B,,", "C,,", "D,,"], stock: stock)) == [
    "stock.csv, line 3: the stock of A is already given",
    `stock.csv, line 4: "Z" isn't in parts.csv`,
    "stock.csv, line 5: the quantity has to be a whole number, 0 or more",
    "stock.csv, line 6: the quantity has to be a whole number, 0 or more",
    "stock.csv, line 7: the quantity has to be a whole number, 0 or more",
  ]
}

test "each row of the fitment is another listing for its part" {
  catalog = from_files(files_with(parts: ["A,,", "B,,"], fitment: ["B,Vela,,,", "b,Kite,,,ABS=no"]))
  expect catalog.parts.map(part => part.listings.size) == [0, 2]
}

test "a column that could hide a condition is refused" {
  fitment = "number,vehicle,built from,built to,conditions,engine\nA,Vela,,,,diesel"
  expect problems_in(Files { ..files_with(parts: ["A,,"]), fitment }) == [
    "fitment.csv, line 1: the only columns can be number, vehicle, built from, built to, conditions",
  ]
}

test "rows of one notice make a kit, even if they're apart, and another notice is an alternative" {
  catalog = from_files(files_with(parts: ["A,,", "B,,", "C,,"], replacements: [
    "N-1,A,B,1", "N-2,A,C,1", "N-1,B,C,1", "n - 1,a,C,4",
  ]))
  kits = catalog.parts.map(part => part.notices.map(notice => notice.new_parts.values()))
  expect "{kits}" == "[[[1, 4], [1]], [[1]], []]"
}

test "each mistake in the replacements is reported" {
  replacements: List<Text> = ["N,A,B,1", "N,A,B,2", ",A,B,1", "M,A,a,1", "M,A,Z,1", "M,A,B,0"]
  expect problems_in(files_with(parts: ["A,,", "B,,"], replacements: replacements)) == [
    "replacements.csv, line 3: N already has B for A",
    "replacements.csv, line 4: a notice needs a name",
    "replacements.csv, line 5: A can't replace itself",
    `replacements.csv, line 6: "Z" isn't in parts.csv`,
    "replacements.csv, line 7: the quantity has to be a whole number, 1 or more",
  ]
}

test "any text in a file is loaded or refused" (sheet: Sheet, rows: List<List<Text>>) {
  var files = samples.demo_files()
  extra = rows.map(row => row.join(",")).join("\n")
  match sheet {
    :parts => files.parts += extra
    :stock => files.stock += extra
    :fitment => files.fitment += extra
    :replacements => files.replacements += extra
    :orders => files.orders = "order,caller,number,quantity,shipped\n{extra}"
  }

  expect problems_in(files).all(problem => problem.starts_with("{sheet.file}, line "))
}

// What a part says, in a form that doesn't depend on the order of a file's rows.
data Facts {
  description: Text,
  is_discontinued: Bool,
  stock: Int,
  listings: List<List<Text>>,
  notices: List<Text>,
}

fn written_conditions(row: Row) -> List<Text> {
  var texts = List<Text>()
  if not row.vehicles.is_empty() { texts.push("vehicle is {row.vehicles.map(plain)}") }
  if row.from != "" or row.to != "" {
    from = if row.from == "" { "0000-01-01" } else { row.from }
    texts.push("{from} to {if row.to == "" { "9999-12-31" } else { row.to }}")
  }

  for demand in row.demands {
    verb = if demand.is_excluded { "isn't" } else { "is" }
    texts.push("{plain(demand.detail)} {verb} {demand.values.map(plain)}")
  }

  texts
}

fn written_facts(written: Paper, item: Item) -> Facts {
  notices = item.swaps.map(swap => {
    new_parts = swap.new_parts.map((at, quantity) => "{quantity} {written.parts[at].number}")
    "{swap.name}: {item.number} by {new_parts.sorted()}"
  })

  Facts {
    description: item.description,
    is_discontinued: item.is_discontinued,
    stock: item.stock,
    listings: item.rows.map(written_conditions).sorted(),
    notices: notices.sorted(),
  }
}

fn loaded_conditions(listing: Listing) -> List<Text> {
  listing.conditions.map(condition => match condition {
    :built(period) => "{period.first} to {period.last}"
    :detail(name, :one_of(values)) => "{Text(name)} is {values.map(value => Text(value))}"
    :detail(name, :none_of(values)) => "{Text(name)} isn't {values.map(value => Text(value))}"
  })
}

fn loaded_facts(catalog: Catalog, part: Part) -> Facts {
  notices = part.notices.map(notice => {
    new_parts = notice.new_parts.map((id, quantity) => "{quantity} {catalog.parts[id].number}")
    "{notice.name}: {catalog.parts[notice.replaced].number} by {new_parts.sorted()}"
  })

  Facts {
    description: part.description,
    is_discontinued: part.is_discontinued,
    stock: part.stock,
    listings: part.listings.map(loaded_conditions).sorted(),
    notices: notices.sorted(),
  }
}

test "a valid catalog loads as it was written, however it was saved" (seed: u64) {
  var rng = random.new(seed)
  written = paper.draw(edit rng, has_loops: true)
  catalog = from_files(written.files(edit rng))
  expect catalog.parts.size == written.parts.size
  for item in written.parts {
    part = catalog.parts[samples.id_of(catalog, item.number)]
    expect part.number == item.number
    expect loaded_facts(catalog, part) == written_facts(written, item)
  }
}

test "a catalog gives each detail just the values that its rows allow or exclude" (seed: u64) {
  var rng = random.new(seed), expected = Map<Name, Set<Name>>()
  written = paper.draw(edit rng, has_loops: false)
  for row in written.parts.flat_map(item => item.rows) {
    for vehicle in row.vehicles {
      _ = expected.get_or_insert(Name("vehicle"), Set()).add(Name(plain(vehicle)))
    }

    for demand in row.demands {
      values = demand.values.map(value => Name(plain(value)))
      expected.get_or_insert(Name(plain(demand.detail)), Set()).extend(values)
    }
  }

  given = from_files(written.files(edit rng)).names.values
  expect Map.of(given.keys(), detail => (detail, Set.of(given[detail].keys()))) == expected
}

// Each has a column's position, and something that mustn't be written there.
table slips(sheet: Sheet) -> List<(Int, Text)> {
  :parts        => [(0, ""), (0, "-"), (2, "gone")]
  :stock        => [(0, ""), (0, "ZZ"), (1, ""), (1, "-1"), (1, "2.5"), (1, "1,000"), (1, "3 boxes")]
  :fitment      => [(0, ""), (0, "ZZ"), (1, ""), (1, "Ka|"), (2, "2014-03"), (3, "2014-02-30"), (4, "ABS"), (4, "ABS = no; kW > 90"), (4, "ABS = no\nEngine = 16")]
  :replacements => [(0, ""), (1, ""), (1, "ZZ"), (2, ""), (2, "ZZ"), (3, ""), (3, "0"), (3, "1.5")]
  :orders       => [(0, ""), (0, "0"), (0, "1.5"), (3, ""), (3, "0"), (3, "-1"), (3, "two"), (4, "no"), (4, "y")]
}

test "one mistake in any row refuses the whole catalog" (seed: u64) {
  var rng = random.new(seed)
  for sheet in Sheet.all {
    var tables = paper.draw(edit rng, has_loops: true).tables(edit rng)
    edit cells = match sheet {
      :parts => tables.parts
      :stock => tables.stock
      :fitment => tables.fitment
      :replacements => tables.replacements
      :orders => tables.orders
    }

    if cells.size == 1 { continue }
    row = rng.between(1, cells.size - 1)
    if sheet is not :fitment | :orders and rng.chance(0.2) {
      cells.push(cells[row])
    } else {
      (column, slip) = paper.one_of(edit rng, slips(sheet))
      cells[row][column] = slip
    }

    expect problems_in(tables.files(edit rng)) is [problem]
      and problem.starts_with("{sheet.file}, line ")
  }
}

test "a kit's row that isn't valid CSV is never just skipped" {
  row = each("N,A,C", "N,A,C,1,", "N,A,\"C,1", "N,A,C\",1", "N,A,C,1\rN,B,C,1")
  replacements: List<Text> = ["N,A,B,1", row, "M,B,C,1"]
  expect problems_in(files_with(parts: ["A,,", "B,,", "C,,"], replacements: replacements))
      is [problem]
    and problem.starts_with("replacements.csv, line 3: ")
}

test "of two columns with one heading, neither is guessed at" {
  stock = "number,quantity,Quantity\nA,1,9"
  expect problems_in(Files { ..files_with(parts: ["A,,"]), stock }) is [problem]
    and problem.starts_with("stock.csv, line 1: ")
}

test "the stock of a ¾ hose isn't credited to the ½ one" {
  expect problems_in(files_with(parts: ["HS-½,,"], stock: ["HS-¾,9"]))
    == [`stock.csv, line 2: "HS-¾" isn't in parts.csv`]
}

test "ditto marks for a notice's name don't take a part out of its kit" {
  replacements: List<Text> = ["N-1,A,B,1", "\",A,C,1", "\",A,D,1"]
  files = files_with(parts: ["A,,", "B,,", "C,,", "D,,"], replacements: replacements)
  expect problems_in(files) is [problem] and problem.starts_with("replacements.csv, line 3: ")
}

test "wherever two quotes stray in the notices or the fitment, no row is lost" {
  (separator, line_end) = each((",", "\n"), (";", "\r\n"))
  is_fitment = each(false, true)
  whole = files_with(
    parts: ["A,,", "B,,", "C,,"],
    fitment: ["A,Ka,,,x=y", "B,*,,,", "C,Ka,,,x=z"],
    replacements: ["N,A,B,1", "N,A,C,2", "M,B,C,1"],
  )

  text = (if is_fitment { whole.fitment } else { whole.replacements })
    .replace(",", separator)
    .replace("\n", line_end)
  for end in 0..=text.size {
    for start in 0..end {
      quoted = "{text[..start]}\"{text[start..end]}\"{text[end..]}"
      files = if is_fitment {
        Files { ..whole, fitment: quoted }
      } else {
        Files { ..whole, replacements: quoted }
      }

      catalog = from_files(files) catch _ { continue }
      expect catalog.parts.map(part => part.listings.size) == [1, 1, 1]
      expect catalog.parts.map(part => part.notices.sum(notice => notice.new_parts.size))
        == [2, 1, 0]
    }
  }
}

test "prices in two currencies don't refuse the catalog" {
  parts = "number,description,status,Price €,Price $\nA,Pads,,9,10"
  expect problems_in(Files { ..files_with(), parts }) == []
}

test "a comma in a condition is reported with its own line" {
  (good, bad) = ("A,Ka,,,ABS = no; Engine = 1.6", "A,Ka,,,ABS = no; Engine = 1,6")
  fitment: List<Text> = [good, good, bad, bad, good]
  expect problems_in(files_with(parts: ["A,,"], fitment: fitment))[0]
    .starts_with("fitment.csv, line 4: ")
}

with Fs, Disk = samples.disk_with_demo()

fn problems_on_disk() -> List<Text> {
  _ = from_folder("shop") catch refused { return refused.problems }
  []
}

test "an accent that isn't UTF-8 is reported with its own line" {
  run_as_written()
  Fs.files["shop/parts.csv"] = concat(["number,description,status\nA,,\nB,Citro", [0xeb], "n,"])
  expect problems_on_disk() == ["parts.csv, line 3: this isn't UTF-8 text"]
}

test "however a file is damaged, the first report is of the first bad line" (seed: u64) {
  run_as_written()
  var rng = random.new(seed)
  top = rng.below(3)
  var lines = List.filled(top, List<u8>())
  lines.push(concat(["number,vehicle,built from,built to,conditions"]))
  for _ in 0..rng.below(25) {
    lines.push(concat(["BP-4410,Ka|Ka+,,,ABS = no; Engine = 1.2|1.6"]))
  }

  damages: List<List<u8>> = [[',', '6'], ['"'], ['\r', 'x'], [0xeb]]
  damage = paper.one_of(edit rng, damages)
  var first = lines.size
  for _ in 0..rng.between(1, 4) {
    at = rng.between(top, lines.size - 1)
    lines[at].extend(damage)
    first = min(first, at)
  }

  Fs.files["shop/fitment.csv"] = lines.flat_map(line => concat([line, "\n"]))
  expect problems_on_disk()[0].cut(':').0 == "fitment.csv, line {first + 1}"
}

fn with_notices(rows: [Text]) -> Files {
  files_with(parts: ["OLD,,", "OTHER,,", "B,,", "C,,", "D,,", "E,,"], replacements: rows)
}

test "two notices for one old number that differ only in punctuation are refused" {
  (first, second) = each(("1.12", "11.2"), ("11.2", "1.12"), ("N-1", "N1"), ("N1", "N-1"))
  expect problems_in(with_notices(["{first},OLD,B,1", "{second},OLD,C,1"])) is [problem]
    and problem.starts_with("replacements.csv, line 3: ")
    and problem.contains(first)
    and problem.contains(second)
}

test "a notice's case and spaces don't count, and nor do another old number's notices" {
  expect from_files(with_notices(["N-1,OLD,B,1", "n - 1,OLD,C,1"])).parts[0].notices is [kit]
    and kit.new_parts.size == 2
  expect problems_in(with_notices(["1.12,OLD,B,1", "11.2,OTHER,C,1"])) == []
}

test "two notices for one old number that differ by a space between digits are refused" {
  expect problems_in(with_notices(["SB 1 12,OLD,B,1", "SB 11 2,OLD,C,1"])) is [problem]
    and problem.starts_with("replacements.csv, line 3: ")
    and problem.contains(`"SB 1 12" and "SB 11 2"`)
}

test "notices that differ by any other space are one kit" {
  run_as_written()
  samples.publish([("OLD", 0), ("A", 3), ("B", 5)], ["SB112,OLD,A,1", "SB 112,OLD,B,1"])
  var clerk = Counter()
  expect clerk.stock_of("OLD") == "3 can ship"
}

// Each list has names that differ only in punctuation, or in a space between digits. A bar parts
// the ways of writing one name.
const notice_names: List<List<Text>> = [
  ["N-1|n - 1|N–1\u{200b}|Ñ-1", "N1|n 1", "N.1", "-N1", "N1+"],
  ["1.12|1. 12", "11.2", "112", "1 12|1  12", "11 2", "1/12", "1½"],
  ["N-IV|n-Ⅳ"],
]

test "in any order, notices are refused if they're alike, and otherwise kept apart" (seed: u64) {
  var rng = random.new(seed), rows = List<Text>(), expected = List<List<Text>>()

  // By the old number and the list: which name came first, how it was written, and its rows.
  var kits = Map<(Text, Int), (Int, Text, Int)>()
  for at, new_part in ["B", "C", "D", "E"] {
    replaced: Text = paper.one_of(edit rng, ["OLD", "OTHER"])
    list = rng.below(notice_names.size)
    name = rng.below(notice_names[list].size)
    text: Text = paper.one_of(edit rng, notice_names[list][name].split('|').list())
    rows.push("{text},{replaced},{new_part},1")

    (first, first_text, size) = kits.get((replaced, list)) else (name, text, 0)
    if name != first {
      expected.push(["replacements.csv, line {at + 2}: ", "\"{text}\"", "\"{first_text}\""])
    }

    kits[(replaced, list)] = (first, first_text, size + 1)
  }

  problems = problems_in(with_notices(rows))
  expect problems.size == expected.size
  for at, words in expected { expect words.all(word => problems[at].contains(word)) }

  rng.shuffle(edit rows)
  expect problems_in(with_notices(rows)).is_empty() == expected.is_empty()
  if expected.is_empty() {
    notices = from_files(with_notices(rows)).parts.flat_map(part => part.notices)
    expect notices.map(notice => notice.new_parts.size).sorted()
      == kits.map((_, kit) => kit.2).sorted()
  }
}

fn with_orders(rows: [Text]) -> Files {
  orders = "order,caller,number,quantity,shipped\n{rows.join("\n")}"
  Files { ..files_with(parts: ["A,,", "B,,", "C,,"], stock: ["A,9", "B,9", "C,9"]), orders }
}

test "an order holds its parts until it has shipped, even if that's more than there are" {
  most = Int.max_value()
  catalog = from_files(with_orders([
    "2,Ann,A,2,",
    "1,Bob,a,3,",
    "1,Bob,B,4,Yes",
    "7,Cy,GONE,1,yes",
    "3,Di,C,{most},",
    "4,Di,C,{most},",
  ]))
  expect catalog.parts.map(part => part.stock) == [4, 9, 0] and catalog.last_order == 7
}

test "each mistake in the orders is reported" {
  expect problems_in(with_orders(["1,Ann,A,two,", "1,Ann,A,1,no", "1,Ann,Z,1,", "0,Ann,A,1,yes"]))
    == [
      "orders.csv, line 2: the quantity has to be a whole number, 1 or more",
      "orders.csv, line 3: shipped has to be yes or blank",
      `orders.csv, line 4: "Z" isn't in parts.csv`,
      "orders.csv, line 5: the order has to be a whole number, 1 or more",
    ]
}

test "wherever two quotes stray in the orders, nothing that's held is freed" {
  text = "order,caller,number,quantity,shipped,note\n1,Ann,A,1,,\n1,,B,2,,\n2,Bo,Z,1,yes,\n3,,C,3,,"
  for end in 0..=text.size {
    for start in 0..end {
      orders = "{text[..start]}\"{text[start..end]}\"{text[end..]}"
      catalog = from_files(Files { ..with_orders([]), orders }) catch _ { continue }
      expect catalog.parts.map(part => part.stock) == [8, 7, 6]
    }
  }
}

test "orders that are there but can't be read aren't taken for none" {
  run_as_written()
  Fs.write_file("shop/orders.csv", "")
  expect problems_on_disk() == ["orders.csv, line 1: there's no order column"]
  Fs.files["shop/orders.csv"] = [0xeb]
  expect problems_on_disk() == ["orders.csv, line 1: this isn't UTF-8 text"]
  Fs.denied = ["shop/orders.csv"]
  expect problems_on_disk() == ["shop/orders.csv: access is denied"]
}
