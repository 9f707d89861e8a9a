// Catalogs and cars that the tests share.
import system { FakeDisk }
import ./catalog { Catalog, PartId }
import ./fit { Car }
import ./load { Files }
import ./sheet { Sheet }
import ./spelling { name_of, search_key }

const demo_parts: Str = embed "../demo/parts.csv"
const demo_stock: Str = embed "../demo/stock.csv"
const demo_fitment: Str = embed "../demo/fitment.csv"
const demo_replacements: Str = embed "../demo/replacements.csv"

pub fn demo_files() -> Files {
  Files {
    parts: demo_parts,
    stock: demo_stock,
    fitment: demo_fitment,
    replacements: demo_replacements,
  }
}

pub fn demo() -> Catalog { load.from_files(demo_files()) }

fn with_headings(sheet: Sheet, rows: [Text]) -> Text {
  "{sheet.columns.join(",")}\n{rows.join("\n")}"
}

pub fn files_with(
  parts: [Text] = [],
  stock: [Text] = [],
  fitment: [Text] = [],
  replacements: [Text] = [],
) -> Files {
  Files {
    parts: with_headings(:parts, parts),
    stock: with_headings(:stock, stock),
    fitment: with_headings(:fitment, fitment),
    replacements: with_headings(:replacements, replacements),
  }
}

// Every part is for any vehicle.
fn files_of(stock: [(Text, Int)], replacements: [Text]) -> Files {
  files_with(
    stock.map(((number, _)) => "{number},,"),
    stock.map(((number, count)) => "{number},{count}"),
    stock.map(((number, _)) => "{number},*,,,"),
    replacements,
  )
}

pub fn catalog_of(stock: [(Text, Int)], replacements: [Text]) -> Catalog {
  load.from_files(files_of(stock, replacements))
}

pub fn problems_in(files: Files) -> List<Text> {
  _ = load.from_files(files) catch refused { return refused.problems }
  []
}

// Has pads for each vehicle, and a Renault Clio's belt for each engine.
pub fn pads_and_belts(vehicles: [Text], engines: [Text]) -> Catalog {
  var parts = List<Text>(), fitment = List<Text>()
  for at, vehicle in vehicles {
    parts.push("P{at},Pads for {vehicle},")
    fitment.push("P{at},{vehicle},,,")
  }

  for at, engine in engines {
    parts.push("B{at},Belt for {engine},")
    fitment.push("B{at},Renault Clio,,,Engine = {engine}")
  }

  load.from_files(files_with(parts: parts, fitment: fitment))
}

pub fn similar_names() -> Catalog {
  vehicles: List<Text> = [
    "Mercedes A-Class",
    "Mercedes C-Class",
    "Mercedes E-Class",
    "Tesla Model 3",
    "Tesla Model S",
    "Ford Ka",
    "Ford Ka+",
    "Renault Clio",
  ]

  pads_and_belts(vehicles, ["1.4 16V", "1.6 16V", "1.6 8V"])
}

// With so few characters, drawn names are often alike.
pub table Letter | text: Str {
  small_e        | "e"
  capital_e      | "E"
  accented_e     | "é"
  one            | "1"
  dot            | "."
  plus           | "+"
  space          | " "
}

pub type Spelled = List<Letter> where 1 <= it.size <= 5

pub fn spell(letters: [Letter]) -> Text { letters.map(letter => letter.text).join("") }

pub fn car(details: [(Str, Str)]) -> Car {
  Car {
    answers: Map.of(
      details,
      ((detail, value)) => (name_of(detail), fit.Answer.exactly(name_of(value))),
    ),
  }
}

pub fn vela(details: [(Str, Str)] = []) -> Car {
  var known = car(details)
  known.answers[fit.vehicle] = :exactly(name_of("Norda Vela"))
  known
}

pub fn id_of(catalog: Catalog, number: Str) -> PartId {
  catalog.ids_by_key.get(search_key(number)) else panic("{number} isn't in the catalog")
}

// The files are in the folder shop.
pub fn disk_with_demo() -> FakeDisk {
  var disk = FakeDisk.new()
  files = demo_files()
  disk.write_file("shop/parts.csv", files.parts)
  disk.write_file("shop/stock.csv", files.stock)
  disk.write_file("shop/fitment.csv", files.fitment)
  disk.write_file("shop/replacements.csv", files.replacements)
  disk
}

with Fs = disk_with_demo()

// These change the disk of the test that calls them.
pub fn save(files: Files) {
  Fs.write_file("shop/parts.csv", files.parts)
  Fs.write_file("shop/stock.csv", files.stock)
  Fs.write_file("shop/fitment.csv", files.fitment)
  Fs.write_file("shop/replacements.csv", files.replacements)
  if files.orders is some(orders) { Fs.write_file("shop/orders.csv", orders) }
}

pub fn publish(stock: [(Text, Int)], replacements: [Text]) { save(files_of(stock, replacements)) }

pub fn publish_two_kits() {
  publish([("OLD", 0), ("A", 1), ("B", 6)], ["N1,OLD,A,1", "N2,OLD,B,2"])
}

pub fn rewrite(file: Str, from: Str, to: Str) {
  Fs.write_file("shop/{file}", Fs.files["shop/{file}"].replace(from, to))
}
