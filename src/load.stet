// Turns the catalog's files into a Catalog, or lists their mistakes.
import io
import ./catalog { Catalog, Part, PartId, Stock }
import ./listings
import ./sheet { Mistake, Sheet }
import ./spelling { search_key }

// The text of each file.
pub data Files { parts: Text, stock: Text, fitment: Text }

pub data Refused { problems: List<Text> }

pub fn from_folder(folder: Path) -> Catalog {
  from_files(Files {
    parts: read_sheet(folder, :parts),
    stock: read_sheet(folder, :stock),
    fitment: read_sheet(folder, :fitment),
  })
}

fn read_sheet(folder: Path, sheet: Sheet) -> Text {
  io.read_text("{folder}/{sheet.file}") catch e { fail Refused { problems: [e.unquoted()] } }
}

pub fn from_files(files: Files) -> Catalog {
  var catalog = Catalog {}, problems = List<Text>()
  Sheet.parts.each_row(files.parts, edit problems, row => add_part(edit catalog, row.cells))

  // Each part that was lost would be reported again by the files that refer to it.
  if not problems.is_empty() { fail Refused { problems } }

  var counted = Set<PartId>()
  Sheet.stock.each_row(files.stock, edit problems, row => {
    add_stock(edit catalog, edit counted, row.cells)
  })

  Sheet.fitment.each_row(files.fitment, edit problems, row => add_listing(edit catalog, row.cells))
  if not problems.is_empty() { fail Refused { problems } }
  catalog
}

fn add_part(edit catalog: Catalog, cells: [Text]) {
  [number, description, status] = cells else panic("a row has a cell for each column")
  key = search_key(number)
  if key.is_empty() {
    fail Mistake { message: "a part number needs a letter or a digit" }
  }

  if catalog.ids_by_key.get(key) is some(earlier) {
    fail Mistake { message: "{number} is already listed, as {catalog.parts[earlier].number}" }
  }

  is_discontinued = match status.lower_ascii() {
    "" | "current" => false
    "discontinued" => true
    else => fail Mistake { message: "the status has to be current, discontinued or blank" }
  }

  catalog.parts.push(Part {
    number,
    key,
    description,
    description_key: search_key(description),
    is_discontinued,
  })

  catalog.ids_by_key[key] = PartId.at(catalog.parts, catalog.parts.size - 1)
}

fn find_part(catalog: Catalog, number: Str) -> PartId {
  catalog.ids_by_key.get(search_key(number))
    else fail Mistake { message: "\"{number}\" isn't in {Sheet.parts.file}" }
}

fn add_stock(edit catalog: Catalog, edit counted: Set<PartId>, cells: [Text]) {
  [number, quantity] = cells else panic("a row has a cell for each column")
  id = find_part(catalog, number)
  if not counted.add(id) {
    fail Mistake { message: "the stock of {number} is already given" }
  }

  stock = if quantity.to_int() is some(count) { Stock.of(count) } else { none }
  catalog.parts[id].stock = stock
    else fail Mistake { message: "the quantity has to be a whole number, 0 or more" }
}

fn add_listing(edit catalog: Catalog, cells: [Text]) {
  [number, vehicles, from, to, details] = cells else panic("a row has a cell for each column")
  id = find_part(catalog, number)
  listing = listings.read(edit catalog.spellings, vehicles, from, to, details)
  catalog.parts[id].listings.push(listing)
}
