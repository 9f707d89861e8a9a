// Turns the catalog's files into a Catalog, or lists their mistakes.
import io
import ./catalog { Catalog, Notice, Part, PartId, Quantity, Stock }
import ./glossary { Glossary }
import ./listings
import ./sheet { Mistake, Problem, Sheet }
import ./spelling { notice_difference, search_key }

// The text of each file. There's none for the orders until the first is placed.
pub data Files { parts: Text, stock: Text, fitment: Text, replacements: Text, orders: Text? = none }

pub data Refused { problems: List<Text> }

fn Refused.new(problems: [Problem]) -> Refused {
  in_order = problems.sorted_by(problem => (Int(problem.sheet), problem.line))
  Refused { problems: in_order.map(problem => problem.text()) }
}

pub fn from_folder(folder: Path) -> Catalog { from_files(read_files(folder)) }

// The orders are read before the stock. If one ships in between, its parts are then taken off twice
// until the next load, where the other way round they'd be offered again.
pub fn read_files(folder: Path) -> Files {
  {
    orders = some(read_sheet(folder, :orders)) catch io.Error { reason: :missing, .. } { none }
    Files {
      parts: read_sheet(folder, :parts),
      stock: read_sheet(folder, :stock),
      fitment: read_sheet(folder, :fitment),
      replacements: read_sheet(folder, :replacements),
      orders,
    }
  } catch io.Error(e) {
    fail Refused { problems: [e.unquoted()] }
  }
}

fn read_sheet(folder: Path, sheet: Sheet) -> Text {
  bytes = io.read("{folder}/{sheet.file}")
  if bytes.utf8() is some(text) { return text }
  at = bytes.split('\n').list().find_where(line => line.utf8() is none)
    else panic("no character spans two lines")
  fail Refused([sheet.problem(at + 1, "this isn't UTF-8 text")])
}

pub fn from_files(files: Files) -> Catalog {
  claim if succeeds { result.is_indexed() }
  claim if succeeds {
    every part in result.parts { part.key == search_key(part.number) }
  }

  // No row is passed over because it has a mistake.
  claim if succeeds { sheet.read_row never failed _ }

  var catalog = Catalog {}, problems = List<Problem>()
  Sheet.parts.each_row(files.parts, edit problems, (cells, _) => add_part(edit catalog, cells))

  // Each part that was lost would be reported again by the files that refer to it.
  if not problems.is_empty() { fail Refused(problems) }

  prove catalog.is_indexed()

  // Without this, the claim on the keys takes a long search.
  prove every part in catalog.parts { part.key == search_key(part.number) }
  var counted = Set<PartId>()
  Sheet.stock.each_row(files.stock, edit problems, (cells, _) => {
    add_stock(edit catalog, edit counted, cells)
  })

  var glossary = Glossary()
  Sheet.fitment.each_row(files.fitment, edit problems, (cells, line) => {
    add_listing(edit catalog, edit glossary, cells, line)
  })

  problems += glossary.problems()
  Sheet.replacements.each_row(
    files.replacements,
    edit problems,
    (cells, _) => add_replacement(edit catalog, cells),
  )

  if files.orders is some(orders) {
    Sheet.orders.each_row(orders, edit problems, (cells, _) => add_order_row(edit catalog, cells))
  }

  if not problems.is_empty() { fail Refused(problems) }
  catalog.names = glossary.names()
  catalog
}

fn add_part(edit catalog: Catalog, cells: [Text]) {
  [number, described, status] = cells else panic("a row has a cell for each column")
  description = described.words().list().join(" ")
  key = search_key(number)
  if key.is_empty() {
    fail Mistake { message: "a part number needs a letter or a digit" }
  }

  if catalog.ids_by_key.get(key) is some(earlier) {
    fail Mistake { message: "{number} is already listed, as {catalog.parts[earlier].number}" }
  }

  is_discontinued = match status.lower_ascii() {
    "" | "current" => false
    "discontinued" => true
    else => fail Mistake { message: "the status has to be current, discontinued or blank" }
  }

  catalog.parts.push(Frozen.of(Part {
    number,
    key,
    description,
    description_key: search_key(description),
    is_discontinued,
  }))

  catalog.ids_by_key[key] = PartId.at(catalog.parts, catalog.parts.size - 1)
}

fn find_part(catalog: Catalog, number: Str) -> PartId {
  catalog.ids_by_key.get(search_key(number))
    else fail Mistake { message: "\"{number}\" isn't in {Sheet.parts.file}" }
}

fn add_stock(edit catalog: Catalog, edit counted: Set<PartId>, cells: [Text]) {
  [number, quantity] = cells else panic("a row has a cell for each column")
  id = find_part(catalog, number)
  if not counted.add(id) {
    fail Mistake { message: "the stock of {number} is already given" }
  }

  stock = (if quantity.to_int() is some(count) { Stock.of(count) } else { none })
    else fail Mistake { message: "the quantity has to be a whole number, 0 or more" }
  catalog.parts[id].edit_value(part => part.stock = stock)
}

fn add_listing(edit catalog: Catalog, edit glossary: Glossary, cells: [Text], line: Size) {
  [number, vehicles, from, to, details] = cells else panic("a row has a cell for each column")
  id = find_part(catalog, number)
  listing =
    listings.read(vehicles, from, to, details, (role, text) => glossary.add(line, role, text))
  catalog.parts[id].edit_value(part => part.listings.push(listing))
}

// Rows with the same notice and the same old number make up one kit.
fn add_replacement(edit catalog: Catalog, cells: [Text]) {
  [name, old_number, new_number, count] = cells else panic("a row has a cell for each column")
  key = search_key(name)
  if key.is_empty() { fail Mistake { message: "a notice needs a name" } }

  (replaced, new_part) = (find_part(catalog, old_number), find_part(catalog, new_number))
  if replaced == new_part {
    fail Mistake { message: "{old_number} can't replace itself" }
  }

  quantity = read_count("quantity", count)
  catalog.parts[replaced].edit_value(part => {
    edit notices = part.notices
    at = notices.find_where(each => search_key(each.name) == key) else notices.size
    if at == notices.size {
      notices.push(Frozen.of(Notice { name, replaced, new_parts: Map() }))
    } else if notice_difference(notices[at].name, name) is some(what) {
      both = "\"{notices[at].name}\" and \"{name}\""
      fail Mistake { message: "notices {both} for {old_number} differ only in {what}" }
    }

    if notices[at].new_parts.has(new_part) {
      fail Mistake { message: "{name} already has {new_number} for {old_number}" }
    }

    notices[at].edit_value(notice => notice.new_parts[new_part] = quantity)
  })
}

// A row holds its parts until it has shipped, by when the warehouse has lowered the stock itself.
fn add_order_row(edit catalog: Catalog, cells: [Text]) {
  [order, _, number, count, shipped] = cells else panic("a row has a cell for each column")
  catalog.last_order = max(catalog.last_order, read_count("order", order))
  quantity = read_count("quantity", count)
  match shipped.lower_ascii() {
    "yes" => {}
    "" => {
      id = find_part(catalog, number)
      catalog.parts[id].edit_value(part => part.hold(quantity))
    }
    else => fail Mistake { message: "shipped has to be yes or blank" }
  }
}

fn read_count(column: Str, cell: Str) -> Quantity {
  (if cell.to_int() is some(number) { Quantity.of(number) } else { none })
    else fail Mistake { message: "the {column} has to be a whole number, 1 or more" }
}
