// Takes drawn calls by keys, and compares what the clerk reads with the slow models.
import random { Rng }
import ./boxes { Packed }
import ./caller { Built, Caller }
import ./counter { Counter }
import ./keyboard { down, erase_line, escape }
import ./paper { Demand, Item, Paper, Row, one_of }
import ./samples

// These follow the order of the verdicts.
const marks: List<Text> = ["✓", "?", "✗"]
const groups: List<Text> = ["Fits", "Depends on a detail", "Doesn't fit"]
const shipping: List<Text> = ["Can ship today", "In stock, but depends on a detail", "Doesn't fit"]
const own_verdicts: List<Text> = ["fits.", "might fit:", "doesn't fit:"]

with Fs, Disk, FileInfo, FileControl = samples.disk_with_demo()

// Draws a catalog and saves it. Its last part puts every vehicle and value in the dialogs' lists.
fn save_drawn_catalog(edit rng: Rng) -> Paper {
  var written = paper.draw(edit rng, has_loops: false)
  demands = paper.details.map(((detail, values)) => Demand { detail, is_excluded: false, values })
  written.parts.push(Item {
    number: "ALL",
    description: "",
    is_discontinued: false,
    stock: 1,
    rows: paper.vehicles.map(vehicle => Row { vehicles: [vehicle], from: "", to: "", demands }),
    swaps: [],
  })

  samples.save(written.files(edit rng))
  written
}

// The caller gives, changes or takes back one answer. Returns the keys that record it.
fn answer(edit rng: Rng, edit asking: Caller) -> Text {
  match rng.below(4) {
    0 => {
      vehicle = one_of(edit rng, paper.vehicles)
      if asking.answers.get("Vehicle") is some(was) and was != vehicle { asking = Caller {} }
      asking.answers["Vehicle"] = vehicle
      "v{vehicle}\r"
    }
    1 => {
      asking.built = if rng.chance(0.2) { none } else { one_of(edit rng, Built.all) }
      "b{erase_line}{asking.built?.typed else ""}\r"
    }
    else => {
      at = rng.below(paper.details.size)
      (detail, values) = paper.details[at]
      value = one_of(edit rng, values)
      asking.answers[detail] = value
      "d{down.repeat(2 + at)}\r{value}\r"
    }
  }
}

fn shelf(item: Item) -> Text {
  if item.stock > 0 { return "{item.stock} in stock" }
  if not item.swaps.is_empty() { return "replaced" }
  if item.is_discontinued { "discontinued" } else { "out of stock" }
}

fn is_marked(line: Str) -> Bool { marks.any(mark => line.starts_with("{mark} ")) }

fn check_shipping(row: Str, written: Paper, asking: Caller, item: Item, is_cut_short: Bool) {
  opened = written.parts.find(item) else panic("it's on paper")
  found = boxes.in_stock(written, asking, opened)
  if row.strip_suffix(" can ship") is some(start) {
    figure = start.cut_last(' ').1 else ""
    expect figure != "0"
    return check_figure(figure, written, found, is_cut_short)
  }

  check_figure("0", written, found, is_cut_short)
  may_ship = found.any(packed => packed.verdict == :depends)
  expect row.ends_with(if may_ship { " may ship" } else { " none to ship" })
}

fn check_results(lines: [Text], written: Paper, asking: Caller, typed: Str) {
  found = written.parts.filter(item => asking.finds(typed, item) is not none)
  counts = List.filled_by(3, at => {
    "{marks[at]} {groups[at]}: {found.count(item => Int(asking.on_part(item)) == at)}"
  })

  top = lines.find(counts.join(" "))
  expect top is not none
  list = lines[(top else 0) + 1..lines.size - 1]
  expect list.count(is_marked) == found.size
  for item in found {
    group = Int(asking.on_part(item))
    at = list.find_where(line => line.starts_with("{marks[group]} {item.number}"))
      else panic("{item.number} isn't marked {marks[group]} in {lines}")
    expect list[..at].last_where(line => groups.has(line)) == groups[group]
    if item.swaps.is_empty() {
      expect list[at].ends_with(" {shelf(item)}")
    } else {
      is_cut_short = list[at + 1].starts_with("The count was cut short")
      check_shipping(list[at], written, asking, item, is_cut_short)
    }

    expect list[at].contains("→") == not item.swaps.is_empty()
    expect list[at].contains("≈") == (asking.finds(typed, item) == :look_alike)
  }
}

test "the headings, marks and stock in the results are the model's, all through a call" (
  seed: u64,
) {
  run_as_written()
  var rng = random.new(seed), written = save_drawn_catalog(edit rng), asking = Caller {}, typed = ""
  var counter = Counter()
  for _ in 0..12 {
    var keys = ""
    match rng.below(12) {
      0 => (written, keys) = (save_drawn_catalog(edit rng), "r")
      1 => (asking, typed, keys) = (Caller {}, "", "n")
      2 | 3 | 4 => {
        typed = caller.smudged_number(edit rng, written)
        keys = "/{typed}\r"
      }
      else => keys = answer(edit rng, edit asking)
    }

    check_results(counter.press(keys), written, asking, typed)
  }
}

// An offer as it's read from the page. The order of its parts doesn't matter.
data Reading { heading: Text, amount: Text, parts: Set<Text> }

fn model_reading(written: Paper, asking: Caller, opened: Int, packed: Packed) -> Reading {
  var amount = "{packed.sets.with_commas()} complete set{if packed.sets == 1 { "" } else { "s" }}"
  if packed.contents.values() == [1] { amount = "{packed.sets} in stock" }
  if packed.contents.has(opened) { amount += " of this number itself" }
  parts = packed.contents.map((at, quantity) => {
    item = written.parts[at]
    line = "{marks[Int(asking.on_part(item))]} {quantity} × {item.number} {item.description}"
    "{line.trim()} {shelf(item)}"
  })

  Reading { heading: shipping[Int(packed.verdict)], amount, parts: Set.of(parts) }
}

fn read_offers(lines: [Text]) -> List<Reading> {
  var offers = List<Reading>(), heading = ""
  for line in lines {
    if shipping.has(line.cut(':').0) or line == "Not in stock" {
      heading = line.cut(':').0
    } else if line.cut(' ') is (count, some(rest))
        and count.replace(",", "").to_int() is not none
        and (rest.starts_with("in stock") or rest.starts_with("complete set")) {
      offers.push(Reading { heading, amount: line, parts: Set() })
    } else if is_marked(line) {
      _ = offers[offers.size - 1].parts.add(line)
    }
  }

  offers
}

// Whether a line such as "N-1: A → B + 2 × C" is one of the notices on paper.
fn is_on_paper(line: Str, written: Paper) -> Bool {
  (start, some(new_parts)) = line.cut_text(" → ") else return false
  written.parts.any(item => item.swaps.any(swap => {
    expected: List<Text> = swap.new_parts.map((at, quantity) => {
      "{if quantity == 1 { "" } else { "{quantity} × " }}{written.parts[at].number}"
    })

    shown: List<Text> = new_parts.split_text(" + ").map(each => "{each}")
    start == "{swap.name}: {item.number}" and shown.sorted() == expected.sorted()
  }))
}

// Checks a replaced number's figure, which is "0" if nothing can ship.
fn check_figure(shown: Str, written: Paper, found: [Packed], is_cut_short: Bool) {
  (least, most) = boxes.in_all(written, found.filter(packed => packed.verdict == :fits))
  sets = shown.replace(",", "").to_int() else panic("{shown} isn't a number")
  expect shown == sets.with_commas() and sets <= most
  expect sets >= least or is_cut_short
}

fn check_page(lines: [Text], written: Paper, asking: Caller, opened: Int) {
  item = written.parts[opened]
  verdict = Int(asking.on_part(item))
  own = lines.find_where(is_marked) else panic("there's no verdict in {lines}")
  expect lines[own - 1].starts_with(item.number)
  expect lines[own].starts_with("{marks[verdict]} This number {own_verdicts[verdict]}")

  end = lines.find("{item.number} is listed for") else lines.size - 1
  offers = read_offers(lines[own + 1..end])
  in_stock = offers.filter(offer => not offer.amount.starts_with("0 "))
  found = boxes.in_stock(written, asking, opened)
  expected = found.map(packed => model_reading(written, asking, opened, packed))
  expect in_stock.filter(offer => not expected.has(offer)) == []
  if not lines.any(line => line.starts_with("There are too many combinations")) {
    expect expected.filter(offer => not in_stock.has(offer)) == []
    expect lines.has("Nothing that fits can be shipped today.")
      == expected.all(offer => offer.heading == "Doesn't fit")
  }

  if lines.first_where(line => line.starts_with("Can ship today")) is some(heading) {
    expect (heading == "Can ship today") == item.swaps.is_empty()
    if not item.swaps.is_empty() {
      listed = found.filter(packed => in_stock.has(model_reading(written, asking, opened, packed)))
      figure = heading.trim_prefix("Can ship today: ").trim_suffix(" in all")
      check_figure(figure, written, listed, is_cut_short: false)
    }
  }

  for offer in offers {
    if not offer.amount.starts_with("0 ") { continue }
    has_misfit = offer.parts.any(line => line.starts_with("✗"))
    expect offer.heading == if has_misfit { "Doesn't fit" } else { "Not in stock" }
  }

  expect lines.filter(line => line.starts_with("N-") and not is_on_paper(line, written)) == []

  // Each of the number's own rows is a run of marks, and "or" comes between them.
  for_vehicle = item.rows.filter(row => asking.could_be_for(row))
  rows = (if for_vehicle.is_empty() { item.rows } else { for_vehicle }).map(row => {
    verdicts = asking.on_row(row)
    if verdicts.is_empty() { marks[0] } else { verdicts.map(each => marks[Int(each)]).join("") }
  })

  shown = lines[end..lines.size - 1].split_where(line => line == "or").map(run => {
    run.filter(is_marked).map(line => "{line.cut(' ').0}").join("")
  })

  expect shown.filter(run => not run.is_empty()).sorted() == rows.sorted()
}

test "an opened number's headings, sets and parts are the model's, all through a call" (seed: u64) {
  run_as_written()
  var rng = random.new(seed), written = save_drawn_catalog(edit rng), asking = Caller {}, opened = 0
  var counter = Counter()
  for step in 0..10 {
    var keys = ""
    if step == 0 or rng.chance(0.2) {
      opened = rng.below(written.parts.size)
      keys = "/{paper.repunctuated(edit rng, written.parts[opened].number)}\r\r"
    } else if rng.chance(0.2) {
      // The same numbers come back with other stock, and in another order.
      for edit item in written.parts { item.stock = rng.below(30) }
      samples.save(written.files(edit rng))
      keys = "r"
    } else {
      keys = answer(edit rng, edit asking)
    }

    check_page(counter.read_whole(keys), written, asking, opened)
  }
}

test "a page that was cut short still has each of its number's notices" (seed: u64) {
  run_as_written()
  var rng = random.new(seed), written = paper.draw(edit rng, has_loops: true)

  // Any two of these in a row are too large to count.
  for edit item in written.parts {
    for edit swap in item.swaps {
      swap.new_parts = Map.of(swap.new_parts.keys(), at => (at, 5_000_000_000))
    }
  }

  samples.save(written.files(edit rng))
  var counter = Counter()
  for item in written.parts {
    page = counter.read_whole("/{item.number}\r\r").join(" ")
    if not page.contains("too many combinations") { continue }
    for swap in item.swaps {
      is_named = page.contains("{swap.name}: {item.number} →")
        and swap.new_parts.all((at, _) => page.contains(written.parts[at].number))
      expect is_named
    }
  }
}

// A line of the order, on paper.
data Wanted { opened: Int, contents: Map<Int, Int>, sets: Int }

fn need(lines: [Wanted], at: Int) -> Int {
  lines.sum(line => line.sets * (line.contents.get(at) else 0))
}

fn left_by(lines: [Wanted], written: Paper) -> Paper {
  var left = written
  for at, edit item in left.parts { item.stock = max(item.stock - need(lines, at), 0) }
  left
}

// Opens a number, and orders one of the offers that can ship, if it has any.
fn order_something(
  edit rng: Rng,
  edit counter: Counter,
  edit lines: List<Wanted>,
  written: Paper,
  asking: Caller,
) {
  (left, opened) = (left_by(lines, written), rng.below(written.parts.size))
  page = counter.read_whole("/{written.parts[opened].number}\r\r")
  check_page(page, left, asking, opened)

  top = page.find_where(line => line.starts_with("Can ship today")) else return
  end = page.find("{written.parts[opened].number} is listed for") else page.size - 1
  ready = read_offers(page[top..end]).filter(offer => offer.heading == "Can ship today")
  choice = rng.below(ready.size)
  packed = boxes.in_stock(left, asking, opened)
      .first_where(each => model_reading(left, asking, opened, each) == ready[choice])
    else panic("the page was checked")

  sets = one_of(edit rng, [1, packed.sets, rng.between(1, packed.sets)])
  _ = counter.press("o{down.repeat(choice)}{packed.sets + 1}\r{sets}\r")
  if lines.find_where(each => each.opened == opened and each.contents == packed.contents)
      is some(at) {
    lines[at].sets += sets
  } else {
    lines.push(Wanted { opened, contents: packed.contents, sets })
  }
}

// Returns whether the order could be placed.
fn check_order(screen: [Text], lines: [Wanted], written: Paper, asking: Caller) -> Bool {
  var expected = List<Text>(), is_clear = not lines.is_empty()
  for line in lines {
    verdict = caller.worst(line.contents.map((at, _) => asking.on_part(written.parts[at])))
    sets = "{line.sets.with_commas()} set{if line.sets == 1 { "" } else { "s" }}"
    expected.push("{marks[Int(verdict)]} {sets} for {written.parts[line.opened].number}")
    if verdict != :fits { is_clear = false }
    for at, quantity in line.contents {
      item = written.parts[at]
      expected.push(
        "{marks[Int(asking.on_part(item))]} {quantity} × {item.number} {item.description}"
      )
      if need(lines, at) <= item.stock { continue }
      expected.push("short by {need(lines, at) - item.stock} × {item.number}")
      is_clear = false
    }
  }

  for at, item in written.parts {
    if need(lines, at) > 0 {
      expected.push("{need(lines, at)} × {item.number} {item.description}")
    }
  }

  shown = screen.filter(row => is_marked(row) or row.contains(" × ") or row.contains("no longer"))
  expect shown.sorted() == expected.map(row => "{row.trim()}").sorted()
  is_clear
}

test "the offers, the order and what's placed are the model's, all through a day" (seed: u64) {
  run_as_written()
  var rng = random.new(seed), written = save_drawn_catalog(edit rng), asking = Caller {}
  var counter = Counter(), lines = List<Wanted>()
  for _ in 0..20 {
    match rng.below(8) {
      0 | 1 => _ = counter.press(answer(edit rng, edit asking))
      2 if not lines.is_empty() => {
        at = rng.below(lines.size)
        _ = (lines.remove(at), counter.press("p{down.repeat(at)}x{escape}"))
      }
      3 => {
        for edit item in written.parts { item.stock = rng.below(30) }
        samples.save(written.files(edit rng))
        _ = counter.press("r")
      }
      else => order_something(edit rng, edit counter, edit lines, written, asking)
    }

    is_clear = check_order(counter.read_whole("p"), lines, written, asking)
    if rng.chance(0.2) {
      before = copy Fs.files["shop/orders.csv"]
      expect counter.press("\rAnn\r").any(row => row.starts_with("Placed as order ")) == is_clear
      expect (Fs.files["shop/orders.csv"] == before) != is_clear
      if is_clear { (written, lines) = (left_by(lines, written), []) }
    }

    reload = one_of(edit rng, ["", "r"])
    check_results(counter.press("{escape}/\r{reload}"), left_by(lines, written), asking, "")
  }
}

fn renamed(name: Str, changed: [Text]) -> Text {
  if changed.has(name) { "{name}-" } else { name }
}

// Respells these vehicles, details and values in every row.
fn rename(edit written: Paper, changed: [Text]) {
  for edit item in written.parts {
    for edit row in item.rows {
      row.vehicles = row.vehicles.map(name => renamed(name, changed))
      for edit demand in row.demands {
        demand.detail = renamed(demand.detail, changed)
        demand.values = demand.values.map(name => renamed(name, changed))
      }
    }
  }
}

fn asked_again(screen: [Text]) -> List<Text> {
  line = screen.first_where(each => each.starts_with("Ask again: ")) else return []
  line.trim_prefix("Ask again: ").split_text(", ").map(paper.plain)
}

test "whichever names change, all is judged by the answers that the catalog still names" (
  seed: u64,
) {
  run_as_written()
  var rng = random.new(seed), written = save_drawn_catalog(edit rng), asking = Caller {}
  var counter = Counter(), lines = List<Wanted>()
  for _ in 0..8 {
    _ = counter.press(answer(edit rng, edit asking))
    if rng.chance(0.3) {
      order_something(edit rng, edit counter, edit lines, written, asking)
    }
  }

  names = paper.vehicles + paper.details.flat_map(((detail, values)) => values + [detail])
  changed = names.filter(_ => rng.chance(0.3))
  rename(edit written, changed)
  samples.save(written.files(edit rng))
  lost = asking.answers.keys()
    .filter(detail => { changed.has(detail) or changed.has(asking.answers[detail]) })

  asking.answers.retain((detail, _) => not lost.has(detail))
  if lost.has("Vehicle") { asking = Caller {} }

  (before, is_placing) = (copy Fs.files["shop/orders.csv"], rng.chance(0.5))
  screen = counter.read_whole(if is_placing { "p\rAnn\r" } else { "pr" })
  is_placed = is_placing and not lines.is_empty() and lines.all(line => {
    line.contents.all((at, _) => asking.on_part(written.parts[at]) == :fits)
  })

  expect (Fs.files["shop/orders.csv"] != before) == is_placed
  if is_placed { (written, lines) = (left_by(lines, written), []) }
  _ = check_order(screen, lines, written, asking)
  check_results(counter.press("{escape}/\r"), left_by(lines, written), asking, "")
  expect asked_again(screen).sorted() == lost.map(paper.plain).sorted()
}
