// Describes the car by keys, on a screen of 80 by 24.
import random
import ./catalog { Catalog }
import ./counter { Counter, lines_after, lines_with, selected_after, squeezed }
import ./keyboard { backspace, down, erase_line, escape, page_down, up }
import ./load
import ./paper { plain }
import ./samples { Letter, Spelled, spell }
import ./spelling { name_of }

with Fs, Disk = samples.disk_with_demo()

test "a detail is answered from a list, and taking it back takes back the fit" {
  call = "vvela\r/7702\ra{down}\r"
  expect selected_after(call).starts_with("✓ BP-7702")
  expect selected_after("{call}d{down.repeat(4)}\r{up}\r").starts_with("? BP-7702")
  expect selected_after("vvela\r/4520\rb2015\rb{erase_line}\r").starts_with("? BP-4520")
}

test "a stray Enter, a cancel, a bad date and an unlisted value all answer nothing" {
  keys = each("a\r", "adisc{escape}", "b03/14\r{escape}", "azzz\r{escape}")
  expect lines_after("vvela\r/7702\r{keys}").has("Car Norda Vela")
}

test "a date that's refused doesn't clear the one that was given" {
  expect lines_after("vvela\rb2014\rb-13\r{escape}").has("Car Norda Vela · Built: 2014")
}

test "a stray Enter keeps an answer that was already given" {
  expect lines_after("vvela\rb2014\rv\rb\rd\r\r").has("Car Norda Vela · Built: 2014")
}

test "a year that no car has leaves the box open, and records nothing" {
  typed = each("0314", "1403", "1899", "2100", "2104-03", "03/2104", "0314-03-20")
  lines = lines_after("vvela\rb{typed}\r")
  expect lines.has("Car Norda Vela") and lines.any(line => line.contains("Enter record"))
}

test "the first and last days that a car can have are recorded" {
  expect selected_after("vvela\rb1900\r/bp4410\r").starts_with("✓ BP-4410")

  var files = samples.demo_files()
  files.fitment = files.fitment.replace("2014-03-17,,", "2014-03-17,{each("", "9999-12-31")},")
  expect lines_with(load.from_files(files), "vvela\rb2099-12-31\r/bp4520\r")
    .has("✓ BP-4520 Front brake pads, 300 mm 7 in stock")
}

// Returns the car, and the descriptions of the parts that fit it, after these keys are typed.
fn outcome(catalog: Catalog, keys: Str) -> (Text, List<Text>) {
  var clerk = Counter.on(catalog)
  _ = clerk.press(keys)
  fitting = clerk.app.lookup.hits.filter(hit => hit.verdict == :fits)
  (
    wording.whole_car(catalog.names, clerk.app.lookup.car),
    fitting.map(hit => catalog.parts[hit.part].description),
  )
}

test "Enter records the vehicle that was typed, and only its pads fit" {
  (typed, vehicle) = each(
    ("Tesla Model S", "Tesla Model S"),
    ("model s", "Tesla Model S"),
    ("Ford Ka+", "Ford Ka+"),
    ("ka+", "Ford Ka+"),
    ("ford ka", "Ford Ka"),
    ("ka", "Ford Ka"),
    ("mercedes c class", "Mercedes C-Class"),
    ("c class", "Mercedes C-Class"),
  )

  expect outcome(samples.similar_names(), "v{typed}\r") == (vehicle, ["Pads for {vehicle}"])
}

test "Enter records the engine that was typed or moved to, and only its belt fits" {
  keys = each("1.6 16V", "16 16v", "1.6{down}")
  expect outcome(samples.similar_names(), "vRenault Clio\r/belt\ra{keys}\r")
    == ("Renault Clio · Engine: 1.6 16V", ["Belt for 1.6 16V"])
}

test "Enter with nothing typed leaves the vehicle not known" {
  expect outcome(samples.similar_names(), "v\r") == ("Vehicle not known", [])
}

// These have an accent, no letter or digit, or a letter with two small forms.
test "an odd value that's typed in full is recorded" {
  engines: List<Text> = ["Elan.", "Élan", "+", "-", "½", "¾", "ϑ1"]
  engine = engines[each(0..engines.size)]
  expect outcome(samples.pads_and_belts([], engines), "vclio\ra{engine}\r")
    == ("Renault Clio · Engine: {engine}", ["Belt for {engine}"])
}

// Leaves out a name that differs from an earlier one only in accents or a space between digits,
// which would be refused.
fn spell_all(drawn: [Spelled]) -> List<Text> {
  texts = drawn.map(letters => spell(letters)).filter(text => not text.is_blank())
  texts.filter(text => {
    first =
      texts.first_where(each => unaccented(each) == unaccented(text)) else panic("it's listed")
    plain(first) == plain(text) and runs_of_digits(first) == runs_of_digits(text)
  })
}

const not_digits = ascii_set_where(byte => byte != '1')

fn runs_of_digits(text: Str) -> List<Int> {
  text.replace("é", "e").split_in(not_digits).map(run => run.size).filter(size => size > 0)
}

fn unaccented(text: Str) -> Text { plain(text).replace("é", "e") }

test "whatever is listed, each name that's typed in full is recorded" (drawn: List<Spelled>) {
  names = spell_all(drawn.first_items(6))
  catalog = samples.pads_and_belts(names, names)
  for name in names {
    shown = catalog.names.of_value(fit.vehicle, name_of(name))
    expect outcome(catalog, "v{name}\r").0 == shown
    expect outcome(catalog, "vclio\r/belt\ra{name}\r").0 == "Renault Clio · Engine: {shown}"
  }
}

test "whichever vehicles have it, each value that's typed in full is recorded" (
  drawn: List<Spelled>,
  seed: u64,
) {
  var rng = random.new(seed)
  engines = spell_all(drawn.first_items(6))
  fitment = engines.map(engine => {
    vehicle = paper.one_of(edit rng, ["Vela", "Kite", "Kite", "*"])
    "A,{vehicle},,,Engine {paper.one_of(edit rng, ["=", "!="])} {engine}"
  })

  catalog = load.from_files(
    samples.files_with(["A,,"], fitment: fitment + ["A,Vela,,,Engine = 1.1 e turbo"])
  )

  for engine in engines {
    first = engines.first_where(each => plain(each) == plain(engine)) else panic("it's listed")
    expect outcome(catalog, "vvela\ra{engine}\r").0 == "Vela · Engine: {first.trim()}"
  }
}

type Press = letter(Letter) | backspace | up | down | page_down | enter

fn keys_of(press: Press) -> Str {
  match press {
    :letter(letter) => letter.text
    :backspace => backspace
    :up => up
    :down => down
    :page_down => page_down
    :enter => "\r"
  }
}

// There are enough engines for the list to scroll. It's opened again after each answer.
test "Enter records the highlighted answer, however fast the keys come" (
  drawn: List<Spelled>,
  presses: List<Press>,
) {
  engines = spell_all(drawn.first_items(6)) + List.filled_by(12, at => "{at}.1 e")
  catalog = samples.pads_and_belts([], engines)
  reopen = "d{down}{down}\r"
  var clerk = Counter.on(catalog)
  var keys = "vclio\r/no such part\r{reopen}"  // No result is highlighted behind the list.
  _ = clerk.press(keys)
  for press in presses.first_items(12) + [:enter] {
    highlighted = squeezed(clerk.highlighted())
    _ = clerk.press(keys_of(press))
    keys.add(keys_of(press))
    expect (clerk.app.prompt is :closed) == (press == :enter and not highlighted.is_empty())
    if clerk.app.prompt is :closed {
      engine = name_of("Engine")
      recorded = wording.answer(catalog.names, engine, clerk.app.lookup.car.answers.get(engine))
      expect squeezed(recorded) == highlighted
      expect outcome(catalog, keys).0 == wording.whole_car(catalog.names, clerk.app.lookup.car)
      _ = clerk.press(reopen)
      keys.add(reopen)
    }
  }
}

test "two vehicles whose long names differ at the end can be told apart" {
  van = "Mercedes-Benz Sprinter 3.5-t Platform/Chassis (B906) 313 CDI"
  catalog = samples.pads_and_belts(["{van} 4x4", "{van} RWD"], [])
  screen = lines_with(catalog, "vsprinter").join("|")
  expect screen.contains("4x4") and screen.contains("RWD")
}

type NameLength = Int where 0 <= it <= 100
type Columns = Int where 40 <= it <= 160
type Rows = Int where 10 <= it <= 40

test "on any usable screen, the name that Enter records can be read in full" (
  length: NameLength,
  columns: Columns,
  rows: Rows,
  moves: u8,
) {
  name = "Long wheelbase ".repeat(7).first_bytes(length)
  catalog = samples.pads_and_belts(List.filled_by(15, at => "{name}{at}"), [])
  var clerk = Counter.on(catalog, columns, rows)
  _ = clerk.press("/no such part\rv{down.repeat(1 + Int(moves) % 15)}")
  highlighted = clerk.highlighted()

  _ = clerk.press("\r")
  expect squeezed(highlighted) == wording.whole_car(catalog.names, clerk.app.lookup.car)
}

// The Vela's rows only name the turbo.
fn turbo_and_plain() -> load.Files {
  samples.files_with(["TURBO,Turbo,", "PLAIN,Plain,", "K,,"], fitment: [
    "TURBO,Vela,,,Engine = 1.6 turbo",
    "PLAIN,Vela,,,Engine != 1.6 turbo",
    "K,Kite,,,Engine = 1.6",
  ])
}

// The dialog's rows between its input and its keys.
fn choices_in(lines: [Text]) -> List<Text> {
  dialog = lines.filter_map(line => line.split_text("│").get(1).map(squeezed))
  dialog[1..dialog.size - 1]
}

test "another vehicle's engine is only in the list while it's typed in full" {
  (typed, expected): (Text, List<Text>) = each(
    ("1.6", ["1.6", "1.6 turbo"]),
    ("16", ["1.6", "1.6 turbo"]),
    ("1", ["1.6 turbo"]),
    ("1.6 t", ["1.6 turbo"]),
    ("", ["not known", "1.6 turbo", "something else"]),
  )

  lines = lines_with(load.from_files(turbo_and_plain()), "vvela\ra{typed}")
  expect choices_in(lines) == expected
}

test "Enter records another vehicle's engine that's typed in full, and a reload keeps it" {
  run_as_written()
  samples.save(turbo_and_plain())
  lines = lines_with(load.from_folder("shop"), "vvela\ra1.6\r{each("", "r")}")
  expect lines.has("Car Vela · Engine: 1.6") and lines.has("✓ PLAIN Plain out of stock")
  expect lines.any(line => line.starts_with("✗ TURBO "))
}

test "the list then opens on not known, so Escape keeps that engine and Enter clears it" {
  var clerk = Counter.on(load.from_files(turbo_and_plain()))
  lines = clerk.press("vvela\ra1.6\rd{down}{down}\r")
  expect choices_in(lines) == ["not known", "1.6 turbo", "something else"]
  expect clerk.press(escape).has("Car Vela · Engine: 1.6")

  cleared = clerk.press("d{down}{down}\r\r")
  expect cleared.has("Car Vela")
  expect cleared.has("? TURBO Turbo needs Engine out of stock")
  expect cleared.has("? PLAIN Plain needs Engine out of stock")
}

test "a size isn't shown as another detail's that differs by a space between digits" {
  (front, rear) = each(("11/16", "1 1/16"), ("1 1/16", "11/16"))
  fitment: List<Text> = ["F,*,,,Front bore = {front}", "R,*,,,Rear bore = {rear}"]
  catalog = load.from_files(samples.files_with(["F,,", "R,,"], fitment: fitment))
  var clerk = Counter.on(catalog)
  _ = clerk.press("/r\r\ra{down}")
  expect squeezed(clerk.highlighted()) == rear

  lines = lines_with(catalog, "/r\r\ra{down}\r")
  expect lines.has("Car Vehicle not known · Rear bore: {rear}") and lines.has("✓ Rear bore: {rear}")
}
