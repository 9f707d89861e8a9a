// Takes calls by keys, on a screen of 80 by 24.
import random
import unicode
import ./catalog { Catalog }
import ./counter { Counter, lines_after, lines_with, selected_after, squeezed }
import ./keyboard { backspace, down, erase_line, escape, page_down, two_lines, up }
import ./paper { plain }
import ./samples { Letter, Spelled, publish_two_kits, rewrite, spell }
import ./spelling { name_of }

with Fs, Disk = samples.disk_with_demo()

test "the results narrow as a number is typed" {
  lines = lines_after("/bp 4?")
  expect lines.has("✓ Fits: 0 ? Depends on a detail: 2 ✗ Doesn't fit: 0")
  expect lines.has("? BP-4410 Front brake pads, 280 mm needs Vehicle, build date 12 in stock")
}

test "a look-alike is marked" {
  expect lines_after("/8P44IO").any(line => line.starts_with("? BP-4410 ≈"))
}

test "a command's letter is just a letter while a number is being typed" {
  expect lines_after("/qvq").has("Number qvq")
  expect lines_after("/qvq").any(line => line.starts_with("No part matches."))
}

test "the arrows move the selection, and Tab goes to the next group" {
  expect selected_after("/bp\r{down}").starts_with("? BP-4520")
  expect selected_after("\t").starts_with("? BP-4410")
  expect selected_after("\t\t").starts_with("✓ BT 12.40")
}

test "a car built in the month that its brakes changed needs the day" {
  call = "vvela\rb03/2014\r/bp4\r"
  expect lines_after(call).has("Car Norda Vela · Built: 2014-03")
  expect lines_after(call).has("✓ Fits: 0 ? Depends on a detail: 2 ✗ Doesn't fit: 0")
  expect selected_after(call).contains("needs day of build")

  lines = lines_after("{call}a-17\r")
  expect lines.has("✓ BP-4520 Front brake pads, 300 mm 7 in stock")
  expect lines.any(line => line.starts_with("✗ BP-4410") and line.contains("up to 2014-03-16"))
}

test "the selection follows its part to another group" {
  expect selected_after("vvela\r/bp4\ra2015\r").starts_with("✗ BP-4410")
}

test "a detail is answered from a list, and taking it back takes back the fit" {
  call = "vvela\r/7702\ra{down}\r"
  expect selected_after(call).starts_with("✓ BP-7702")
  expect selected_after("{call}d{down.repeat(4)}\r{up}\r").starts_with("? BP-7702")
  expect selected_after("vvela\r/4520\rb2015\rb{erase_line}\r").starts_with("? BP-4520")
}

test "a stray Enter, a cancel, a bad date and an unlisted value all answer nothing" {
  keys = each("a\r", "adisc{escape}", "b03/14\r{escape}", "azzz\r{escape}")
  expect lines_after("vvela\r/7702\r{keys}").has("Car Norda Vela")
}

test "a date that's refused doesn't clear the one that was given" {
  expect lines_after("vvela\rb2014\rb-13\r{escape}").has("Car Norda Vela · Built: 2014")
}

test "a stray Enter keeps an answer that was already given" {
  expect lines_after("vvela\rb2014\rv\rb\rd\r\r").has("Car Norda Vela · Built: 2014")
}

// Returns the car, and the descriptions of the parts that fit it, after these keys are typed.
fn outcome(catalog: Catalog, keys: Str) -> (Text, List<Text>) {
  var clerk = Counter.on(catalog)
  _ = clerk.press(keys)
  fitting = clerk.app.lookup.hits.filter(hit => hit.verdict == :fits)
  (
    wording.whole_car(catalog.spellings, clerk.app.lookup.car),
    fitting.map(hit => catalog.parts[hit.part].description),
  )
}

test "Enter records the vehicle that was typed, and only its pads fit" {
  (typed, vehicle) = each(
    ("Tesla Model S", "Tesla Model S"),
    ("model s", "Tesla Model S"),
    ("Ford Ka+", "Ford Ka+"),
    ("ka+", "Ford Ka+"),
    ("ford ka", "Ford Ka"),
    ("ka", "Ford Ka"),
    ("mercedes c class", "Mercedes C-Class"),
    ("c class", "Mercedes C-Class"),
  )

  expect outcome(samples.similar_names(), "v{typed}\r") == (vehicle, ["Pads for {vehicle}"])
}

test "Enter records the engine that was typed or moved to, and only its belt fits" {
  keys = each("1.6 16V", "16 16v", "1.6{down}")
  expect outcome(samples.similar_names(), "vRenault Clio\r/belt\ra{keys}\r")
    == ("Renault Clio · Engine: 1.6 16V", ["Belt for 1.6 16V"])
}

test "Enter with nothing typed leaves the vehicle not known" {
  expect outcome(samples.similar_names(), "v\r") == ("Vehicle not known", [])
}

// These have an accent, no letter or digit, or a letter with two small forms.
test "an odd value that's typed in full is recorded" {
  engines: List<Text> = ["Elan.", "Élan", "+", "-", "½", "¾", "ϑ1"]
  engine = engines[each(0..engines.size)]
  expect outcome(samples.pads_and_belts([], engines), "vclio\ra{engine}\r")
    == ("Renault Clio · Engine: {engine}", ["Belt for {engine}"])
}

// Leaves out a name that differs from an earlier one only in accents or a space between digits,
// which would be refused.
fn spell_all(drawn: [Spelled]) -> List<Text> {
  texts = drawn.map(letters => spell(letters)).filter(text => not text.is_blank())
  texts.filter(text => {
    first =
      texts.first_where(each => unaccented(each) == unaccented(text)) else panic("it's listed")
    plain(first) == plain(text) and runs_of_digits(first) == runs_of_digits(text)
  })
}

const not_digits = ascii_set_where(byte => byte != '1')

fn runs_of_digits(text: Str) -> List<Int> {
  text.replace("é", "e").split_in(not_digits).map(run => run.size).filter(size => size > 0)
}

fn unaccented(text: Str) -> Text { plain(text).replace("é", "e") }

test "whatever is listed, each name that's typed in full is recorded" (drawn: List<Spelled>) {
  names = spell_all(drawn.first_items(6))
  catalog = samples.pads_and_belts(names, names)
  for name in names {
    shown = catalog.spellings.of_value(fit.vehicle, name_of(name))
    expect outcome(catalog, "v{name}\r").0 == shown
    expect outcome(catalog, "vclio\r/belt\ra{name}\r").0 == "Renault Clio · Engine: {shown}"
  }
}

test "whichever vehicles have it, each value that's typed in full is recorded" (
  drawn: List<Spelled>,
  seed: u64,
) {
  var rng = random.new(seed)
  engines = spell_all(drawn.first_items(6))
  fitment = engines.map(engine => {
    vehicle = paper.one_of(edit rng, ["Vela", "Kite", "Kite", "*"])
    "A,{vehicle},,,Engine {paper.one_of(edit rng, ["=", "!="])} {engine}"
  })

  catalog = load.from_files(
    samples.files_with(["A,,"], fitment: fitment + ["A,Vela,,,Engine = 1.1 e turbo"])
  )

  for engine in engines {
    first = engines.first_where(each => plain(each) == plain(engine)) else panic("it's listed")
    expect outcome(catalog, "vvela\ra{engine}\r").0 == "Vela · Engine: {first.trim()}"
  }
}

type Press = letter(Letter) | backspace | up | down | page_down | enter

fn keys_of(press: Press) -> Str {
  match press {
    :letter(letter) => letter.text
    :backspace => backspace
    :up => up
    :down => down
    :page_down => page_down
    :enter => "\r"
  }
}

// There are enough engines for the list to scroll. It's opened again after each answer.
test "Enter records the highlighted answer, however fast the keys come" (
  drawn: List<Spelled>,
  presses: List<Press>,
) {
  engines = spell_all(drawn.first_items(6)) + List.filled_by(12, at => "{at}.1 e")
  catalog = samples.pads_and_belts([], engines)
  reopen = "d{down}{down}\r"
  var clerk = Counter.on(catalog)
  var keys = "vclio\r/no such part\r{reopen}"  // No result is highlighted behind the list.
  _ = clerk.press(keys)
  for press in presses.first_items(12) + [:enter] {
    highlighted = squeezed(clerk.highlighted())
    _ = clerk.press(keys_of(press))
    keys.add(keys_of(press))
    expect (clerk.app.prompt is :closed) == (press == :enter and not highlighted.is_empty())
    if clerk.app.prompt is :closed {
      engine = name_of("Engine")
      recorded = wording.answer(catalog.spellings, engine, clerk.app.lookup.car.answers.get(engine))
      expect squeezed(recorded) == highlighted
      expect outcome(catalog, keys).0 == wording.whole_car(catalog.spellings, clerk.app.lookup.car)
      _ = clerk.press(reopen)
      keys.add(reopen)
    }
  }
}

test "a new call forgets the car and the number" {
  expect lines_after("vvela\rb2014\r/bp\rn") == lines_after("")
}

test "n asks before it drops the lines" {
  run_as_written()
  publish_two_kits()
  var clerk = Counter()
  before = clerk.shows("b2014\r/old\r\ro{down}1\ro2\ro1\r")
  expect clerk.shows("n\r").contains("|Drop its 2 lines and start a new call?|")
  expect clerk.shows(each("n", escape)) == before and before.contains("Built: 2014")
  expect clerk.shows("ny") == Counter().shows("") and clerk.stock_of("B") == "6 in stock"
}

test "q asks too, but only if there are lines" {
  run_as_written()
  var clerk = Counter()
  expect clerk.shows("{two_lines}qq").contains("|Drop its 2 lines and quit?|")
  expect clerk.shows("n").contains("|Order: 2 lines ") and not clerk.session.has_quit()
  _ = clerk.shows(each("qy", "nyq"))
  expect clerk.session.has_quit()
}

// The text of an input isn't counted among its keys.
test "every key that works is shown at 80 columns" {
  run_as_written()
  (keys, is_typing) = each(
    ("", false),
    ("/7702\r", false),
    ("/wp3020\r\r", false),
    ("/ca1180\r\r", false),
    ("p", false),
    ("pxx", false),
    ("n", false),
    ("d", false),
    ("/", true),
    ("v", true),
    ("b", true),
    ("/ca1180\r\ro", true),
    ("p\r", true),
  )

  var clerk = Counter()
  screen = clerk.shows("{two_lines}/\r{keys}").lower_ascii()
  for event in clerk.session.active_events() {
    shown = match event {
      :key(:char(char), _) if not is_typing => "{char} "
      :key(:enter, _) => "enter"
      :key(:escape, _) => "esc"
      :key(:up | :down, _) => "↑↓"
      else => continue
    }

    expect screen.contains("|{shown}") or screen.contains(" {shown}") or screen.contains("/{shown}")
  }

  expect not screen.split('|').list().last_items(3).any(row => row.contains("…"))
}

test "an old number can't ship until the detail that its replacement needs is answered" {
  call = "vvela\r/hb5ooo\r\r"
  before = lines_after(call)
  expect before.has("✓ This number fits.") and before.has("In stock, but depends on a detail")
  expect before.has("needs ABS") and not before.join("|").contains("Can ship today")

  lines = lines_after("{call}ayes\r")
  at = lines.find("Can ship today: 3 in all") else panic("nothing can ship")
  expect lines[at + 1..at + 7] == [
    "3 complete sets",
    "✓ 1 × HB-5100 Front hub flange 5 in stock",
    "✓ 5 × BT 12.40 Flange bolt M12 x 40 17 in stock",
    "✓ 1 × WB-6150 Wheel bearing with ABS ring 8 in stock",
    "N-207: HB-5000 → HB-5100 + WB-6100 + 4 × BT 12.40",
    "N-230: WB-6100 → WB-6150 + BT 12.40",
  ]
}

test "an opened number is judged again for another vehicle" {
  lines = lines_after("vvela\r/hb5000\r\rayes\rvkite\r")
  expect lines.has("Nothing that fits can be shipped today.")
  expect not lines.join("|").contains("Can ship today")
}

test "a number with no replacement says so, and marks each of its conditions" {
  lines = lines_after("vkite\rb2011\r/cl9\r\r")
  expect lines.has("CL-9001 Clutch cable discontinued, with no replacement")
  expect lines.join("|").contains("✓ Astor Kite|✗ built up to 2009-06-30|? Gearbox: manual|")
}

test "Enter opens the highlighted number" {
  keys = "vvela\r{down.repeat(each(0..20))}"
  number = selected_after(keys).split(' ').get(1) else panic("nothing is highlighted")
  expect lines_after("{keys}\r")[3].starts_with("{number} ")
}

test "Escape goes back to the same results" {
  expect selected_after("/bp\r{down}\r{escape}").starts_with("? BP-4520")
}

test "an answer scrolls back to the best offer" {
  expect lines_after("vvela\r/hb5000\r\r{down.repeat(5)}ayes\r").has("Can ship today: 3 in all")
}

test "the number that was typed is opened, though a look-alike fits better" {
  run_as_written()
  rewrite("parts.csv", "status\n", "status\n8P-8810,Look-alike,\n")
  rewrite("fitment.csv", "conditions\n", "conditions\n8P-8810,*,,,\n")
  expect lines_after("rvvela\r/bp8810\r\r")[3] == "BP-8810 Front brake pads"
}

test "a list that was cut short says so, and doesn't say that nothing can ship" {
  run_as_written()
  rewrite("replacements.csv", "CA-1185,1\n", "CA-1185,5000000000\n")
  rewrite("replacements.csv", "BT 12.40,2\n", "BT 12.40,5000000000\n")
  lines = lines_after("r/ca1180\r\r")
  expect lines.any(line => line.starts_with("There are too many combinations to list."))
  expect not lines.has("Nothing that fits can be shipped today.")
}

test "a large stock is shown in full" {
  run_as_written()
  rewrite("stock.csv", "BP-4410,12", "BP-4410,1234567")
  expect selected_after("r/4410\r").ends_with(" 1234567 in stock")
}

test "any keys on any screen leave the interface working" (
  choices: List<u8>,
  columns: u8,
  rows: u8,
) {
  var clerk = Counter.on(samples.demo())
  _ = clerk.render()
  for choice in choices.first_items(40) {
    events = clerk.session.active_events()
    clerk.session.send_event(events[choice % events.size])
    _ = clerk.render()
    expect clerk.app.lookup.hits.is_empty() or clerk.app.selected_hit() is not none
  }

  clerk.session.resize((Int(columns), Int(rows)))
  _ = clerk.render()
}

test "two vehicles whose long names differ at the end can be told apart" {
  van = "Mercedes-Benz Sprinter 3.5-t Platform/Chassis (B906) 313 CDI"
  catalog = samples.pads_and_belts(["{van} 4x4", "{van} RWD"], [])
  screen = lines_with(catalog, "vsprinter").join("|")
  expect screen.contains("4x4") and screen.contains("RWD")
}

type NameLength = Int where 0 <= it <= 100
type Columns = Int where 40 <= it <= 160
type Rows = Int where 10 <= it <= 40

test "on any usable screen, the name that Enter records can be read in full" (
  length: NameLength,
  columns: Columns,
  rows: Rows,
  moves: u8,
) {
  name = "Long wheelbase ".repeat(7).first_bytes(length)
  catalog = samples.pads_and_belts(List.filled_by(15, at => "{name}{at}"), [])
  var clerk = Counter.on(catalog, columns, rows)
  _ = clerk.press("/no such part\rv{down.repeat(1 + Int(moves) % 15)}")
  highlighted = clerk.highlighted()

  _ = clerk.press("\r")
  expect squeezed(highlighted) == wording.whole_car(catalog.spellings, clerk.app.lookup.car)
}

// OLD is for this many engines, none of them the caller's, and NEW replaces it.
fn page_of_old_number(description: Str, engines: Size) -> List<Text> {
  catalog = load.from_files(
    samples.files_with(
      ["OLD,{description},", "NEW,,"],
      ["NEW,7"],
      List.filled_by(engines, at => "OLD,*,,,Engine = 1.6 petrol code {at}")
        + ["NEW,*,,,Engine = V8"],
      ["N,OLD,NEW,1"],
    )
  )

  lines_with(catalog, "/new\rav8\r/old\r\r")
}

test "sixty reasons why the old number doesn't fit leave room for its replacement" {
  expect page_of_old_number("", 60).has("✓ 1 × NEW 7 in stock")
}

test "however much there is to say of the old number, the best offer is in sight" (
  words: u8,
  engines: u8,
) {
  lines = page_of_old_number("heavy duty ".repeat(words), engines)
  expect lines.join("|")
    .contains("Can ship today: 7 in all|7 in stock|✓ 1 × NEW 7 in stock|N: OLD → NEW")
}

test "a list that was cut short names the newer numbers to open" {
  run_as_written()
  rewrite("replacements.csv", "CA-1185,1\n", "CA-1185,5000000000\n")
  rewrite("replacements.csv", "CA-2200,1\n", "CA-2200,5000000000\n")
  rewrite("replacements.csv", "BT 12.40,2\n", "BT 12.40,5000000000\n")
  expect lines_after("r/ca1180\r\r").has("N-101: CA-1180 → 5000000000 × CA-1185")
}

// OLD is replaced by NEW, which has these conditions, and two of BOLT, which has no fitting row.
fn kit_with_unlisted_bolt(conditions: Str = "") -> Catalog {
  load.from_files(
    samples.files_with(
      ["OLD,,", "NEW,,", "BOLT,,"],
      ["NEW,5", "BOLT,20"],
      ["OLD,Vela,,,", "NEW,Vela,,,{conditions}"],
      ["N,OLD,NEW,1", "N,OLD,BOLT,2"],
    )
  )
}

test "a kit whose bolt has no fitting data might fit, and has nothing to ask" {
  (catalog, call) = (kit_with_unlisted_bolt(), "vvela\r/old\r\r")
  lines = lines_with(catalog, call)
  expect lines[6..11] == [
    "In stock, but depends on a detail",
    "5 complete sets",
    "✓ 1 × NEW 5 in stock",
    "? 2 × BOLT 20 in stock",
    "no fitting data",
  ]

  expect lines_with(catalog, "{call}a") == lines
}

test "a part with no fitting data is found by its number, but isn't in a vehicle's list" {
  catalog = kit_with_unlisted_bolt()
  found = lines_with(catalog, "vvela\r/bolt\r")
  expect found.join("|").contains("|Depends on a detail|? BOLT no fitting data 20 in stock|")
  expect lines_with(catalog, "vvela\r/bolt\ra") == found
  expect lines_with(catalog, "vvela\r/bolt\r\r").has("? This number might fit: no fitting data.")

  listed = lines_with(catalog, "vvela\r")
  expect listed.has("✓ Fits: 2 ? Depends on a detail: 0 ✗ Doesn't fit: 0")
  expect not listed.any(line => line.contains("BOLT"))
}

test "the rest of that kit is still asked about, and can rule it out" {
  (catalog, call) = (kit_with_unlisted_bolt("ABS = yes"), "vvela\r/old\r\ra")
  (keys, answer, heading) = each(
    ("yes", "yes", "In stock, but depends on a detail"),
    ("{down}{down}", "something else", "Doesn't fit"),
  )

  lines = lines_with(catalog, "{call}{keys}\r")
  expect lines.has("Car Vela · ABS: {answer}")
  expect lines.join("|").contains("|{heading}|5 complete sets|")
}

test "a kit that only its shared bolts stop doesn't hide a plain replacement" {
  var numbers: List<Text> = ["OLD", "L", "R", "BOLT", "ALT"]
  var stock: List<Text> = ["BOLT,3", "ALT,9"], replacements = List<Text>()
  for seal in 0..12 {
    numbers.push("S{seal}")
    replacements.push("N1,OLD,S{seal},1")
    for version in ["A", "B", "C"] {
      numbers.push("S{seal}{version}")
      stock.push("S{seal}{version},50")
      replacements.push("{version},S{seal},S{seal}{version},1")
    }
  }

  replacements += ["N1,OLD,L,1", "N1,OLD,R,1", "M,L,BOLT,2", "M,R,BOLT,2", "N2,OLD,ALT,1"]
  parts = numbers.map(number => "{number},,")
  fitment = numbers.map(number => "{number},*,,,")
  catalog = load.from_files(samples.files_with(parts, stock, fitment, replacements))
  page = lines_with(catalog, "/old\r\r").join("|")
  expect page.contains("|There are too many combinations to list.")
  expect page.contains("|Can ship today: 9 in all|9 in stock|✓ 1 × ALT 9 in stock|N2: OLD → ALT|")
}

test "a number that's printed with a ? or a * is found, and opened, when it's typed so" {
  numbers: List<Text> = ["AB512", "AB?12", "M8X40", "M8*40"]
  (parts, fitment) = (numbers.map(number => "{number},,"), numbers.map(number => "{number},*,,,"))
  catalog = load.from_files(samples.files_with(parts, fitment: fitment))
  (typed, listed): (Text, List<Text>) =
    each(("ab?12", ["AB?12", "AB512"]), ("ab12", ["AB?12"]), ("m8*40", ["M8*40", "M8X40"]))

  expect lines_with(catalog, "/{typed}\r").filter(line => line.ends_with("out of stock"))
    == listed.map(number => "✓ {number} out of stock")
  expect lines_with(catalog, "/{typed}\r\r")[3] == listed[0]
}

test "whatever else is listed, Enter opens a number that's typed as it's printed" (seed: u64) {
  var rng = random.new(seed), numbers = Map<Text, Text>()
  for _ in 0..8 {
    var number = "", bare = ""
    for _ in 0..rng.between(1, 4) {
      char = paper.one_of(edit rng, ["B", "8", "É", "?", "?", "*", "-"])
      number += char
      if not "?*-".contains(char) { bare += char }
    }

    if not bare.is_empty() { numbers[bare] = number }
  }

  parts = numbers.map((_, number) => "{number},,")
  fitment = numbers.map((_, number) => {
    "{number},{paper.one_of(edit rng, ["Vela,,,", "Vela,,,ABS = yes", "Kite,,,"])}"
  })

  catalog = load.from_files(samples.files_with(parts + ["X,,"], fitment: fitment + ["X,Vela,,,"]))
  for _, number in numbers {
    typed = number.char_list().map(char => {
      paper.one_of(edit rng, ["{char}", " {char}", "{unicode.lower_char(char)}"])
    })

    expect lines_with(catalog, "vvela\r/{typed.join("")}\r\r")[3] == number
  }
}

test "a year that no car has leaves the box open, and records nothing" {
  typed = each("0314", "1403", "1899", "2100", "2104-03", "03/2104", "0314-03-20")
  lines = lines_after("vvela\rb{typed}\r")
  expect lines.has("Car Norda Vela") and lines.any(line => line.contains("Enter record"))
}

test "the first and last days that a car can have are recorded" {
  expect selected_after("vvela\rb1900\r/bp4410\r").starts_with("✓ BP-4410")

  var files = samples.demo_files()
  files.fitment = files.fitment.replace("2014-03-17,,", "2014-03-17,{each("", "9999-12-31")},")
  expect lines_with(load.from_files(files), "vvela\rb2099-12-31\r/bp4520\r")
    .has("✓ BP-4520 Front brake pads, 300 mm 7 in stock")
}

// The Vela's rows only name the turbo.
fn turbo_and_plain() -> load.Files {
  samples.files_with(["TURBO,Turbo,", "PLAIN,Plain,", "K,,"], fitment: [
    "TURBO,Vela,,,Engine = 1.6 turbo",
    "PLAIN,Vela,,,Engine != 1.6 turbo",
    "K,Kite,,,Engine = 1.6",
  ])
}

test "another vehicle's engine is only in the list while it's typed in full" {
  (typed, expected): (Text, List<Text>) = each(
    ("1.6", ["1.6", "1.6 turbo"]),
    ("16", ["1.6", "1.6 turbo"]),
    ("1", ["1.6 turbo"]),
    ("1.6 t", ["1.6 turbo"]),
    ("", ["not known", "1.6 turbo", "something else"]),
  )

  lines = lines_with(load.from_files(turbo_and_plain()), "vvela\ra{typed}")
  dialog = lines.filter_map(line => line.split_text("│").get(1).map(squeezed))
  expect dialog[1..dialog.size - 1] == expected
}

test "Enter records another vehicle's engine that's typed in full, and a reload keeps it" {
  run_as_written()
  samples.save(turbo_and_plain())
  lines = lines_with(load.from_folder("shop"), "vvela\ra1.6\r{each("", "r")}")
  expect lines.has("Car Vela · Engine: 1.6") and lines.has("✓ PLAIN Plain out of stock")
  expect lines.any(line => line.starts_with("✗ TURBO "))
}

test "a size isn't shown as another detail's that differs by a space between digits" {
  (front, rear) = each(("11/16", "1 1/16"), ("1 1/16", "11/16"))
  fitment: List<Text> = ["F,*,,,Front bore = {front}", "R,*,,,Rear bore = {rear}"]
  catalog = load.from_files(samples.files_with(["F,,", "R,,"], fitment: fitment))
  var clerk = Counter.on(catalog)
  _ = clerk.press("/r\r\ra{down}")
  expect squeezed(clerk.highlighted()) == rear

  lines = lines_with(catalog, "/r\r\ra{down}\r")
  expect lines.has("Car Vehicle not known · Rear bore: {rear}") and lines.has("✓ Rear bore: {rear}")
}
