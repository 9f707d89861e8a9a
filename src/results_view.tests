// The results, and how many can ship for a replaced number, on a screen that's 80 columns wide.
import random
import unicode
import ./build_date
import ./counter { Counter, lines_after, lines_with, selected_after }
import ./keyboard { down, erase_line, escape, vela }
import ./load
import ./paper
import ./samples { publish, rewrite }

const vela_parts = "{vela}/\r"

with Fs, Disk, FileInfo, FileControl = samples.disk_with_demo()

test "the results narrow as a number is typed" {
  lines = lines_after("/bp 4?")
  expect lines.has("✓ Fits: 0 ? Depends on a detail: 2 ✗ Doesn't fit: 0")
  expect lines.has("? BP-4410 Front brake pads, 280 mm needs Vehicle, build date 12 in stock")
}

test "a look-alike is marked" {
  expect lines_after("/8P44IO").any(line => line.starts_with("? BP-4410 ≈"))
}

test "the arrows move the selection, and Tab goes to the next group" {
  expect selected_after("/bp\r{down}").starts_with("? BP-4520")
  expect selected_after("\t").starts_with("? BP-4410")
  expect selected_after("\t\t").starts_with("✓ BT 12.40")
}

test "a car built in the month that its brakes changed needs the day" {
  call = "vvela\rb03/2014\r/bp4\r"
  expect lines_after(call).has("Car Norda Vela · Built: 2014-03")
  expect lines_after(call).has("✓ Fits: 0 ? Depends on a detail: 2 ✗ Doesn't fit: 0")
  expect selected_after(call).contains("needs day of build")

  lines = lines_after("{call}a-17\r")
  expect lines.has("✓ BP-4520 Front brake pads, 300 mm 7 in stock")
  expect lines.any(line => line.starts_with("✗ BP-4410") and line.contains("up to 2014-03-16"))
}

test "the selection follows its part to another group" {
  expect selected_after("vvela\r/bp4\ra2015\r").starts_with("✗ BP-4410")
}

test "Enter opens the highlighted number" {
  keys = "vvela\r{down.repeat(each(0..20))}"
  number = selected_after(keys).split(' ').get(1) else panic("nothing is highlighted")
  expect lines_after("{keys}\r")[3].starts_with("{number} ")
}

test "Escape goes back to the same results" {
  expect selected_after("/bp\r{down}\r{escape}").starts_with("? BP-4520")
}

test "the number that was typed is opened, though a look-alike fits better" {
  run_as_written()
  rewrite("parts.csv", "status\n", "status\n8P-8810,Look-alike,\n")
  rewrite("fitment.csv", "conditions\n", "conditions\n8P-8810,*,,,\n")
  expect lines_after("rvvela\r/bp8810\r\r")[3] == "BP-8810 Front brake pads"
}

test "a large stock is shown in full" {
  run_as_written()
  rewrite("stock.csv", "BP-4410,12", "BP-4410,1234567")
  expect selected_after("r/4410\r").ends_with(" 1234567 in stock")
}

test "a number that's printed with a ? or a * is found, and opened, when it's typed so" {
  numbers: List<Text> = ["AB512", "AB?12", "M8X40", "M8*40"]
  (parts, fitment) = (numbers.map(number => "{number},,"), numbers.map(number => "{number},*,,,"))
  catalog = load.from_files(samples.files_with(parts, fitment: fitment))
  (typed, listed): (Text, List<Text>) =
    each(("ab?12", ["AB?12", "AB512"]), ("ab12", ["AB?12"]), ("m8*40", ["M8*40", "M8X40"]))

  expect lines_with(catalog, "/{typed}\r").filter(line => line.ends_with("out of stock"))
    == listed.map(number => "✓ {number} out of stock")
  expect lines_with(catalog, "/{typed}\r\r")[3] == listed[0]
}

test "whatever else is listed, Enter opens a number that's typed as it's printed" (seed: u64) {
  var rng = random.new(seed), numbers = Map<Text, Text>()
  for _ in 0..8 {
    var number = "", bare = ""
    for _ in 0..rng.between(1, 4) {
      char = paper.one_of(edit rng, ["B", "8", "É", "?", "?", "*", "-"])
      number += char
      if not "?*-".contains(char) { bare += char }
    }

    if not bare.is_empty() { numbers[bare] = number }
  }

  parts = numbers.map((_, number) => "{number},,")
  fitment = numbers.map((_, number) => {
    "{number},{paper.one_of(edit rng, ["Vela,,,", "Vela,,,ABS = yes", "Kite,,,"])}"
  })

  catalog = load.from_files(samples.files_with(parts + ["X,,"], fitment: fitment + ["X,Vela,,,"]))
  for _, number in numbers {
    typed = number.char_list().map(char => {
      paper.one_of(edit rng, ["{char}", " {char}", "{unicode.lower_char(char)}"])
    })

    expect lines_with(catalog, "vvela\r/{typed.join("")}\r\r")[3] == number
  }
}

// Returns a number's mark and its last column, after these keys.
fn Counter.reads(edit self, number: Str, keys: Str = "") -> Text {
  row = @press(keys).first_where(each => each.split(' ').get(1) == number)
    else panic("{number} isn't listed")
  "{row.cut(' ').0} {last_column(row)}"
}

fn last_column(row: Str) -> Text {
  if row.ends_with(" may ship") { "may ship" } else { row.words().list().last_items(3).join(" ") }
}

fn check_demo(edit clerk: Counter) {
  for number in ["CA-1180", "CA-1185", "HB-5000"] { expect clerk.reads(number) == "✓ 3 can ship" }
  expect clerk.reads("WB-6100") == "✓ 8 can ship"
  expect clerk.reads("CA-2300") == "✓ 5 in stock" and clerk.reads("GK-3021") == "✓ out of stock"
}

test "only a replaced number says how many can ship, in the list and on its page" {
  run_as_written()
  var clerk = Counter()
  _ = clerk.press(vela_parts)
  check_demo(edit clerk)
  expect clerk.press("/ca1180\r\r").has("Can ship today: 3 in all")
  expect clerk.press("/ca2300\r\r").has("Can ship today")
}

test "the figure follows the car, and the mark is still the old number's" {
  run_as_written()
  var clerk = Counter()
  expect clerk.reads("CA-1180", "{vela_parts}b{erase_line}2014-03\r") == "✓ may ship"
  expect clerk.reads("CA-1180", "b-10\r") == "✓ 2 can ship"
  expect clerk.reads("CA-1180", "n") == "? may ship"
}

test "leftover stock and its replacements are counted together" {
  run_as_written()
  var clerk = Counter()
  expect clerk.reads("WP-3010", "{vela_parts}/wp3010\ra1.6 petrol\r") == "✓ 1 can ship"

  rewrite("stock.csv", "GK-3021,0", "GK-3021,3")
  expect clerk.reads("WP-3010", "r") == "✓ 4 can ship"
  expect clerk.press("\r")[6..13] == [
    "Can ship today: 4 in all",
    "1 in stock of this number itself",
    "✓ 1 × WP-3010 Water pump 1 in stock",
    "",
    "3 complete sets",
    "✓ 1 × WP-3020 Water pump, metal impeller 4 in stock",
    "✓ 1 × GK-3021 Water pump gasket 3 in stock",
  ]

  expect clerk.press("{escape}b{erase_line}2016-01-01\r")
    .has("✗ WP-3010 → Water pump for cars up to 2015-12-31 3 can ship")
  expect clerk.reads("WP-3010", "d{down.repeat(3)}\r2.0 diesel\r") == "✗ none to ship"
}

test "the figures follow the order's lines" {
  run_as_written()
  var clerk = Counter()
  expect clerk.press("{vela_parts}/ca1180\r\ro2\r").has("Can ship today: 1 in all")
  expect clerk.reads("CA-1180", "/\r") == "✓ 1 can ship"
  expect clerk.reads("HB-5000") == "✓ 2 can ship" and clerk.reads("WB-6100") == "✓ 8 can ship"

  expect clerk.reads("HB-5000", "/hb5000\r\ro2\r/\r") == "✓ none to ship"
  expect clerk.reads("WB-6100") == "✓ 3 can ship" and clerk.reads("CA-1180") == "✓ 1 can ship"

  _ = clerk.press(each("pxx{escape}", "ny{vela_parts}"))
  check_demo(edit clerk)
}

test "a set counts as one, and thousands are written whole" {
  run_as_written()
  (stock, figure) = each((7, "6"), (2400, "1,203"), (Int.max_value(), "4,611,686,018,427,387,906"))
  publish([("OLD", 2), ("A", 1), ("B", stock)], ["N1,OLD,A,1", "N2,OLD,B,2"])
  var clerk = Counter()
  expect clerk.press("").has("✓ OLD → {figure} can ship")
  expect clerk.press("\r").has("Can ship today: {figure} in all")
}

test "a replacement with no fitting data may ship, if it's in stock" {
  run_as_written()
  (stock, reading) = each((4, "may ship"), (0, "none to ship"))
  samples.save(samples.files_with(["GONE,,", "C,,"], ["C,{stock}"], ["GONE,*,,,"], ["N,GONE,C,1"]))
  expect Counter().press("").has("✓ GONE → {reading}")
}

test "two kits that need the same bolts aren't both promised them" {
  run_as_written()
  publish(
    [("OLD", 0), ("A", 3), ("B", 3), ("BOLT", 8)],
    ["N1,OLD,A,1", "N1,OLD,BOLT,2", "N2,OLD,B,1", "N2,OLD,BOLT,2"],
  )

  var clerk = Counter()
  expect clerk.reads("OLD") == "✓ 4 can ship"
  page = clerk.press("\r")
  expect page.has("Can ship today: 4 in all") and page.count(row => row == "3 complete sets") == 2
  expect clerk.reads("OLD", "o3\r{escape}") == "✓ 1 can ship"
  expect clerk.reads("OLD", "\ro1\r{escape}") == "✓ none to ship"
}

test "a row says so if its page was cut short" {
  run_as_written()
  (stock, reading) = each((0, "none to ship"), (2, "2 can ship"))
  publish([("A", stock), ("B", 0), ("C", 1)], ["N,A,B,5000000000", "M,B,C,5000000000"])
  expect Counter()
    .press("")
    .join("|")
    .contains("|✓ A → {reading}|{wording.cut_short}|✓ B → none to ship|✓ C 1 in stock|")
}

test "the list and the page both say so if the offers couldn't be mixed in every way" {
  run_as_written()
  var notices = List<Text>()
  for at in 0..4 {
    notices.push("N{at},OLD,P{at},100000000000000{at}")
    notices.push("N{at},OLD,P{(at + 1) % 4},1999999999999993")
  }

  publish(List.filled_by(4, at => ("P{at}", Int.max_value())) + [("OLD", 0)], notices)
  var clerk = Counter()
  expect clerk.press("/old\r").has(wording.cut_short)
    and clerk.read_whole("\r").has(wording.cut_short)
}

test "a row that there was no time to count shows no earlier figure, and is counted next" {
  run_as_written()
  var clerk = Counter()
  expect clerk.reads("CA-1180", vela_parts) == "✓ 3 can ship"
  clerk.app.counting_time = max_counting_time
  clerk.app.set_build_date(build_date.read("2014-03-10"))
  expect clerk.press("").has("✓ CA-1180 → Front caliper counting…")
  expect clerk.reads("CA-2200") == "✓ 2 in stock"

  clerk.session.advance(1ms)
  expect clerk.reads("CA-1180") == "✓ 2 can ship"
}

test "the list and the page agree, with loops of notices too" (seed: u64) {
  run_as_written()
  var rng = random.new(seed), written = paper.draw(edit rng, has_loops: true)
  samples.save(written.files(edit rng))
  var clerk = Counter()

  // Escape closes the list of vehicles if this catalog has no Ka.
  _ = clerk.press(paper.one_of(edit rng, ["", "vka\r{escape}b2014-03-17\r"]))
  for item in written.parts {
    if item.swaps.is_empty() { continue }
    _ = clerk.press("/{item.number}\r")
    listed = last_column(clerk.highlighted().lines()[0])
    page = clerk.press("\r")
    expect listed
      == if page.first_where(row => row.starts_with("Can ship")) is some(heading) {
        "{heading.split(' ').get(3) else ""} can ship"
      } else if page.any(row => row.starts_with("In stock, but depends on a detail")) {
        "may ship"
      } else {
        "none to ship"
      }
  }
}
