// Opens numbers by keys, on a screen of 80 by 24.
import ./counter { lines_after, lines_with }
import ./keyboard { down }
import ./load
import ./samples { rewrite }

with Fs, Disk = samples.disk_with_demo()

test "an old number can't ship until the detail that its replacement needs is answered" {
  call = "vvela\r/hb5ooo\r\r"
  before = lines_after(call)
  expect before.has("✓ This number fits.") and before.has("In stock, but depends on a detail")
  expect before.has("needs ABS") and not before.join("|").contains("Can ship today")

  lines = lines_after("{call}ayes\r")
  at = lines.find("Can ship today: 3 in all") else panic("nothing can ship")
  expect lines[at + 1..at + 7] == [
    "3 complete sets",
    "✓ 1 × HB-5100 Front hub flange 5 in stock",
    "✓ 5 × BT 12.40 Flange bolt M12 x 40 17 in stock",
    "✓ 1 × WB-6150 Wheel bearing with ABS ring 8 in stock",
    "N-207: HB-5000 → HB-5100 + WB-6100 + 4 × BT 12.40",
    "N-230: WB-6100 → WB-6150 + BT 12.40",
  ]
}

test "an opened number is judged again for another vehicle" {
  lines = lines_after("vvela\r/hb5000\r\rayes\rvkite\r")
  expect lines.has("Nothing that fits can be shipped today.")
  expect not lines.join("|").contains("Can ship today")
}

test "a number with no replacement says so, and marks each of its conditions" {
  lines = lines_after("vkite\rb2011\r/cl9\r\r")
  expect lines.has("CL-9001 Clutch cable discontinued, with no replacement")
  expect lines.join("|").contains("✓ Astor Kite|✗ built up to 2009-06-30|? Gearbox: manual|")
}

test "the reasons and the conditions are those of the car's own vehicle" {
  fitment: List<Text> = ["A,Vela,,2012-12-31,", "A,Vela,,,ABS = yes", "A,Kite,,,ABS = no"]
  catalog = load.from_files(samples.files_with(["A,,"], fitment: fitment))
  page = lines_with(catalog, "vvela\rb2014\rano\r\r").join("|")
  expect page.contains("|Car Vela · Built: 2014 · ABS: no|")
  expect page.contains("|✗ This number doesn't fit: for cars up to 2012-12-31, or ABS: yes.|")
  expect page.contains("|A is listed for|✓ Vela|✗ built up to 2012-12-31|or|✓ Vela|✗ ABS: yes||")
  expect not page.contains("Kite")
}

test "an answer scrolls back to the best offer" {
  expect lines_after("vvela\r/hb5000\r\r{down.repeat(5)}ayes\r").has("Can ship today: 3 in all")
}

// OLD is for this many engines, none of them the caller's, and NEW replaces it.
fn page_of_old_number(description: Str, engines: Size) -> List<Text> {
  catalog = load.from_files(
    samples.files_with(
      ["OLD,{description},", "NEW,,"],
      ["NEW,7"],
      List.filled_by(engines, at => "OLD,*,,,Engine = 1.6 petrol code {at}")
        + ["NEW,*,,,Engine = V8"],
      ["N,OLD,NEW,1"],
    )
  )

  lines_with(catalog, "/new\rav8\r/old\r\r")
}

test "sixty reasons why the old number doesn't fit leave room for its replacement" {
  expect page_of_old_number("", 60).has("✓ 1 × NEW 7 in stock")
}

test "however much there is to say of the old number, the best offer is in sight" (
  words: u8,
  engines: u8,
) {
  lines = page_of_old_number("heavy duty ".repeat(words), engines)
  expect lines.join("|")
    .contains("Can ship today: 7 in all|7 in stock|✓ 1 × NEW 7 in stock|N: OLD → NEW")
}

test "a list that was cut short says so, and doesn't say that nothing can ship" {
  run_as_written()
  rewrite("replacements.csv", "CA-1185,1\n", "CA-1185,5000000000\n")
  rewrite("replacements.csv", "BT 12.40,2\n", "BT 12.40,5000000000\n")
  lines = lines_after("r/ca1180\r\r")
  expect lines.any(line => line.starts_with("There are too many combinations to list."))
  expect not lines.has("Nothing that fits can be shipped today.")
}

test "a list that was cut short names the newer numbers to open" {
  run_as_written()
  rewrite("replacements.csv", "CA-1185,1\n", "CA-1185,5000000000\n")
  rewrite("replacements.csv", "CA-2200,1\n", "CA-2200,5000000000\n")
  rewrite("replacements.csv", "BT 12.40,2\n", "BT 12.40,5000000000\n")
  expect lines_after("r/ca1180\r\r").has("N-101: CA-1180 → 5000000000 × CA-1185")
}

test "a kit that only its shared bolts stop doesn't hide a plain replacement" {
  var numbers: List<Text> = ["OLD", "L", "R", "BOLT", "ALT"]
  var stock: List<Text> = ["BOLT,3", "ALT,9"], replacements = List<Text>()
  for seal in 0..12 {
    numbers.push("S{seal}")
    replacements.push("N1,OLD,S{seal},1")
    for version in ["A", "B", "C"] {
      numbers.push("S{seal}{version}")
      stock.push("S{seal}{version},50")
      replacements.push("{version},S{seal},S{seal}{version},1")
    }
  }

  replacements += ["N1,OLD,L,1", "N1,OLD,R,1", "M,L,BOLT,2", "M,R,BOLT,2", "N2,OLD,ALT,1"]
  parts = numbers.map(number => "{number},,")
  fitment = numbers.map(number => "{number},*,,,")
  catalog = load.from_files(samples.files_with(parts, stock, fitment, replacements))
  page = lines_with(catalog, "/old\r\r").join("|")
  expect page.contains("|There are too many combinations to list.")
  expect page.contains("|Can ship today: 9 in all|9 in stock|✓ 1 × ALT 9 in stock|N2: OLD → ALT|")
}

// OLD is replaced by NEW, which has these conditions, and two of BOLT, which has no fitting row.
fn kit_with_unlisted_bolt(conditions: Str = "") -> Catalog {
  load.from_files(
    samples.files_with(
      ["OLD,,", "NEW,,", "BOLT,,"],
      ["NEW,5", "BOLT,20"],
      ["OLD,Vela,,,", "NEW,Vela,,,{conditions}"],
      ["N,OLD,NEW,1", "N,OLD,BOLT,2"],
    )
  )
}

test "a kit whose bolt has no fitting data might fit, and has nothing to ask" {
  (catalog, call) = (kit_with_unlisted_bolt(), "vvela\r/old\r\r")
  lines = lines_with(catalog, call)
  expect lines[6..11] == [
    "In stock, but depends on a detail",
    "5 complete sets",
    "✓ 1 × NEW 5 in stock",
    "? 2 × BOLT 20 in stock",
    "no fitting data",
  ]

  expect lines_with(catalog, "{call}a") == lines
}

test "a part with no fitting data is found by its number, but isn't in a vehicle's list" {
  catalog = kit_with_unlisted_bolt()
  found = lines_with(catalog, "vvela\r/bolt\r")
  expect found.join("|").contains("|Depends on a detail|? BOLT no fitting data 20 in stock|")
  expect lines_with(catalog, "vvela\r/bolt\ra") == found
  expect lines_with(catalog, "vvela\r/bolt\r\r").has("? This number might fit: no fitting data.")

  listed = lines_with(catalog, "vvela\r")
  expect listed.has("✓ Fits: 2 ? Depends on a detail: 0 ✗ Doesn't fit: 0")
  expect not listed.any(line => line.contains("BOLT"))
}

test "the rest of that kit is still asked about, and can rule it out" {
  (catalog, call) = (kit_with_unlisted_bolt("ABS = yes"), "vvela\r/old\r\ra")
  (keys, answer, heading) = each(
    ("yes", "yes", "In stock, but depends on a detail"),
    ("{down}{down}", "something else", "Doesn't fit"),
  )

  lines = lines_with(catalog, "{call}{keys}\r")
  expect lines.has("Car Vela · ABS: {answer}")
  expect lines.join("|").contains("|{heading}|5 complete sets|")
}
