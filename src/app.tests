// What a reload keeps of a call, and what it has the clerk ask again.
import ./counter { Counter, lines_after, selected_after }
import ./keyboard { down, erase_line, escape }
import ./samples { rewrite }

with Fs, Disk, FileInfo, FileControl = samples.disk_with_demo()

test "a reload keeps the call and the opened number, even if the rows have moved" {
  run_as_written()
  rewrite("stock.csv", "BT 12.40,17", "BT 12.40,9")
  rewrite("parts.csv", "status\n", "status\nAA-1,New part,\n")
  lines = lines_after("vvela\r/hb5000\r\rayes\rr")
  expect lines[0].contains("Reloaded") and lines.has("HB-5000 Front hub with bearing replaced")
  expect lines.join("|").contains("Can ship today: 1 in all|1 complete set|")
}

test "a condition that a reload adds has to be answered" {
  run_as_written()
  rewrite("fitment.csv", "GK-3021,Norda Vela,,,", "GK-3021,Norda Vela,,,Engine != hybrid")
  call = "vvela\r/wp3020\ra{down.repeat(4)}\r/gk\r"
  expect lines_after(call).has("Car Norda Vela · Engine: something else")
  expect selected_after(call).starts_with("✓ GK-3021")
  expect selected_after("{call}r").starts_with("? GK-3021")
}

test "a reload that fails changes nothing, and goes on saying so" {
  run_as_written()
  rewrite("stock.csv", "BP-4410,12", "BP-4410,99\nBP-4520,many")
  expect lines_after("r").any(line => line.contains("stock.csv, line 3: the quantity"))
  expect lines_after("r{escape}n")[0].contains("Reload failed")
  expect selected_after("r{escape}/4410\r").ends_with("12 in stock")
}

test "the warning of a failed reload goes once one succeeds" {
  run_as_written()
  var clerk = Counter.on(samples.demo())
  rewrite("stock.csv", "BP-4410,12", "BP-4410,many")
  expect clerk.press("r{escape}").join("|").contains("Reload failed")

  rewrite("stock.csv", "many", "12")
  expect not clerk.press("r").join("|").contains("Reload failed")
}

const diesel_pump = "vvela\rb2015\r/wp3020\r\ra2.0 diesel\r"

test "an engine that the catalog has respelled is asked again" {
  run_as_written()
  var clerk = Counter()
  expect clerk.shows(diesel_pump).contains("|✗ This number doesn't fit")
  rewrite("fitment.csv", "2.0 diesel", "2.0-diesel")
  screen = clerk.shows("r")
  expect screen.contains(
    "|WP-3020 Water pump, metal impeller|? This number might fit: needs Engine.|"
  )
  expect screen.contains("|Car Norda Vela · Built: 2015|Ask again: Engine|")

  answered = clerk.shows("a2.0-diesel\r")
  expect answered.contains("|✗ This number doesn't fit") and not answered.contains("Ask again")
}

test "the engine stays if only its case or spaces change, or if the reload fails" {
  run_as_written()
  var clerk = Counter()
  _ = clerk.shows(diesel_pump)
  (engine, stock, keys): (Text, Int, Text) =
    each(("2.0 DIESEL", 4, "r"), ("2.0diesel", 4, "r"), ("2.0-diesel", -1, "r{escape}"))
  rewrite("fitment.csv", "2.0 diesel", engine)
  rewrite("stock.csv", "WP-3020,4", "WP-3020,{stock}")
  screen = clerk.shows(keys)
  expect screen.contains("|✗ This number doesn't fit") and not screen.contains("Ask again")
}

test "placing forgets a renamed engine before it judges the lines" {
  run_as_written()
  var clerk = Counter()
  expect clerk.shows("vvela\r/wp3020\r\ra1.6 petrol\ro1\rd{down.repeat(3)}\r2.0 diesel\rp")
    .contains("|✗ 1 set for WP-3020|")

  rewrite("fitment.csv", "2.0 diesel", "2.0 TDI")
  screen = clerk.shows("\rAnn\r")
  expect screen.contains("|Not placed: ") and not Fs.files.has("shop/orders.csv")
  expect screen.contains("|? 1 set for WP-3020|") and screen.contains("|Ask again: Engine|")
  expect clerk.shows("d{down.repeat(3)}\r1.6 petrol\r\rAnn\r").contains("|Placed as order 1.|")
}

test "a vehicle that the catalog has respelled is forgotten with its details, and the lines stay" {
  run_as_written()
  var clerk = Counter()
  _ = clerk.shows("vvela\rb2014-03-20\r/bt1240\r\ro2\r/\r")
  rewrite("fitment.csv", "Norda Vela", "Norda Véla")
  screen = clerk.shows("r")
  expect screen.contains("|✓ Fits: 1 ? Depends on a detail: 23 ✗ Doesn't fit: 0|")
  expect screen.contains("|Car Vehicle not known|Ask again: Vehicle|")
  expect clerk.shows("p").contains("|✓ 2 sets for BT 12.40|")
}

test "each forgotten answer is named until it's given, or the car or the call changes" {
  run_as_written()
  var clerk = Counter()
  _ = clerk.shows("{diesel_pump}/wb6150\rayes\r")
  rewrite("fitment.csv", "2.0 diesel", "2.0 TDI")
  rewrite("fitment.csv", "ABS = yes", "ABS = fitted")
  expect clerk.shows("rrb{erase_line}2016\rv\r").contains("|Ask again: Engine, ABS|")
  expect clerk.shows(each("afitted\r", "a\r")).contains("|Ask again: Engine|")
  expect not clerk.shows(each("/wp3020\ratdi\r", "vkite\r", "n")).contains("Ask again")
}

test "an engine that's renamed along with the vehicle is still to ask once that's given" {
  run_as_written()
  var clerk = Counter()
  _ = clerk.shows("d{down.repeat(3)}\r2.0 diesel\rvvela\r")
  rewrite("fitment.csv", "2.0 diesel", "2.0 TDI")
  rewrite("fitment.csv", "Norda Vela", "Norda Véla")
  expect clerk.shows("r").contains("|Ask again: Vehicle, Engine|")
  expect clerk.shows("vvela\r").contains("|Car Norda Véla|Ask again: Engine|")
}

test "a renamed detail is named as it was, until the next answer" {
  run_as_written()
  var clerk = Counter()
  _ = clerk.shows(diesel_pump)
  rewrite("fitment.csv", "Engine", "Motor")
  screen = clerk.shows("r")
  expect screen.contains("|Ask again: Engine|") and screen.contains("might fit: needs Motor.|")
  expect not clerk.shows("a2.0 diesel\r").contains("Ask again")
}

test "something else stays, and so does a value that only another vehicle still has" {
  run_as_written()
  var clerk = Counter()
  _ = clerk.shows("{diesel_pump}/wb6150\ra{down.repeat(3)}\r")
  rewrite("fitment.csv", "2.0 diesel", "2.0 TDI")
  rewrite("fitment.csv", "Gearbox = manual", "Engine = 2.0 diesel")
  rewrite("fitment.csv", "ABS = yes", "ABS = fitted")
  expect clerk.shows("r").contains(" · Engine: 2.0 diesel · ABS: something else|Number ")
  expect clerk.highlighted().starts_with("? WB-6150")
}
