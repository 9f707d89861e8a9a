// Takes orders by keys, on a screen of 80 by 24.
import ./counter { Counter }
import ./keyboard { calipers, down, erase_line, escape, hubs, page_down, two_lines, up, vela }
import ./samples { publish, publish_two_kits }

with Fs, Disk, FileInfo, FileControl = samples.disk_with_demo()

test "a line holds its parts, so kits that share them have fewer sets" {
  run_as_written()
  var clerk = Counter()
  expect clerk.shows("{vela}{hubs}").contains("|Can ship today: 3 in all|3 complete sets|")

  page = clerk.shows("{calipers}o2\r")
  expect page.contains("|Can ship today: 1 in all|1 complete set|")
    and page.contains("|Order: 1 line ")
  expect page.contains("|✓ 1 × CA-2300 Front caliper, 300 mm 3 in stock|")
  expect page.contains("|✓ 1 × BR-2210 Caliper carrier 1 in stock|")
  expect page.contains("|✓ 2 × BT 12.40 Flange bolt M12 x 40 13 in stock|")
  expect clerk.shows(hubs).contains("|Can ship today: 2 in all|2 complete sets|")

  expect clerk.shows("o2\r").contains("|Nothing that fits can be shipped today.|")
  expect clerk.stock_of("BT 12.40") == "3 in stock" and clerk.shows("").contains("|Order: 2 lines ")
}

test "sets that aren't a whole number from 1 to those shown are refused, with the most" {
  run_as_written()
  var clerk = Counter()
  typed = each("3", "0", "-1", "1.5", "", "two", "1 1", "99999999999999999999")
  dialog = clerk.shows("{vela}{calipers}o2\r{hubs}o{typed}\r")
  expect dialog.contains("The most you can have is 2.") and clerk.app.order.lines.size == 1
  expect clerk.shows("2\r").contains("|Order: 2 lines ")
}

test "Escape adds nothing" {
  run_as_written()
  var clerk = Counter()
  expect clerk.shows("{vela}{calipers}") == clerk.shows("o2{escape}")
}

test "the offers are listed in the page's order, and the same parts add to their line" {
  run_as_written()
  publish_two_kits()
  var clerk = Counter()
  dialog = clerk.shows("/old\r\ro")
  expect dialog.contains("|3 complete sets|✓ 2 × B 6 in stock|N2: OLD → 2 × B||1 in stock|✓ 1 × A ")
  expect clerk.shows("{down}{down}2\r").contains("The most you can have is 1.")
  expect not clerk.shows(up).contains("The most")

  _ = clerk.shows("{down}1\ro2\ro1\r")
  expect clerk.app.order.lines.map(line => (line.parts.keys(), line.sets))
    == [(["a"], 1), (["b"], 3)]
}

test "the same parts for another number make another line" {
  run_as_written()
  var clerk = Counter()
  expect clerk.shows("{vela}{calipers}o1\r/ca1185\r\ro1\r").contains("|Order: 2 lines ")
}

test "with nothing that can ship today, o adds nothing" {
  run_as_written()
  var clerk = Counter()
  expect clerk.shows("{vela}/wp3010\ra1.6 petrol\r\r")
    .contains("|Can ship today: 1 in all|1 in stock of this number itself|")
  page = clerk.shows("o1\r")
  expect page.contains("|Nothing that fits can be shipped today.|") and clerk.shows("o1\r") == page

  clerk = Counter()
  expect clerk.shows("vvela\rb2014-03\r{calipers}") == clerk.shows("o1\r")
  expect clerk.app.order.lines.is_empty()
}

test "lines hold their parts through a reload, and for another car" {
  run_as_written()
  var clerk = Counter()
  _ = clerk.shows(two_lines)
  samples.rewrite("parts.csv", "status\n", "status\nAA-1,New part,\n")
  samples.rewrite("stock.csv", "BT 12.40,17", "BT 12.40,20")
  _ = clerk.shows("rvkite\r")
  expect clerk.stock_of("BT 12.40") == "6 in stock"
}

test "all of a kit that's taller than the screen can be read, and the next one chosen" {
  run_as_written()
  numbers = List.filled_by(25, at => "P{at}")
  publish(
    numbers.map(number => (number, 9)) + [("OLD", 0), ("A", 1)],
    numbers.map(number => "N1,OLD,{number},1") + ["N2,OLD,A,1"],
  )

  var clerk = Counter()
  expect not clerk.shows("/old\r\ro").contains("× P24 ")
  expect clerk.shows(page_down).contains("× P24 ") and clerk.shows(down).contains("× A ")
}

test "the order shows each line, and then each part once in the order of parts.csv" {
  run_as_written()
  var clerk = Counter()
  expect clerk.press("{two_lines}p")[4..20] == [
    "✓ 2 sets for CA-1180",
    "✓ 1 × CA-2300 Front caliper, 300 mm",
    "✓ 1 × BR-2210 Caliper carrier",
    "✓ 2 × BT 12.40 Flange bolt M12 x 40",
    "",
    "✓ 2 sets for HB-5000",
    "✓ 1 × HB-5100 Front hub flange",
    "✓ 5 × BT 12.40 Flange bolt M12 x 40",
    "✓ 1 × WB-6150 Wheel bearing with ABS ring",
    "",
    "Pick list",
    "2 × CA-2300 Front caliper, 300 mm",
    "2 × BR-2210 Caliper carrier",
    "2 × HB-5100 Front hub flange",
    "2 × WB-6150 Wheel bearing with ABS ring",
    "14 × BT 12.40 Flange bolt M12 x 40",
  ]
}

test "Escape goes back from the order to where p was pressed" {
  run_as_written()
  var clerk = Counter()
  expect clerk.shows(each("", two_lines, "{two_lines}/bp\r{down}"))
    == clerk.shows("p{down}{escape}")
}

test "x removes the highlighted line, and frees its parts" {
  run_as_written()
  (keys, removed, bolts) =
    each(("", "CA-1180", 7), (down, "HB-5000", 13), ("{down}{down}{up}{up}", "CA-1180", 7))
  var clerk = Counter()
  _ = clerk.shows("{two_lines}p{keys}")
  expect clerk.highlighted().contains("2 sets for {removed}")
  expect not clerk.shows("x").contains("for {removed}") and clerk.highlighted().contains("2 sets")

  _ = clerk.shows(escape)
  expect clerk.stock_of("BT 12.40") == "{bolts} in stock"
  expect clerk.shows("pxx").contains("The order has no lines.")
  _ = clerk.shows(escape)
  expect clerk.stock_of("BT 12.40") == "17 in stock"
}

test "each line of a long order can be brought into view, and so can all of its pick list" {
  run_as_written()
  numbers = List.filled_by(30, at => "P{at}")
  publish(numbers.map(number => (number, 9)), [])
  var clerk = Counter()
  _ = clerk.shows("{numbers.map(number => "/{number}\r\ro2\r").join("")}p")
  for number in numbers {
    expect clerk.highlighted().trim().ends_with("2 sets for {number}")
    _ = clerk.shows(down)
  }

  expect clerk.shows(page_down.repeat(2)).contains("|2 × P28|2 × P29|")
}

test "each line is judged again for another build date, and keeps its parts" {
  run_as_written()
  var clerk = Counter()
  month = clerk.shows("{two_lines}b{erase_line}2014-03\rp")
  expect month.contains(
    "|? 2 sets for CA-1180|? 1 × CA-2300 Front caliper, 300 mm|needs day of build|"
  )
  expect month.contains("|✓ 2 sets for HB-5000|")

  earlier = clerk.shows("b-10\r")
  expect earlier.contains(
    "|✗ 2 sets for CA-1180|✗ 1 × CA-2300 Front caliper, 300 mm|for cars from 2014-03-17|"
  )
}

test "every line that needs a part is short if the whole order lacks it" {
  run_as_written()
  var clerk = Counter()
  _ = clerk.shows("{two_lines}p")
  samples.rewrite("stock.csv", "BT 12.40,17", "BT 12.40,14")
  expect not clerk.shows("r").contains("short")

  Fs.write_file("shop/orders.csv", "order,caller,number,quantity,shipped\n1,Ann,BT 12.40,3,")
  screen = clerk.shows("r")
  expect screen.contains("|✓ 2 sets for CA-1180|short by 3 × BT 12.40|")
  expect screen.contains("|✓ 2 sets for HB-5000|short by 3 × BT 12.40|")
  expect not clerk.shows("x").contains("short")
}

test "a line is no longer offered once a notice that it followed has gone or changed" {
  run_as_written()
  var clerk = Counter()
  _ = clerk.shows("{two_lines}p")
  changed = "N-141 has other parts or quantities"
  (from, to, why): (Text, Text, Text) = each(
    ("BT 12.40,2", "BT 12.40,3", changed),
    ("CA-1185,BR-2210", "CA-1185,BP-4520", changed),
    ("N-141,CA-1185,BR-2210,1\n", "", changed),
    ("N-140,", "N-141,", changed),
    ("N-141,", "N-14.1,", "N-141 has gone"),
    ("N-101,CA-1180,CA-1185,1\n", "", "N-101 has gone"),
    ("N-101,CA-1180,CA-1185", "N-101,CA-1185,CA-1180", "N-101 has gone"),
  )

  samples.rewrite("replacements.csv", from, to)
  screen = clerk.shows("r")
  expect screen.contains("|✓ 2 sets for CA-1180|no longer offered: notice {why}|✓ 1 × CA-2300 ")
  expect screen.contains("|✓ 2 × BT 12.40 ") and screen.contains("|✓ 2 sets for HB-5000|✓ 1 × ")
}

test "a line is still offered if its notices are only written another way" {
  run_as_written()
  var clerk = Counter()
  before = clerk.shows("{two_lines}rp")
  samples.rewrite("replacements.csv", "N-141,CA-1185,CA-2300,1\n", "")
  samples.rewrite(
    "replacements.csv",
    "N-305,WP-3010,GK",
    "N-141,ca1185,ca 2300,1\nN-305,WP-3010,GK",
  )
  samples.rewrite("replacements.csv", "N-141", "n – 141")
  samples.rewrite("parts.csv", "status\n", "status\nAA-1,New part,\n")
  expect clerk.shows("r") == before
}

test "a line whose numbers have left the catalog is still shown, and can be removed" {
  run_as_written()
  publish_two_kits()
  var clerk = Counter()
  _ = clerk.shows("/old\r\ro2\r/a\r\ro1\rp")
  publish([("A", 1)], [])
  screen = clerk.shows("r")
  expect screen.contains(
    [
      "|? 2 sets for OLD",
      "no longer offered: B has left the catalog",
      "no longer offered: OLD has left the catalog",
      "no longer offered: notice N2 has gone",
      "short by 4 × B",
      "? 2 × B",
      "no fitting data||✓ 1 set for A|✓ 1 × A||Pick list|1 × A|4 × B|",
    ].join("|")
  )
  expect not clerk.shows("x").contains("× B")
}

test "adding to a line whose notice was renamed makes it follow the new one" {
  run_as_written()
  publish_two_kits()
  var clerk = Counter()
  _ = clerk.shows("/old\r\ro1\r")
  samples.rewrite("replacements.csv", "N2", "N3")
  expect clerk.shows("rp").contains("no longer offered")
  expect clerk.shows("{escape}o1\rp").contains("|✓ 2 sets for OLD|✓ 2 × B||Pick list|4 × B|")
}

fn saved_orders() -> List<Text> {
  text = (Fs.files.get("shop/orders.csv") else return []).utf8_lossy()
  text.lines().map(line => "{line}")
}

test "a placed order holds its parts until it has shipped" {
  run_as_written()
  var clerk = Counter()
  screen = clerk.shows("{two_lines}p\r Smith, \"Bud\" \r")
  expect screen.contains("|Placed as order 1.|") and screen.contains("|Order: 0 lines ")
  expect screen.contains("|Car Norda Vela · Built: 2014-03-20 · ABS: yes|")
  picks: List<Text> = ["CA-2300,2", "BR-2210,2", "HB-5100,2", "WB-6150,2", "BT 12.40,14"]
  expect saved_orders()[0] == "order,caller,number,quantity,shipped"
  expect saved_orders()[1..] == picks.map(pick => `1,"Smith, ""Bud""",` + "{pick},")

  _ = clerk.shows(escape)
  expect clerk.stock_of("BT 12.40") == "3 in stock"
  _ = clerk.shows("n")
  expect clerk.stock_of("BT 12.40") == "3 in stock"
  clerk = Counter()
  expect clerk.stock_of("BT 12.40") == "3 in stock"

  samples.rewrite("orders.csv", ",\n", ",Yes\n")
  samples.rewrite("stock.csv", "BT 12.40,17", "BT 12.40,3")
  _ = clerk.shows("r")
  expect clerk.stock_of("BT 12.40") == "3 in stock"
  expect clerk.shows("\ro1\rp\rAnn\r").contains("|Placed as order 2.|")
}

test "a line follows a part that's punctuated and described anew" {
  run_as_written()
  var clerk = Counter()
  _ = clerk.shows("vvela\rb2014-03-20\r{calipers}o1\r")
  samples.rewrite("parts.csv", "BT 12.40,Flange bolt M12 x 40", "bt-1240,Bolt")
  screen = clerk.shows("rp")
  expect screen.contains("|✓ 1 set for CA-1180|✓ 1 × CA-2300 ")
  expect screen.contains("|✓ 2 × bt-1240 Bolt|")
  expect clerk.shows("\rAnn\r").contains("|Placed as order 1.|")
  expect saved_orders().last() == "1,Ann,bt-1240,2,"
}

test "nothing is placed with no name, or no lines" {
  run_as_written()
  var clerk = Counter()
  expect clerk.shows("p\rAnn\r").contains("|Not placed: the order has no lines.|")
  order_screen = clerk.shows("{escape}{two_lines}p")
  expect not order_screen.contains("Not placed")
  expect clerk.shows("\r{each("", "  ", "\u{a0}", "\u{200b}")}\r").contains("can't be blank")
  expect clerk.shows("Ann{escape}") == order_screen and saved_orders().is_empty()
}

test "an order isn't placed until the line that may not fit is removed" {
  run_as_written()
  var clerk = Counter()
  expect clerk.shows("{two_lines}b{erase_line}2014-03\rp\rAnn\r")
    .contains("|Not placed: the line for CA-1180 depends on a detail.|")
  expect not clerk.shows("b-10\r").contains("Not placed")
  expect clerk.shows("\rAnn\r").contains("|Not placed: the line for CA-1180 doesn't fit.|")
  expect saved_orders().is_empty()

  _ = clerk.shows("x{escape}")
  expect clerk.stock_of("BT 12.40") == "7 in stock"
  expect clerk.shows("p\rAnn\r").contains("|Placed as order 1.|")
  expect saved_orders()[1..] == ["1,Ann,HB-5100,2,", "1,Ann,WB-6150,2,", "1,Ann,BT 12.40,10,"]
}

test "placing reloads the files, and is refused by what they now say" {
  run_as_written()
  var clerk = Counter()
  _ = clerk.shows(two_lines)
  samples.rewrite("stock.csv", "BT 12.40,17", "BT 12.40,13")
  short = clerk.shows("p\rAnn\r")
  expect short.contains("|Not placed: the line for CA-1180 is short.|")
  expect short.count("|short by 1 × BT 12.40|") == 2
  _ = clerk.shows(escape)
  expect clerk.stock_of("BT 12.40") == "out of stock"

  samples.rewrite("stock.csv", "BT 12.40,13", "BT 12.40,17")
  samples.rewrite("replacements.csv", "BT 12.40,2", "BT 12.40,3")
  changed = clerk.shows("p\rAnn\r")
  expect changed.contains("|Not placed: the line for CA-1180 is no longer offered.|")
  expect changed.contains("|✓ 2 × BT 12.40 ") and changed.contains("|✓ 2 sets for HB-5000|✓ 1 × ")
  expect not Fs.files.has("shop/orders.csv")
}

test "a line with several faults has them all named" {
  run_as_written()
  var clerk = Counter()
  _ = clerk.shows("vvela\rb2014-03-20\r{calipers}o2\rb{erase_line}2013\r")
  samples.rewrite("stock.csv", "BR-2210,3", "BR-2210,1")
  samples.rewrite("replacements.csv", "N-141", "N-142")
  lines = clerk.press("p\rAnn\r")
  report = "Not placed: the line for CA-1180 doesn't fit and is short and is no longer offered."
  expect lines.join(" ").contains(report)
  expect lines.join("|").contains(
    "|✗ 2 sets for CA-1180|no longer offered: notice N-141 has gone|short by 1 × BR-2210|"
  )
  expect not Fs.files.has("shop/orders.csv")
}

test "the line that stops an order is selected" {
  run_as_written()
  var clerk = Counter()
  _ = clerk.shows(two_lines)
  samples.rewrite("stock.csv", "HB-5100,5", "HB-5100,1")
  expect clerk.shows("p\rAnn\r").contains("|Not placed: the line for HB-5000 is short.|")
  expect clerk.highlighted().contains("HB-5000")
}

test "the lines stay if the files can't be reloaded, or the order can't be saved" {
  run_as_written()
  var clerk = Counter()
  _ = clerk.shows("{two_lines}p")
  samples.rewrite("stock.csv", "BP-4410,12", "BP-4410,many")
  expect clerk.shows("\rAnn\r").contains("stock.csv, line 2: the quantity")
  screen = clerk.shows(escape)
  expect screen.contains("Reload failed") and screen.contains("|Not placed: the files couldn't be")

  samples.rewrite("stock.csv", "many", "12")
  Fs.free_bytes = 0
  expect clerk.shows("\rAnn\r").contains("|Not placed, since it couldn't be saved: shop/orders.csv")
  expect Fs.files.size == 4 and clerk.app.order.lines.size == 2

  Fs.free_bytes = 10_000
  expect clerk.shows("\rAnn\r").contains("|Placed as order 1.|") and saved_orders().size == 6
}

test "the second of two clerks is short of what the first has placed" {
  run_as_written()
  var ann = Counter(), bob = Counter()
  _ = (ann.shows("{vela}{calipers}o3\r"), bob.shows("{vela}{hubs}o3\r"))
  expect ann.shows("p\rAnn\r").contains("|Placed as order 1.|")
  screen = bob.shows("p\rBob\r")
  expect screen.contains("|Not placed: ") and screen.contains("|short by 4 × BT 12.40|")
  expect saved_orders().size == 4
}

test "an order goes on the end of a file that a spreadsheet saved in its own way" {
  run_as_written()
  earlier = "Shipped;Quantity;Number;Caller;Order\r\n;20;BT 12.40;Cy;7\r\nyes;1;GONE;Di;3"
  Fs.write_file("shop/orders.csv", earlier)
  var clerk = Counter()
  expect clerk.stock_of("BT 12.40") == "out of stock"
  expect clerk.shows("{vela}/bp4520\r\ro1\rp\rAnn\r").contains("|Placed as order 8.|")
  expect Fs.files["shop/orders.csv"] == "{earlier}\r\n;1;BP-4520;Ann;8\r\n".bytes

  clerk = Counter()
  expect clerk.stock_of("BP-4520") == "6 in stock" and clerk.stock_of("BT 12.40") == "out of stock"
}

test "a bar can be the separator, and is then quoted in a caller's name" {
  run_as_written()
  samples.rewrite("stock.csv", ",", "|")
  Fs.write_file("shop/orders.csv", "order|caller|number|quantity|shipped\n4|Cy|BT 12.40|10|\n")
  var clerk = Counter()
  expect clerk.stock_of("BT 12.40") == "7 in stock"
  expect clerk.shows("\ro2\rp\rA|B\r").contains("|Placed as order 5.|")
  expect saved_orders()[2..] == [`5|"A|B"|BT 12.40|2|`]
}

test "rows that are pasted in as a name stay one name" {
  run_as_written()
  var clerk = Counter()
  pasted = "\x1b[200~Ann,,,,{each("\n", "\r", "\r\n")}9,Bob,BT 12.40,1,\x1b[201~"
  expect clerk.shows("{two_lines}p\r{pasted}\r").contains("|Placed as order 1.|")
  clerk = Counter()
  expect saved_orders().size == 6 and clerk.stock_of("BT 12.40") == "3 in stock"
}

test "whichever call of the disk fails, the lines are emptied just if the order is saved" {
  run_as_written()
  var clerk = Counter()
  _ = clerk.shows("{two_lines}p\rAnn")
  call = each(0..=100)
  Fs.failing_calls = [call]
  screen = clerk.shows("\r")
  if call == 100 { expect not Fs.failing_calls.is_empty() }  // So no call was left out.

  is_saved = saved_orders().size == 6
  expect screen.contains("|Placed as order 1") == is_saved
  expect screen.contains("|Not placed") != is_saved
  expect clerk.app.order.lines.size == if is_saved { 0 } else { 2 }
}
