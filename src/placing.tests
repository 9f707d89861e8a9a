import csv
import file_details
import random
import sim
import ./build_date
import ./kit { Kit }
import ./paper
import ./samples { rewrite }
import ./supply

const headings = "order,caller,number,quantity,shipped\n"
const earlier = "{headings}7,Cy,OF-118,1,\n"
const anns_rows = "8,Ann,CA-2300,3,\n8,Ann,BR-2210,3,\n8,Ann,BT 12.40,6,\n"
const bobs_rows = "8,Bob,HB-5100,3,\n8,Bob,WB-6150,3,\n8,Bob,BT 12.40,15,\n"

with Fs, Disk, FileInfo, FileControl = samples.disk_with_demo()

fn car() -> Car {
  Car { ..samples.vela([("ABS", "yes")]), built: build_date.read("2014-03-20") }
}

// Has one line, of the best offer for a number in the demo.
fn order_of(number: Str, sets: Int) -> Order {
  catalog = samples.demo()
  var wanted = Order()
  wanted.add(
    catalog,
    supply.follow(catalog, car(), samples.id_of(catalog, number)).offers[0].kit,
    sets,
  )
  wanted
}

// It's none if the files couldn't be loaded.
fn outcome_of(wanted: Order, caller: Str = "Ann") -> Outcome? {
  attempt = place("shop", wanted, car(), caller) catch _ { return none }
  attempt.outcome
}

fn saved() -> Text? {
  Fs.files.get("shop/orders.csv").map(bytes => bytes.utf8_lossy())
}

test "the first order makes the file, the next goes after it, and nothing else is written" {
  run_as_written()
  before = copy Fs.files
  expect outcome_of(order_of("BP-4520", 2), `Smith, "Bud"`) == :placed(1)
  expect outcome_of(order_of("BP-4520", 5)) == :placed(2)
  expect saved() == "{headings}1,\"Smith, \"\"Bud\"\"\",BP-4520,2,\n2,Ann,BP-4520,5,\n"
  expect outcome_of(order_of("BP-4520", 1)) == :not_clear(0)
  expect Fs.files.size == 5 and before.all((name, bytes) => Fs.files[name] == bytes)
}

test "the new file is as open to others as any that this clerk saves" {
  run_as_written()
  io.save("shop/other", "")
  expect outcome_of(order_of("BP-4520", 2)) == :placed(1)
  expect file_details.metadata("shop/orders.csv", follow: true)?.mode
    == file_details.metadata("shop/other", follow: true)?.mode
}

test "nothing is written for an order that's empty, or isn't clear by the files as they are now" {
  run_as_written()
  expect outcome_of(Order()) == :no_lines
  (file, from, to, expected): (Text, Text, Text, Outcome?) = each(
    ("stock.csv", "BT 12.40,17", "BT 12.40,5", some(Outcome.not_clear(0))),
    ("fitment.csv", "BT 12.40,*,,,", "BT 12.40,*,,,Engine = V8", some(Outcome.not_clear(0))),
    ("fitment.csv", "BT 12.40,*,,,", "BT 12.40,*,,,ABS = no", some(Outcome.not_clear(0))),
    ("fitment.csv", "BT 12.40,*,,,\n", "", some(Outcome.not_clear(0))),
    ("replacements.csv", "BT 12.40,2", "BT 12.40,1", some(Outcome.not_clear(0))),
    ("stock.csv", "BP-4410,12", "BP-4410,many", none),
  )

  rewrite(file, from, to)
  expect outcome_of(order_of("CA-1180", 3)) == expected and Fs.changes_tried == 0
}

test "an order is refused if the largest number can't be followed" {
  run_as_written()
  Fs.write_file("shop/orders.csv", "{headings}{Int.max_value()},Cy,OF-118,1,yes")
  expect outcome_of(order_of("BP-4520", 1)) == :not_saved("no order number is left")
}

test "however the orders were saved, they stay, and the new row reads back" (
  seed: u64,
  name: Text,
) {
  run_as_written()
  var rng = random.new(seed), written = paper.draw(edit rng, has_loops: false)
  written.parts[0].rows = [paper.Row { vehicles: [], from: "", to: "", demands: [] }]
  written.parts[0].stock = 5
  files = written.files(edit rng)
  samples.save(files)
  before = load.from_files(files)
  id = samples.id_of(before, written.parts[0].number)
  var wanted = Order()
  wanted.add(before, Kit(id), 2)

  // A name is typed on one line.
  caller = "Lee; \"{name.replace("\n", " ")}\",\t|"
  attempt = place("shop", wanted, car(), caller)
  expect attempt.outcome == :placed(before.last_order + 1)
  expect attempt.catalog == load.from_folder("shop") and attempt.catalog.parts[id].stock == 3

  (old_text, text) = (files.orders else panic("it's drawn"), saved() else panic("it was saved"))
  expect text.starts_with(old_text)
  added = text[old_text.size..]
  separators: List<csv.Separator> = [',', ';', '\t']
  expect separators.any(separator => {
    (csv.rows(added, separator) catch _ { [] }) is [row] and row.has(caller)
  })
}

test "of two clerks who want the same bolts at once, just one has them" {
  is_first = each(true, false)
  if not is_first { Fs.write_file("shop/orders.csv", earlier) }
  (calipers, hubs) = (order_of("CA-1180", 3), order_of("HB-5000", 3))
  sim.set_max_delay(100ms)
  (ann, bob) =
    simulate(only: [], () => tasks.all(() => outcome_of(calipers), () => outcome_of(hubs, "Bob")))

  number = if is_first { 1 } else { 8 }
  expect [ann, bob].has(:placed(number)) and [ann, bob].has(:not_clear(0))
  added = if ann == :placed(number) { anns_rows } else { bobs_rows }
  expect saved() == "{if is_first { headings } else { earlier }}{added.replace("8,", "{number},")}"
}

test "clerks who place the very same order at once each get a number, while the stock lasts" {
  wanted = order_of("BP-4520", 2)
  sim.set_max_delay(100ms)
  outcomes = simulate(only: [], () => tasks.map_index(4, _ => outcome_of(wanted)))
  expect [:placed(1), :placed(2), :placed(3), Outcome.not_clear(0)].all(each => outcomes.has(each))
  expect saved() == "{headings}1,Ann,BP-4520,2,\n2,Ann,BP-4520,2,\n3,Ann,BP-4520,2,\n"
}

test "whichever call of the disk fails, the clerk is told just what became of the order" {
  run_as_written()
  Fs.write_file("shop/orders.csv", earlier)
  call = each(0..=100)
  Fs.failing_calls = [call]
  outcome = outcome_of(order_of("CA-1180", 3))
  expect outcome is none | some(:placed(8) | :unconfirmed(8, _) | :not_saved(_))
  expect saved() == if outcome?.is_placed() == true { earlier + anns_rows } else { earlier }
  if call == 100 { expect not Fs.failing_calls.is_empty() }  // So no call was left out.
}

test "a power cut leaves the order whole or not there, and keeps one that was placed" {
  run_as_written()
  io.save("shop/orders.csv", earlier)
  change = each(0..=15)
  Disk.power_loss_after = change
  outcome = outcome_of(order_of("CA-1180", 3))
  if change == 15 { expect outcome == :placed(8) }  // So no change was left out.

  Disk.restart(each(0..10))
  match outcome {
    none => expect saved() == earlier
    some(:unknown(8, _)) => expect saved() == earlier or saved() == earlier + anns_rows
    else => expect outcome == :placed(8) and saved() == earlier + anns_rows
  }

  expect outcome_of(order_of("BP-4520", 1)) is some(:placed(_))
}
