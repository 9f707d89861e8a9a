// Takes drawn calls by keys, and compares what the clerk reads with the slow models.
import random { Rng }
import extra/term_ui as ui
import ./app { App }
import ./caller { Built, Caller }
import ./load
import ./looks
import ./paper { Demand, Item, Paper, Row, one_of }
import ./samples
import ./view

const down = "\x1b[B"
const erase_line = "\x15"

// These follow the order of the verdicts.
const marks: List<Text> = ["✓", "?", "✗"]
const groups: List<Text> = ["Fits", "Depends on a detail", "Doesn't fit"]

with Fs, Disk = samples.disk_with_demo()

type Counter { app: App, session: ui.Session }

// Returns the lines on the screen after these keys, without their padding.
fn Counter.press(edit self, keys: Str, rows: Int = 40) -> List<Text> {
  @session.send_keys(keys, uses_alt: false)
  @session.resize((80, rows))
  frame = @session.render((edit provider) => with ui.View = edit provider {
    view.show(edit @app, "shop")
  })

  frame.text().lines().map(line => line.words().list().join(" "))
}

// Draws a catalog and saves it. Its last part puts every vehicle and value in the dialogs' lists.
fn publish(edit rng: Rng) -> Paper {
  var written = paper.draw(edit rng, has_loops: false)
  demands = paper.details.map(((detail, values)) => Demand { detail, is_excluded: false, values })
  written.parts.push(Item {
    number: "ALL",
    description: "",
    is_discontinued: false,
    stock: 1,
    rows: paper.vehicles.map(vehicle => Row { vehicles: [vehicle], from: "", to: "", demands }),
    swaps: [],
  })

  files = written.files(edit rng)
  Fs.write_file("shop/parts.csv", files.parts)
  Fs.write_file("shop/stock.csv", files.stock)
  Fs.write_file("shop/fitment.csv", files.fitment)
  Fs.write_file("shop/replacements.csv", files.replacements)
  written
}

// The caller gives, changes or takes back one answer. Returns the keys that record it.
fn answer(edit rng: Rng, edit asking: Caller) -> Text {
  match rng.below(4) {
    0 => {
      vehicle = one_of(edit rng, paper.vehicles)
      if asking.answers.get("Vehicle") is some(was) and was != vehicle { asking = Caller {} }
      asking.answers["Vehicle"] = vehicle
      "v{vehicle}\r"
    }
    1 => {
      asking.built = if rng.chance(0.2) { none } else { one_of(edit rng, Built.all) }
      "b{erase_line}{asking.built?.typed else ""}\r"
    }
    else => {
      at = rng.below(paper.details.size)
      (detail, values) = paper.details[at]
      value = one_of(edit rng, values)
      asking.answers[detail] = value
      "d{down.repeat(2 + at)}\r{value}\r"
    }
  }
}

fn shelf(item: Item) -> Text {
  if item.stock > 0 { return "{item.stock} in stock" }
  if not item.swaps.is_empty() { return "replaced" }
  if item.is_discontinued { "discontinued" } else { "out of stock" }
}

fn is_marked(line: Str) -> Bool { marks.any(mark => line.starts_with("{mark} ")) }

fn check_results(lines: [Text], written: Paper, asking: Caller, typed: Str) {
  found = written.parts.filter(item => asking.finds(typed, item) is not none)
  counts = List.filled_by(3, at => {
    "{marks[at]} {groups[at]}: {found.count(item => Int(asking.on_part(item)) == at)}"
  })

  top = lines.find(counts.join(" "))
  expect top is not none
  list = lines[(top else 0) + 1..lines.size - 1]
  expect list.count(is_marked) == found.size
  for item in found {
    group = Int(asking.on_part(item))
    at = list.find_where(line => line.starts_with("{marks[group]} {item.number}"))
      else panic("{item.number} isn't marked {marks[group]} in {lines}")
    expect list[..at].last_where(line => groups.has(line)) == groups[group]
    expect list[at].ends_with(" {shelf(item)}")
    expect list[at].contains("→") == not item.swaps.is_empty()
    expect list[at].contains("≈") == (asking.finds(typed, item) == :look_alike)
  }
}

test "the headings, marks and stock in the results are the model's, all through a call" (
  seed: u64,
) {
  run_as_written()
  var rng = random.new(seed), written = publish(edit rng), asking = Caller {}, typed = ""
  var counter = Counter {
    app: App.new(load.from_folder("shop")),
    session: ui.Session.new((80, 40), looks.theme),
  }

  for _ in 0..12 {
    var keys = ""
    match rng.below(12) {
      0 => (written, keys) = (publish(edit rng), "r")
      1 => (asking, typed, keys) = (Caller {}, "", "n")
      2 | 3 | 4 => {
        typed = caller.smudged_number(edit rng, written)
        keys = "/{typed}\r"
      }
      else => keys = answer(edit rng, edit asking)
    }

    check_results(counter.press(keys), written, asking, typed)
  }
}
