// A Session runs the view with no terminal.
import extra/tui { Frame }
import ./samples

const down = "\x1b[B"
const escape = "\x1b"
const erase_line = "\x15"

fn render(edit session: ui.Session, edit app: App) -> Frame {
  session.render((edit provider) => with ui.View = edit provider { show(edit app) })
}

fn frame_after(keys: Str) -> Frame {
  var app = App.new(samples.demo()), session = ui.Session.new((80, 24), looks.theme)
  session.send_keys(keys, uses_alt: false)
  render(edit session, edit app)
}

fn squeezed(line: Str) -> Text { line.words().list().join(" ") }

// Returns the lines on the screen after these keys are typed, without their padding.
fn lines_after(keys: Str) -> List<Text> { frame_after(keys).text().lines().map(squeezed) }

fn selected_after(keys: Str) -> Text { squeezed(ui.highlighted_text(frame_after(keys))) }

test "the results narrow as a number is typed" {
  lines = lines_after("/bp 4?")
  expect lines.has("✓ Fits: 0 ? Depends on a detail: 2 ✗ Doesn't fit: 0")
  expect lines.has("? BP-4410 Front brake pads, 280 mm needs Vehicle, build date 12 in stock")
}

test "a look-alike is marked" {
  expect lines_after("/8P44IO").any(line => line.starts_with("? BP-4410 ≈"))
}

test "a command's letter is just a letter while a number is being typed" {
  expect lines_after("/qvq").has("Number qvq")
  expect lines_after("/qvq").any(line => line.starts_with("No part matches."))
}

test "the arrows move the selection, and Tab goes to the next group" {
  expect selected_after("/bp\r{down}").starts_with("? BP-4520")
  expect selected_after("\t").starts_with("? BP-4410")
  expect selected_after("\t\t").starts_with("✓ BT 12.40")
}

test "a car built in the month that its brakes changed needs the day" {
  call = "vvela\rb03/2014\r/bp4\r"
  expect lines_after(call).has("Car Norda Vela · Built: 2014-03")
  expect lines_after(call).has("✓ Fits: 0 ? Depends on a detail: 2 ✗ Doesn't fit: 0")
  expect selected_after(call).contains("needs day of build")

  lines = lines_after("{call}a-17\r")
  expect lines.has("✓ BP-4520 Front brake pads, 300 mm 7 in stock")
  expect lines.any(line => line.starts_with("✗ BP-4410") and line.contains("up to 2014-03-16"))
}

test "the selection follows its part to another group" {
  expect selected_after("vvela\r/bp4\ra2015\r").starts_with("✗ BP-4410")
}

test "a detail is answered from a list, and taking it back takes back the fit" {
  call = "vvela\r/7702\ra{down}\r"
  expect selected_after(call).starts_with("✓ BP-7702")
  expect selected_after("{call}d{down.repeat(4)}\r\r").starts_with("? BP-7702")
  expect selected_after("vvela\r/4520\rb2015\rb{erase_line}\r").starts_with("? BP-4520")
}

test "a stray Enter, a cancel, a bad date and an unlisted value all answer nothing" {
  keys = each("a\r", "adisc{escape}", "b03/14\r{escape}", "azzz\r{escape}")
  expect lines_after("vvela\r/7702\r{keys}").has("Car Norda Vela")
}

test "a new call forgets the car and the number" {
  expect lines_after("vvela\rb2014\r/bp\rn") == lines_after("")
}
