// The keys that work on the whole screen, which is 80 by 24.
import ./counter { Counter, lines_after }
import ./keyboard { down, escape, two_lines }
import ./samples { publish_two_kits }

with Fs, Disk = samples.disk_with_demo()

test "a command's letter is just a letter while a number is being typed" {
  expect lines_after("/qvq").has("Number qvq")
  expect lines_after("/qvq").any(line => line.starts_with("No part matches."))
}

test "a new call forgets the car and the number" {
  expect lines_after("vvela\rb2014\r/bp\rn") == lines_after("")
}

test "n asks before it drops the lines" {
  run_as_written()
  publish_two_kits()
  var clerk = Counter()
  before = clerk.shows("b2014\r/old\r\ro{down}1\ro2\ro1\r")
  expect clerk.shows("n\r").contains("|Drop its 2 lines and start a new call?|")
  expect clerk.shows(each("n", escape)) == before and before.contains("Built: 2014")
  expect clerk.shows("ny") == Counter().shows("") and clerk.stock_of("B") == "6 in stock"
}

test "q asks too, but only if there are lines" {
  run_as_written()
  var clerk = Counter()
  expect clerk.shows("{two_lines}qq").contains("|Drop its 2 lines and quit?|")
  expect clerk.shows("n").contains("|Order: 2 lines ") and not clerk.session.has_quit()
  _ = clerk.shows(each("qy", "nyq"))
  expect clerk.session.has_quit()
}

// The text of an input isn't counted among its keys.
test "every key that works is shown at 80 columns" {
  run_as_written()
  (keys, is_typing) = each(
    ("", false),
    ("/7702\r", false),
    ("/wp3020\r\r", false),
    ("/ca1180\r\r", false),
    ("p", false),
    ("pxx", false),
    ("n", false),
    ("d", false),
    ("/", true),
    ("v", true),
    ("b", true),
    ("/ca1180\r\ro", true),
    ("p\r", true),
  )

  var clerk = Counter()
  screen = clerk.shows("{two_lines}/\r{keys}").lower_ascii()
  for event in clerk.session.active_events() {
    shown = match event {
      :key(:char(char), _) if not is_typing => "{char} "
      :key(:enter, _) => "enter"
      :key(:escape, _) => "esc"
      :key(:up | :down, _) => "↑↓"
      else => continue
    }

    expect screen.contains("|{shown}") or screen.contains(" {shown}") or screen.contains("/{shown}")
  }

  expect not screen.split('|').list().last_items(3).any(row => row.contains("…"))
}

test "any keys on any screen leave the interface working" (
  choices: List<u8>,
  columns: u8,
  rows: u8,
) {
  var clerk = Counter.on(samples.demo())
  _ = clerk.render()
  for choice in choices.first_items(40) {
    events = clerk.session.active_events()
    clerk.session.send_event(events[choice % events.size])
    _ = clerk.render()
    expect clerk.app.lookup.hits.is_empty() or clerk.app.selected_hit() is not none
  }

  clerk.session.resize((Int(columns), Int(rows)))
  _ = clerk.render()
}
