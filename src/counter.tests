// A clerk's screen with no terminal. It reloads from the folder shop, and saves orders there.
import extra/term_ui as ui
import extra/tui { Frame }
import ./app { App }
import ./catalog { Catalog }
import ./load
import ./looks
import ./samples
import ./view

const scrollbar = "┃"

pub data Counter { app: App, session: ui.Session, columns: Int, rows: Int }

pub fn Counter.new() -> Counter { Counter.on(load.from_folder("shop"), rows: 40) }

pub fn Counter.on(catalog: Catalog, columns: Int = 80, rows: Int = 24) -> Counter {
  session = ui.Session.new((columns, rows), looks.theme)
  Counter { app: App.new(catalog), session, columns, rows }
}

// Returns the lines on the screen after these keys, without their padding. `rows` gives the screen
// another height until the next press.
pub fn Counter.press(edit self, keys: Str, rows: Int? = none) -> List<Text> {
  @session.send_keys(keys, uses_alt: false)
  @session.resize((@columns, rows else @rows))
  @render().text().lines().map(squeezed)
}

// The same, on a screen that's tall enough to need no scroll bar.
pub fn Counter.read_whole(edit self, keys: Str) -> List<Text> {
  var lines = @press(keys)
  while @render().text().contains(scrollbar) { lines = @press("", rows: lines.size * 3) }
  lines
}

// Returns the screen after these keys, with a bar around each row, and without a dialog's frame or
// what's beside it.
pub fn Counter.shows(edit self, keys: Str) -> Text {
  rows: List<Text> = @press(keys, rows: 24).map(row => {
    copy (row.split_text("│").get(1) else row).trim_suffix("┃").trim()
  })

  "|{rows.join("|")}|"
}

// What the results say of a number's stock.
pub fn Counter.stock_of(edit self, number: Str) -> Text {
  row = @press("/{number}\r").first_where(each => each.contains(" {number} "))
    else panic("{number} isn't listed")
  row.words().list().last_items(3).join(" ")
}

pub fn Counter.highlighted(edit self) -> Text { ui.highlighted_text(@render()) }

pub fn Counter.render(edit self) -> Frame {
  @session.render((edit provider) => with ui.View = edit provider { view.show(edit @app, "shop") })
}

pub fn squeezed(line: Str) -> Text { line.trim_suffix(scrollbar).words().list().join(" ") }

// Returns the lines on the screen after these keys are typed, without their padding.
pub fn lines_with(catalog: Catalog, keys: Str) -> List<Text> { Counter.on(catalog).press(keys) }

// These two are on the demo.
pub fn lines_after(keys: Str) -> List<Text> { lines_with(samples.demo(), keys) }

pub fn selected_after(keys: Str) -> Text {
  var clerk = Counter.on(samples.demo())
  _ = clerk.press(keys)
  squeezed(clerk.highlighted())
}
