// A clerk's screen with no terminal. It reloads from the folder shop, and saves orders there.
import extra/term_ui as ui
import extra/tui { Frame }
import ./app { App }
import ./catalog { Catalog }
import ./load
import ./looks
import ./view

const scrollbar = "┃"

pub data Counter { app: App, session: ui.Session, columns: Int, rows: Int }

pub fn Counter.new() -> Counter { Counter.on(load.from_folder("shop"), rows: 40) }

pub fn Counter.on(catalog: Catalog, columns: Int = 80, rows: Int = 24) -> Counter {
  session = ui.Session.new((columns, rows), looks.theme)
  Counter { app: App.new(catalog), session, columns, rows }
}

// Returns the lines on the screen after these keys, without their padding. `rows` gives the screen
// another height until the next press.
pub fn Counter.press(edit self, keys: Str, rows: Int? = none) -> List<Text> {
  @session.send_keys(keys, uses_alt: false)
  @session.resize((@columns, rows else @rows))
  @render().text().lines().map(squeezed)
}

// The same, on a screen that's tall enough to need no scroll bar.
pub fn Counter.read_whole(edit self, keys: Str) -> List<Text> {
  var lines = @press(keys)
  while @render().text().contains(scrollbar) { lines = @press("", rows: lines.size * 3) }
  lines
}

pub fn Counter.highlighted(edit self) -> Text { ui.highlighted_text(@render()) }

pub fn Counter.render(edit self) -> Frame {
  @session.render((edit provider) => with ui.View = edit provider { view.show(edit @app, "shop") })
}

pub fn squeezed(line: Str) -> Text { line.trim_suffix(scrollbar).words().list().join(" ") }
