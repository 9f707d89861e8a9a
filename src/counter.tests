// A clerk's screen with no terminal, on the catalog in the folder shop.
import extra/term_ui as ui
import extra/tui { Frame }
import ./app { App }
import ./load
import ./looks
import ./view

pub data Counter { app: App, session: ui.Session }

pub fn Counter.new() -> Counter {
  Counter { app: App.new(load.from_folder("shop")), session: ui.Session.new((80, 40), looks.theme) }
}

// Returns the lines on the screen after these keys, without their padding.
pub fn Counter.press(edit self, keys: Str, rows: Int = 40) -> List<Text> {
  @session.send_keys(keys, uses_alt: false)
  @session.resize((80, rows))
  @render().text().lines().map(line => line.words().list().join(" "))
}

pub fn Counter.highlighted(edit self) -> Text { ui.highlighted_text(@render()) }

fn Counter.render(edit self) -> Frame {
  @session.render((edit provider) => with ui.View = edit provider { view.show(edit @app, "shop") })
}

// The same, on a screen that's tall enough to need no scroll bar.
pub fn Counter.read_whole(edit self, keys: Str) -> List<Text> {
  var lines = @press(keys)
  while lines.any(line => line.ends_with("┃")) { lines = @press("", rows: lines.size * 3) }
  lines
}
