// The frame of the screen, and the keys that work on it.
import extra/term_ui as ui
import ./app { App }
import ./looks
import ./results_view

pub fn show(edit app: App) {
  ui.label("Will This Part Fit", style: looks.strong)
  search_line(edit app)
  results_view.show(edit app)
  ui.separator()
  if app.is_typing { typing_keys(edit app) } else { result_keys(edit app) }
}

fn field(name: Str, value: fn()) {
  ui.row(() => {
    ui.label(name, style: looks.muted, width: :fixed(8))
    value()
  })
}

fn search_line(edit app: App) {
  field("Number", () => {
    if not app.is_typing { return ui.label(app.lookup.typed, style: looks.strong) }
    var typed = copy app.lookup.typed
    if ui.text_input("number", edit typed) { app.is_typing = false }
    if typed != app.lookup.typed { app.search(typed) }
  })
}

fn typing_keys(edit app: App) {
  ui.label("? one unreadable character   * several   ≈ marks a look-alike   Enter done")
  if ui.is_pressed(:escape) { app.is_typing = false }
}

fn result_keys(edit app: App) {
  if ui.is_pressed(:char('/'), help: "number") {
    app.search("")
    app.is_typing = true
  }

  if ui.is_pressed(:tab) { app.select_next_group() }
  if ui.is_pressed(:char('q'), help: "quit") { ui.quit() }
  ui.key_help()
}
