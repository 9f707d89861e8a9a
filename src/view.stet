// The frame of the screen, and the keys that work on it.
import extra/term_ui as ui
import ./app { App }
import ./car_view
import ./fit
import ./looks
import ./part_view
import ./results_view
import ./wording

pub fn show(edit app: App) {
  ui.label("Will This Part Fit", style: looks.strong)
  field("Car", () => {
    car = wording.whole_car(app.lookup.catalog.spellings, app.lookup.car)
    ui.text(car, style: looks.strong, width: :fill)
  })

  search_line(edit app)
  if app.lookup.opened is some(page) {
    part = app.lookup.catalog.parts[page.part]
    part_view.show(app.lookup.catalog.value, app.lookup.car, part, page.supply.value)
  } else {
    results_view.show(edit app)
  }

  ui.separator()
  if app.prompt is :number { typing_keys(edit app) } else { commands(edit app) }
  car_view.show(edit app)
}

fn field(name: Str, value: fn()) {
  ui.row(() => {
    ui.label(name, style: looks.muted, width: :fixed(8))
    value()
  })
}

fn search_line(edit app: App) {
  field("Number", () => {
    if app.prompt is not :number { return ui.label(app.lookup.typed, style: looks.strong) }
    var typed = copy app.lookup.typed
    if ui.text_input("number", edit typed) { app.prompt = :closed }
    if typed != app.lookup.typed { app.search(typed) }
  })
}

fn typing_keys(edit app: App) {
  ui.label("? one unreadable character   * several   ≈ marks a look-alike   Enter done")
  if ui.is_pressed(:escape) { app.prompt = :closed }
}

fn commands(edit app: App) {
  if app.lookup.opened is not none {
    if ui.is_pressed(:escape, help: "back") { app.lookup.close() }
  } else if app.selected_hit() is some(hit) {
    if ui.is_pressed(:enter, help: "open") { app.lookup.open(hit.part) }
    if ui.is_pressed(:tab) { app.select_next_group() }
  }

  if ui.is_pressed(:char('/'), help: "number") {
    app.search("")
    app.prompt = :number
  }

  if ui.is_pressed(:char('v'), help: "vehicle") { app.ask(:detail(fit.vehicle)) }
  if ui.is_pressed(:char('b'), help: "built") { app.ask(:build_date) }
  if ui.is_pressed(:char('d'), help: "details") { app.list_details() }
  if app.next_question() is some(question) and ui.is_pressed(:char('a'), help: "answer") {
    app.ask(question)
  }

  if ui.is_pressed(:char('n'), help: "new") { app.new_call() }
  if ui.is_pressed(:char('q'), help: "quit") { ui.quit() }
  ui.key_help()
}
