// The frame of the screen, and the keys that work on it.
import extra/term_ui as ui
import ./app { App, Leaving }
import ./car_view
import ./fit
import ./load
import ./looks
import ./order_view
import ./part_view
import ./results_view
import ./wording

const news_time = 3s

// `folder` is where the catalog is reloaded from, and where orders are saved.
pub fn show(edit app: App, folder: Path) {
  title_row(edit app)
  field("Car", () => {
    car = wording.whole_car(app.lookup.catalog.names, app.lookup.car)
    ui.text(car, style: looks.strong, width: :fill)
  })

  if not app.to_ask_again.is_empty() {
    ui.text(wording.ask_again(app.to_ask_again), style: looks.reminder)
  }

  search_line(edit app)
  if app.is_order_shown {
    order_view.show(edit app)
  } else if app.lookup.opened is some(page) {
    part = app.lookup.catalog.parts[page.part]
    part_view.show(app.lookup.catalog.value, app.lookup.car, part, page.supply.value, page.tally)
  } else {
    results_view.show(edit app)
  }

  ui.separator()
  order_row(edit app)
  if app.prompt is :number { typing_keys(edit app) } else { commands(edit app, folder) }
  dialog(edit app, folder)
}

fn dialog(edit app: App, folder: Path) {
  match app.prompt {
    :closed | :number => {}
    :problems => problems_dialog(edit app)
    :details(asked) => car_view.details_dialog(edit app, asked)
    :build_date => car_view.build_date_dialog(edit app)
    :detail(list) => car_view.detail_dialog(edit app, copy list)
    :sets(refusal) => order_view.sets_dialog(edit app, copy refusal)
    :caller(is_refused) => order_view.caller_dialog(edit app, is_refused, folder)
    :drop_lines(leaving) => drop_lines_dialog(edit app, leaving)
  }
}

fn title_row(edit app: App) {
  ui.row(gap: 2, () => {
    ui.label("Will This Part Fit", style: looks.strong)
    if not app.problems.is_empty() { ui.label("Reload failed: data is old", style: looks.warning) }

    if app.is_reloaded {
      ui.label("Reloaded", style: looks.success)
      if ui.after("reloaded", news_time) { app.is_reloaded = false }
    }

    ui.label("n new call  r reload  q quit", style: looks.muted, align: :right, width: :fill)
  })
}

fn field(name: Str, value: fn()) {
  ui.row(() => {
    ui.label(name, style: looks.muted, width: :fixed(8))
    value()
  })
}

fn search_line(edit app: App) {
  field("Number", () => {
    if app.prompt is not :number { return ui.label(app.lookup.typed, style: looks.strong) }
    var typed = copy app.lookup.typed
    if ui.text_input("number", edit typed) { app.prompt = :closed }
    if typed != app.lookup.typed { app.search(typed) }
  })
}

// This has the keys that the last row has no room for.
fn order_row(edit app: App) {
  ui.row(gap: 2, () => {
    ui.label("Order: {app.order.lines.size.with_noun("line", "lines")}", style: looks.strong)
    if not app.is_order_shown and app.prompt is not :number {
      ui.label("p show the order")
      if ui.is_pressed(:char('p')) { app.show_order() }
    }

    keys = if app.is_order_shown {
      "↑↓ select  PgUp PgDn scroll"
    } else {
      "↑↓ PgUp PgDn Home End move"
    }

    ui.label(keys, style: looks.muted, align: :right, width: :fill)
  })
}

fn typing_keys(edit app: App) {
  ui.label("? one unreadable character   * several   ≈ marks a look-alike   Enter/Esc done")
  if ui.is_pressed(:escape) { app.prompt = :closed }
}

fn commands(edit app: App, folder: Path) {
  if app.is_order_shown {
    if ui.is_pressed(:escape, help: "back") { app.is_order_shown = false }
    if ui.is_pressed(:enter, help: "place") { app.ask_for_caller() }
    if not app.order.lines.is_empty() and ui.is_pressed(:char('x'), help: "remove") {
      app.remove_line()
    }
  } else if app.lookup.opened is not none {
    if ui.is_pressed(:escape, help: "back") { app.lookup.close() }
    if app.can_add_line() and ui.is_pressed(:char('o'), help: "order") { app.ask_for_sets() }
  } else if app.selected_hit() is some(hit) {
    if ui.is_pressed(:enter, help: "open") { app.lookup.open(hit.part) }
    if ui.is_pressed(:tab, help: "next group") { app.select_next_group() }
  }

  if not app.is_order_shown and ui.is_pressed(:char('/'), help: "number") {
    app.search("")
    app.prompt = :number
  }

  if ui.is_pressed(:char('v'), help: "vehicle") { app.ask(:detail(fit.vehicle)) }
  if ui.is_pressed(:char('b'), help: "built") { app.ask(:build_date) }
  if ui.is_pressed(:char('d'), help: "details") { app.list_details() }
  if not app.is_order_shown
      and app.next_question() is some(question)
      and ui.is_pressed(:char('a'), help: "answer") {
    app.ask(question)
  }

  if ui.is_pressed(:char('n')) { ask_to_leave(edit app, :new_call) }
  if ui.is_pressed(:char('r')) { reload(edit app, folder) }
  if ui.is_pressed(:char('q')) { ask_to_leave(edit app, :quit) }
  ui.key_help()
}

fn ask_to_leave(edit app: App, leaving: Leaving) {
  if app.order.lines.is_empty() {
    leave(edit app, leaving)
  } else {
    app.prompt = :drop_lines(leaving)
  }
}

fn leave(edit app: App, leaving: Leaving) {
  match leaving {
    :new_call => app.new_call()
    :quit => ui.quit()
  }
}

// Only y accepts, so that a key that's pressed twice or a stray Enter drops nothing.
fn drop_lines_dialog(edit app: App, leaving: Leaving) {
  ui.dialog("drop lines", "The order hasn't been placed", () => {
    lines = app.order.lines.size.with_noun("line", "lines")
    ui.text("Drop its {lines} and {if leaving == :quit { "quit" } else { "start a new call" }}?")
    if ui.is_pressed(:char('y'), help: "drop") { leave(edit app, leaving) }
    if ui.is_pressed(:char('n'), help: "keep") { app.prompt = :closed }
    if ui.is_pressed(:escape, help: "keep") { app.prompt = :closed }
    ui.key_help()
  })
}

fn reload(edit app: App, folder: Path) {
  catalog = load.from_folder(folder) catch refused { return app.keep_catalog(refused.problems) }
  app.replace_catalog(catalog)
}

fn problems_dialog(edit app: App) {
  title = "Not reloaded: the earlier catalog is still in use"
  ui.dialog("problems", title, width: :percent(90), height: :percent(60), () => {
    ui.scroll_list("problems", app.problems.size, row => ui.text(app.problems[row]))
    if ui.is_pressed(:escape) { app.prompt = :closed }
    ui.label("↑↓ scroll  Esc close", style: looks.muted)
  })
}
