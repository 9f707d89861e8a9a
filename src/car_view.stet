// The dialogs in which the clerk describes the car.
import extra/term_ui as ui
import ./app { App, ValueList }
import ./build_date
import ./fit { Answer, Name, Question }
import ./looks
import ./questions
import ./widgets { cancel_key, pick }
import ./wording

pub fn details_dialog(edit app: App, asked: [Question]) {
  ui.dialog("details", "Build details", () => {
    app.choice = pick(
      app.choice,
      asked.size,
      row => wording.known(app.lookup.catalog.names, app.lookup.car, asked[row]),
    )
    if ui.is_pressed(:enter) { app.ask(asked[app.choice]) }
    cancel_key(edit app, "↑↓ choose  Enter change")
  })
}

pub fn build_date_dialog(edit app: App) {
  ui.dialog("built", "Build date", () => {
    is_entered = ui.text_input("date", edit app.draft, placeholder: "not known")
    built = build_date.read(app.draft)
    is_valid = built is not none or app.draft.is_blank()
    style = if is_valid { looks.muted } else { looks.caution }
    ui.text("Type 2014, 2014-03 or 2014-03-17: as much as the caller is sure of.", style: style)
    if is_entered and is_valid { app.set_build_date(built) }
    cancel_key(edit app, "Enter record")
  })
}

pub fn detail_dialog(edit app: App, take list: Frozen<ValueList>) {
  (catalog, name) = (app.lookup.catalog, list.detail)
  ui.dialog("detail {Text(name)}", catalog.names.of(name), () => {
    is_entered = ui.text_input("filter", edit app.draft, placeholder: "type to narrow the list")
    if ui.has_changed("filter text", app.draft) { app.choice = 0 }
    if app.draft.is_empty() {
      pick_answer(edit app, name, list.untyped, is_entered)
    } else {
      narrowed = questions.choices(catalog.value, name, list.values, app.draft)
      pick_answer(edit app, name, narrowed, is_entered)
    }

    cancel_key(edit app, "↑↓ choose  Enter record")
  })
}

fn pick_answer(edit app: App, name: Name, choices: [Answer?], is_entered: Bool) {
  catalog = app.lookup.catalog
  app.choice =
    pick(app.choice, choices.size, row => wording.answer(catalog.names, name, choices[row]))
  if choices.is_empty() {
    ui.label("Nothing in the catalog matches.", style: looks.muted)
  }

  if is_entered and choices.get(app.choice) is some(answer) { app.set_detail(name, answer) }
}
