// What the screen shows, and what each key does.
import extra/term_ui as ui
import ./app { App }

pub fn show(edit app: App) {
  app.selected = ui.list("parts", app.catalog.parts.size, app.selected, row => {
    part = app.catalog.parts[row]
    ui.label("{part.number}  {part.description}  {part.stock} in stock")
  })

  if ui.is_pressed(:char('q'), help: "quit") { ui.quit() }
  ui.key_help()
}
