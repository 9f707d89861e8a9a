// Lists and keys that any screen or dialog can use.
import extra/term_ui as ui
import ./app { App }
import ./looks
import ./rows { Row }

const max_list_rows = 10

pub fn pick(selected: Size, count: Size, text: fn(Size) -> Text) -> Size {
  ui.list("choices", count, selected, takes_focus: false, height: :at_most(max_list_rows), row => {
    ui.text(text(row), style: if row == selected { looks.selected } else { looks.plain })
  })
}

// Returns the block that the arrows have selected. The page keys scroll by rows, so that all of a
// block can be read even if it's taller than the screen.
pub fn choose(
  name: Str,
  blocks: [List<Row>],
  selected: Size,
  height: ui.Length,
  below: List<Row> = [],
) -> Size {
  var choice = selected
  if ui.is_pressed(:up) { choice = max(choice - 1, 0) }
  if ui.is_pressed(:down) and choice + 1 < blocks.size { choice += 1 }

  shown = blocks.flat_map(block => block) + below
  first = blocks[..choice].sum(block => block.size)
  ui.scroll_list(name, shown.size, takes_focus: false, height: height, row => {
    style = if row == first { looks.selected } else { looks.plain }
    ui.row(style: style, () => ui.styled_text(shown[row]))
  })

  if ui.has_changed("{name} choice", "{choice} of {blocks.size}") { ui.scroll_to(name, first) }
  choice
}

// `ui.key_help` wouldn't list the keys that a dialog's input and list take for themselves.
pub fn cancel_key(edit app: App, other_keys: Str) {
  if ui.is_pressed(:escape) { app.prompt = :closed }
  ui.label("{other_keys}  Esc cancel", style: looks.muted)
}
