// The search results, in their three groups.
import unicode
import extra/term_ui as ui
import extra/tui { Style }
import ./app { App }
import ./catalog { PartId }
import ./fit { Verdict }
import ./looks
import ./lookup { Lookup }
import ./search { Hit }
import ./wording

// A number with very many combinations is slow to count, and a screen can be full of them. After
// this long, the rest wait until any keys have been handled.
const max_counting_time = 50ms

pub fn show(edit app: App) {
  hits = app.lookup.hits
  ui.row(
    gap: 3,
    () => for verdict in Verdict.all {
      count = group_end(hits.value, Int(verdict)) - group_end(hits.value, Int(verdict) - 1)
      style = if count == 0 { looks.muted } else { looks.tint(verdict) }
      ui.label("{looks.mark(verdict)} {looks.title(verdict)}: {count.with_commas()}", style: style)
    },
  )

  ui.separator()
  if hits.is_empty() {
    ui.text("No part matches. Type ? for a character that can't be read, or * for several.")
    return ui.spacer()
  }

  var is_behind = false
  app.selected = ui.list("results", hits.size, app.selected, takes_focus: false, row => {
    hit = hits[row]
    if row == 0 or hits[row - 1].verdict != hit.verdict { heading(hit.verdict, is_first: row == 0) }
    if not count_in_time(edit app, hit.part) { is_behind = true }
    hit_row(app.lookup, hit, is_selected: row == app.selected)
  })

  if not is_behind or ui.every("count more", 1ms) { app.counting_time = 0s }
}

// Returns false if the part needs a tally, and has to wait for it.
fn count_in_time(edit app: App, part: PartId) -> Bool {
  if app.lookup.catalog.parts[part].notices.is_empty() or app.lookup.tallies.has(part) {
    return true
  }

  if app.counting_time >= max_counting_time { return false }
  start = Clock.monotonic()
  app.lookup.count(part)
  app.counting_time += Clock.monotonic() - start
  true
}

fn group_end(hits: [Hit], group: Int) -> Size {
  hits.partition_point(hit => Int(hit.verdict) <= group)
}

fn heading(verdict: Verdict, is_first: Bool) {
  if not is_first { ui.label("") }
  ui.label(looks.title(verdict), style: Style { color: looks.color(verdict), bold: true })
}

fn hit_row(lookup: Lookup, hit: Hit, is_selected: Bool) {
  part = lookup.catalog.parts[hit.part]
  reason = wording.reason(lookup.catalog.names, lookup.car, part)
  tally = lookup.tallies.get(hit.part)
  stock = if part.notices.is_empty() { wording.stock(part) } else { wording.shipping(tally) }
  tint = if is_selected { looks.plain } else { looks.tint(hit.verdict) }
  var number = copy part.number
  if hit.closeness == :look_alike { number += " ≈" }
  if not part.notices.is_empty() { number += " →" }
  ui.row(gap: 1, style: if is_selected { looks.selected } else { looks.plain }, () => {
    ui.label(looks.mark(hit.verdict), style: tint)
    ui.label(unicode.pad_end(number, looks.number_width), style: looks.strong)
    ui.label(part.description, width: :fill)
    if not reason.is_empty() { ui.label(reason, style: tint, width: :percent(35)) }
    ui.label(stock, align: :right, width: :fixed(max(stock.size, 12)))
  })

  if tally is some(counted) and counted.is_cut_short {
    ui.label("  {wording.cut_short}", style: looks.caution)
  }
}
