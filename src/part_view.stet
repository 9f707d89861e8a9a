// An opened number: what can be shipped for it, and its own fitting conditions.
import unicode
import extra/term_ui as ui
import extra/tui { Run, Style }
import ./catalog { Catalog, Notice, Part, PartId, Quantity }
import ./fit { Car }
import ./looks
import ./offer { Offer, Standing }
import ./supply { Supply }
import ./tally { Tally }
import ./wording

const max_summary_rows = 3

pub type Line = List<Run>

table heading(standing: Standing) -> (Str, tui.Color) {
  :ready        => ("Can ship today", :green)
  :to_confirm   => ("In stock, but depends on a detail", :yellow)
  :not_in_stock => ("Not in stock", :usual)
  :does_not_fit => ("Doesn't fit", :red)
}

pub fn show(catalog: Catalog, car: Car, part: Part, found: Supply, tally: Tally) {
  summary([
    run(part.number, looks.strong),
    run("  {part.description}"),
    run("  {status(part)}", looks.muted),
  ])
  summary(own_verdict(catalog, car, part))
  ui.separator()

  lines = supply_lines(catalog, car, part, found, tally) + condition_lines(catalog, car, part)
  ui.scroll_list("part", lines.size, row => ui.styled_text(lines[row]))

  // An answer reorders the offers, and the best are at the top.
  if ui.has_changed("car", wording.whole_car(catalog.names, car)) { ui.scroll_to("part", 0) }
}

// This doesn't scroll, so it's cut short to leave room for the offers.
fn summary(take line: Line) {
  ui.column(height: :at_most(max_summary_rows), () => ui.styled_text(line))
}

pub fn run(text: Str, style: Style = looks.plain) -> Run { Run { text, style } }

pub fn marked(verdict: fit.Verdict, text: Str) -> Run {
  run("{looks.mark(verdict)} {text}", looks.tint(verdict))
}

fn status(part: Part) -> Str {
  if not part.notices.is_empty() { return "replaced" }
  if part.is_discontinued { "discontinued, with no replacement" } else { "" }
}

fn own_verdict(catalog: Catalog, car: Car, part: Part) -> Line {
  verdict = fit.verdict(part.listings, car)
  reason = wording.reason(catalog.names, car, part)
  [
    marked(verdict, match verdict {
      :fits => "This number fits."
      :depends => "This number might fit: {reason}."
      :does_not_fit => "This number doesn't fit: {reason}."
    }),
  ]
}

fn supply_lines(catalog: Catalog, car: Car, part: Part, found: Supply, tally: Tally) -> List<Line> {
  var lines = List<Line>()
  if not found.is_complete {
    warning = "There are too many combinations to list. Open a newer number to see more."
    lines += [[run(warning, looks.caution)], [run("")]]
  } else if tally.is_cut_short {
    lines += [[run(wording.cut_short, looks.caution)], [run("")]]
  } else if not found.offers.any(each => each.standing() is :ready | :to_confirm) {
    lines += [[run("Nothing that fits can be shipped today.", looks.strong)], [run("")]]
  }

  for at, each in found.offers {
    if at == 0 or found.offers[at - 1].standing() != each.standing() {
      (title, color) = heading(each.standing())
      has_total = each.standing() == :ready and not part.notices.is_empty()
      total = if has_total { ": {wording.sets(tally)} in all" } else { "" }
      lines.push([run("{title}{total}", Style { color, bold: true })])
    }

    lines += offer_lines(catalog, car, each)
  }

  // The offers that were found may not name every newer number.
  if not found.is_complete {
    lines.push([run("{part.number} is replaced by", looks.strong)])
    for notice in part.notices { lines.push(notice_line(catalog, notice.value)) }
    lines.push([run("")])
  }

  lines
}

pub fn offer_lines(catalog: Catalog, car: Car, offered: Offer) -> List<Line> {
  is_single = offered.kit.parts.values() == [1]
  amount = if is_single {
    "{offered.sets} in stock"
  } else {
    offered.sets.with_noun("complete set", "complete sets")
  }

  var lines: List<Line> = [[run("  {amount}", looks.strong)]]
  if offered.kit.notices.is_empty() { lines[0].push(run(" of this number itself")) }

  for id, quantity in offered.kit.parts {
    part = catalog.parts[id]
    lines.push([
      run("    "),
      marked(fit.verdict(part.listings, car), "{quantity} × {unicode.pad_end(part.number, 11)}"),
      run(" {unicode.pad_end(part.description, 30)} {wording.stock(part)}"),
    ])
    reason = wording.reason(catalog.names, car, part)
    if not reason.is_empty() {
      lines.push([run("          {reason}", looks.tint(fit.verdict(part.listings, car)))])
    }
  }

  for notice in offered.kit.notices { lines.push(notice_line(catalog, notice.value)) }
  lines + [[run("")]]
}

fn notice_line(catalog: Catalog, notice: Notice) -> Line {
  new_parts = notice.new_parts.map((id, quantity) => counted(catalog, id, quantity)).join(" + ")
  [run("    {notice.name}: {catalog.parts[notice.replaced].number} → {new_parts}", looks.muted)]
}

fn counted(catalog: Catalog, id: PartId, quantity: Quantity) -> Text {
  number = catalog.parts[id].number
  if quantity == 1 { number } else { "{quantity} × {number}" }
}

// A part can be listed for hundreds of vehicles, so the others only show if it isn't for this one.
fn condition_lines(catalog: Catalog, car: Car, part: Part) -> List<Line> {
  if part.listings.is_empty() { return [] }
  is_for_vehicle = part.listings.any(listing => listing.allows_vehicle(car))
  var lines: List<Line> = [[run("{part.number} is listed for", looks.strong)]]
  for listing in part.listings {
    if is_for_vehicle and not listing.allows_vehicle(car) { continue }
    if lines.size > 1 { lines.push([run("or", looks.muted)]) }
    if listing.conditions.is_empty() { lines.push([run("  "), marked(:fits, "any vehicle")]) }
    for condition in listing.conditions {
      text = wording.condition(catalog.names, condition)
      lines.push([run("  "), marked(condition.verdict(car), text)])
    }
  }

  lines
}
