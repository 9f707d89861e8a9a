// An opened number: what can be shipped for it, and its own fitting conditions.
import extra/term_ui as ui
import extra/tui { Style }
import ./catalog { Catalog, Part }
import ./fit { Car }
import ./looks
import ./offer { Standing }
import ./rows { Row, marked, run }
import ./supply { Supply }
import ./tally { Tally }
import ./wording

const max_summary_rows = 3

table heading(standing: Standing) -> (Str, tui.Color) {
  :ready        => ("Can ship today", :green)
  :to_confirm   => ("In stock, but depends on a detail", :yellow)
  :not_in_stock => ("Not in stock", :usual)
  :does_not_fit => ("Doesn't fit", :red)
}

pub fn show(catalog: Catalog, car: Car, part: Part, found: Supply, tally: Tally) {
  summary([
    run(part.number, looks.strong),
    run("  {part.description}"),
    run("  {status(part)}", looks.muted),
  ])
  summary(own_verdict(catalog, car, part))
  ui.separator()

  shown = supply_rows(catalog, car, part, found, tally) + condition_rows(catalog, car, part)
  ui.scroll_list("part", shown.size, row => ui.styled_text(shown[row]))

  // An answer reorders the offers, and the best are at the top.
  if ui.has_changed("car", wording.whole_car(catalog.names, car)) { ui.scroll_to("part", 0) }
}

// This doesn't scroll, so it's cut short to leave room for the offers.
fn summary(take row: Row) {
  ui.column(height: :at_most(max_summary_rows), () => ui.styled_text(row))
}

fn status(part: Part) -> Str {
  if not part.notices.is_empty() { return "replaced" }
  if part.is_discontinued { "discontinued, with no replacement" } else { "" }
}

fn own_verdict(catalog: Catalog, car: Car, part: Part) -> Row {
  verdict = fit.verdict(part.listings, car)
  reason = wording.reason(catalog.names, car, part)
  [
    marked(verdict, match verdict {
      :fits => "This number fits."
      :depends => "This number might fit: {reason}."
      :does_not_fit => "This number doesn't fit: {reason}."
    }),
  ]
}

fn supply_rows(catalog: Catalog, car: Car, part: Part, found: Supply, tally: Tally) -> List<Row> {
  var shown = List<Row>()
  if not found.is_complete {
    warning = "There are too many combinations to list. Open a newer number to see more."
    shown += [[run(warning, looks.caution)], [run("")]]
  } else if tally.is_cut_short {
    shown += [[run(wording.cut_short, looks.caution)], [run("")]]
  } else if not found.offers.any(each => each.standing() is :ready | :to_confirm) {
    shown += [[run("Nothing that fits can be shipped today.", looks.strong)], [run("")]]
  }

  for at, each in found.offers {
    if at == 0 or found.offers[at - 1].standing() != each.standing() {
      (title, color) = heading(each.standing())
      has_total = each.standing() == :ready and not part.notices.is_empty()
      total = if has_total { ": {wording.sets(tally)} in all" } else { "" }
      shown.push([run("{title}{total}", Style { color, bold: true })])
    }

    shown += rows.of_offer(catalog, car, each)
  }

  // The offers that were found may not name every newer number.
  if not found.is_complete {
    shown.push([run("{part.number} is replaced by", looks.strong)])
    for notice in part.notices { shown.push(rows.of_notice(catalog, notice.value)) }
    shown.push([run("")])
  }

  shown
}

// A part can be listed for hundreds of vehicles, so the others only show if it isn't for this one.
fn condition_rows(catalog: Catalog, car: Car, part: Part) -> List<Row> {
  if part.listings.is_empty() { return [] }
  is_for_vehicle = part.listings.any(listing => listing.allows_vehicle(car))
  var shown: List<Row> = [[run("{part.number} is listed for", looks.strong)]]
  for listing in part.listings {
    if is_for_vehicle and not listing.allows_vehicle(car) { continue }
    if shown.size > 1 { shown.push([run("or", looks.muted)]) }
    if listing.conditions.is_empty() { shown.push([run("  "), marked(:fits, "any vehicle")]) }
    for condition in listing.conditions {
      text = wording.condition(catalog.names, condition)
      shown.push([run("  "), marked(condition.verdict(car), text)])
    }
  }

  shown
}
