// The call's order, and the dialogs in which the clerk takes it.
import unicode
import extra/term_ui as ui
import extra/tui { Style }
import ./app { App }
import ./fit { Name }
import ./judgment { Judgment }
import ./looks
import ./order { Line }
import ./placing { Outcome }
import ./rows { Row, counted, marked, run }
import ./spelling { name_of }
import ./widgets { cancel_key, choose }
import ./wording

const max_offer_rows = 14
const total_width = 7

pub fn show(edit app: App) {
  judgments = judgment.of_lines(app.order, app.catalog, app.lookup.car)
  if app.outcome is some(outcome) {
    color: tui.Color = if outcome.is_placed() { :green } else { :red }
    ui.text(report(app, outcome, judgments), style: Style { color, bold: true })
  }

  ui.separator()
  if app.order.lines.is_empty() {
    ui.text("The order has no lines. Open a number, and press o to add one.")
    return ui.spacer()
  }

  blocks = List.filled_by(judgments.size, at => line_rows(app, app.order.lines[at], judgments[at]))
  app.selected_line = choose("order", blocks, app.selected_line, :fill, below: pick_list(app))
}

fn report(app: App, outcome: Outcome, judgments: [Judgment]) -> Text {
  match outcome {
    :placed(number) => "Placed as order {number}."
    :unconfirmed(number, error) =>
      "Placed as order {number}, but a power cut could lose it: {error}."
    :not_reloaded => "Not placed: the files couldn't be reloaded."
    :no_lines => "Not placed: the order has no lines."
    :not_clear(at) => {
      "Not placed: the line for {number_of(app, app.order.lines[at].opened)} {faults(judgments[at])}."
    }
    :not_saved(error) => "Not placed, since it couldn't be saved: {error}."
    :unknown(number, error) => {
      "It may not have been saved: {error}. Look for order {number} there before you try again."
    }
  }
}

fn faults(judged: Judgment) -> Text {
  var found = List<Text>()
  if judged.verdict == :depends { found.push("depends on a detail") }
  if judged.verdict == :does_not_fit { found.push("doesn't fit") }
  if not judged.shortages.is_empty() { found.push("is short") }
  if not judged.withdrawals.is_empty() { found.push("is no longer offered") }
  found.join(" and ")
}

fn line_rows(app: App, line: Line, judged: Judgment) -> List<Row> {
  sets = line.sets.with_noun("set", "sets")
  var shown: List<Row> = [[marked(judged.verdict, "{sets} for {number_of(app, line.opened)}")]]
  for withdrawal in judged.withdrawals {
    why = match withdrawal {
      :number_gone(key) => "{number_of(app, key)} has left the catalog"
      :notice_gone(name) => "notice {name} has gone"
      :notice_changed(name) => "notice {name} has other parts or quantities"
    }

    shown.push([run("  no longer offered: {why}", looks.warning)])
  }

  for key, count in judged.shortages {
    shown.push([run("  short by {count} × {number_of(app, key)}", looks.warning)])
  }

  for key, quantity in line.parts { shown += part_rows(app, key, quantity) }
  shown + [[run("")]]
}

fn part_rows(app: App, key: Str, quantity: Int) -> List<Row> {
  verdict = judgment.verdict_on_part(key, app.catalog, app.lookup.car)
  label = app.order.label(app.catalog, key)
  about = run(" {label.description}", looks.tint(verdict))
  reason = if app.catalog.find(key) is some(part) {
    wording.reason(app.catalog.names, app.lookup.car, part)
  } else {
    wording.no_fitting_data
  }

  rows.of_part(verdict, quantity, label.number, about, reason)
}

fn number_of(app: App, key: Str) -> Text { app.order.label(app.catalog, key).number }

fn pick_list(app: App) -> List<Row> {
  var shown: List<Row> = [[run("Pick list", looks.strong)]]
  for (key, total) in app.order.pick_list(app.catalog) {
    label = app.order.label(app.catalog, key)
    quantity = "{total}".pad_start(total_width)
    shown.push([run("{counted(quantity, label.number)} {label.description}")])
  }

  shown
}

pub fn sets_dialog(edit app: App, refusal: Str) {
  offers = app.ready_offers()
  blocks = offers.map(each => rows.of_offer(app.lookup.catalog, app.lookup.car, each))
  ui.dialog("sets", "Add to the order", width: :percent(95), () => {
    choice = choose("offers", blocks, app.choice, height: :at_most(max_offer_rows))
    if choice != app.choice { (app.choice, app.prompt) = (choice, :sets(refusal: "")) }

    most = offers[choice].sets
    ui.row(gap: 1, () => {
      ui.label("How many sets?", style: looks.strong)
      if ui.text_input("sets", edit app.draft, placeholder: "1 to {most}") {
        if order.read_sets(app.draft, most) is some(sets) {
          app.add_line(offers[choice], sets)
        } else {
          message = "Not added: type a whole number from 1. The most you can have is {most}."
          (app.draft, app.prompt) = ("", :sets(refusal: message))
        }
      }
    })

    if not refusal.is_empty() { ui.text(refusal, style: looks.warning) }
    cancel_key(edit app, "↑↓ choose  PgUp PgDn scroll  Enter add")
  })
}

pub fn caller_dialog(edit app: App, is_refused: Bool, folder: Path) {
  ui.dialog("caller", "Place the order", () => {
    if ui.text_input("caller", edit app.draft, placeholder: "the caller's name") {
      if name_of(app.draft) == Name("") {
        app.prompt = :caller(is_refused: true)
      } else {
        place(edit app, folder, copy unicode.trim(app.draft))
      }
    }

    if is_refused {
      ui.text("The caller's name can't be blank.", style: looks.warning)
    }

    cancel_key(edit app, "Enter place")
  })
}

fn place(edit app: App, folder: Path, caller: Text) {
  attempt = placing.place(folder, app.order, app.lookup.car, caller) catch refused {
    app.outcome = :not_reloaded
    return app.keep_catalog(refused.problems)
  }

  app.finish_placing(attempt)
}
