// The rows of styled text that an opened number and the order are both drawn with.
import unicode
import extra/tui { Run, Style }
import ./catalog { Catalog, Notice }
import ./fit { Car, Verdict }
import ./looks
import ./offer { Offer }
import ./wording

const description_width = 30

pub type Row = List<Run>

pub fn run(text: Str, style: Style = looks.plain) -> Run { Run { text, style } }

pub fn marked(verdict: Verdict, text: Str) -> Run {
  run("{looks.mark(verdict)} {text}", looks.tint(verdict))
}

pub fn counted(quantity: Str, number: Str) -> Text {
  "{quantity} × {unicode.pad_end(number, looks.number_width)}"
}

// One of a kit's parts, with any reason below it. `about` follows its number.
pub fn of_part(verdict: Verdict, quantity: Int, number: Str, about: Run, reason: Str) -> List<Row> {
  row: Row = [run("    "), marked(verdict, counted("{quantity}", number)), about]
  if reason.is_empty() { [row] } else { [row, [run("          {reason}", looks.tint(verdict))]] }
}

pub fn of_offer(catalog: Catalog, car: Car, offered: Offer) -> List<Row> {
  is_single = offered.kit.parts.values() == [1]
  amount = if is_single {
    "{offered.sets} in stock"
  } else {
    offered.sets.with_noun("complete set", "complete sets")
  }

  var shown: List<Row> = [[run("  {amount}", looks.strong)]]
  if offered.kit.notices.is_empty() { shown[0].push(run(" of this number itself")) }

  for id, quantity in offered.kit.parts {
    part = catalog.parts[id]
    about = run(" {unicode.pad_end(part.description, description_width)} {wording.stock(part)}")
    reason = wording.reason(catalog.names, car, part)
    shown += of_part(fit.verdict(part.listings, car), quantity, part.number, about, reason)
  }

  for notice in offered.kit.notices { shown.push(of_notice(catalog, notice.value)) }
  shown + [[run("")]]
}

pub fn of_notice(catalog: Catalog, notice: Notice) -> Row {
  new_parts: List<Text> = notice.new_parts.map((id, quantity) => {
    number = catalog.parts[id].number
    if quantity == 1 { number } else { "{quantity} × {number}" }
  })

  replaced = catalog.parts[notice.replaced].number
  [run("    {notice.name}: {replaced} → {new_parts.join(" + ")}", looks.muted)]
}
