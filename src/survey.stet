// Looks over a number's notices ahead of the search for kits, to tell it what to try first.
import ./catalog { Catalog, Notice, PartId }
import ./fit { Car }
import ./kit { Draft }
import ./offer { Standing }
import ./prospect { Prospect, either, hopeless, unlimited }

// What's known in advance about each number that the opened one leads to.
pub type Survey {
  pub readonly catalog: read Catalog,
  numbers: Map<PartId, Surveyed>,
  pub readonly has_any_loop: Bool = false,
}
  claim every id, number in @numbers {
    Int(id) < @catalog.parts.size
      and (number.if_replaced is none) == @catalog.parts[id].notices.is_empty()
  }

type Surveyed {
  // Unless they're in a loop, a number is higher than all that replace it.
  height: Size,
  verdict: fit.Verdict,
  // The best that its notices could lead to. It's none if there are no notices.
  if_replaced: Prospect?,
}

pub fn Survey.new(catalog: Catalog, car: Car, opened: PartId) -> Survey {
  claim identical(result.catalog, catalog)

  var survey = Survey { catalog, numbers: Map() }
  for height, id in newest_first(catalog, opened) {
    part = catalog.parts[id]
    if_replaced = if part.notices.is_empty() { none } else { some(survey.by_any_of(part.notices)) }
    survey.numbers[id] = Surveyed { height, verdict: fit.verdict(part.listings, car), if_replaced }
  }

  survey.has_any_loop = survey.numbers.any((id, _) => survey.closes_loop(id))
  survey
}

// Lists the numbers that `opened` leads to, each after those that replace it.
fn newest_first(catalog: Catalog, opened: PartId) -> List<PartId> {
  var order = List<PartId>()
  var entered = Set<PartId>()
  var stack: List<(PartId, Bool)> = [(opened, false)]
  while stack.pop() is some((id, is_leaving)) {
    if is_leaving {
      order.push(id)
    } else if entered.add(id) {
      stack.push((id, true))
      for notice in catalog.parts[id].notices {
        for new_part, _ in notice.new_parts { stack.push((new_part, false)) }
      }
    }
  }

  order
}

// Whether one of this number's own notices goes back to a number that leads to it.
pub fn Survey.closes_loop(self, id: PartId) -> Bool {
  @catalog.parts[id].notices.any(notice => {
    notice.new_parts.any((new_part, _) => @numbers[new_part].height > @numbers[id].height)
  })
}

// Taking the highest first means that a number is decided once, when its whole quantity is known.
pub fn Survey.next_to_decide(self, draft: Draft) -> PartId? {
  claim if result is some(id) {
    draft.kit.parts.has(id) and not draft.kept.has(id) and not @catalog.parts[id].notices.is_empty()
  } else {
    draft.is_final(@catalog)
  }

  undecided = draft.kit.parts.keys()
    .filter(id => @numbers[id].if_replaced is not none and not draft.kept.has(id))
  undecided.max_by(id => @numbers[id].height)
}

fn Survey.by_any_of(self, notices: [Frozen<Notice>]) -> Prospect {
  var best = hopeless
  for notice in notices {
    var sets = unlimited
    for id, quantity in notice.new_parts {
      sets = sets.together_with(@prospect(id, is_kept: false), quantity)
    }

    best = either(best, sets)
  }

  best
}

fn Survey.prospect(self, id: PartId, is_kept: Bool) -> Prospect {
  // A number that's still being surveyed is part of a loop, and could lead anywhere.
  number = @numbers.get(id) else return unlimited
  stock = @catalog.parts[id].stock
  as_it_is = Prospect(number.verdict, stock)
  if is_kept { return as_it_is }
  replaced = number.if_replaced else return as_it_is
  if stock == 0 { replaced } else { either(as_it_is, replaced) }
}

// The best standing that the draft could end up with.
pub fn Survey.outlook(self, draft: Draft) -> Standing {
  var worst = Standing.ready
  for id, quantity in draft.kit.parts {
    best = @prospect(id, draft.kept.has(id)).standing(quantity)
    if Int(best) > Int(worst) { worst = best }
  }

  worst
}
