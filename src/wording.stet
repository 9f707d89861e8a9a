// Puts conditions and answers into the clerk's words.
import ./build_date
import ./catalog { Part }
import ./fit { Answer, Car, Condition, Name, Period, Question }
import ./names { Names }
import ./tally { Tally }

pub const no_fitting_data = "no fitting data"
pub const cut_short = "The count was cut short by too many combinations, so there may be more."

pub fn condition(names: Names, stated: Condition) -> Text {
  match stated {
    :built(period) => "built {limits(period)}"
    :detail(name, :one_of(values)) if name == fit.vehicle => alternatives(names, name, values)
    :detail(name, :one_of(values)) => "{names.of(name)}: {alternatives(names, name, values)}"
    :detail(name, :none_of(values)) => "{names.of(name)}: not {alternatives(names, name, values)}"
  }
}

fn alternatives(names: Names, detail: Name, values: [Name]) -> Text {
  values.map(value => names.of_value(detail, value)).join(" or ")
}

fn limits(period: Period) -> Text {
  if period.first == fit.all_time.first { return "up to {period.last}" }
  if period.last == fit.all_time.last { return "from {period.first}" }
  "{period.first} to {period.last}"
}

pub fn answer(names: Names, detail: Name, given: Answer?) -> Text {
  match given {
    none => "not known"
    some(:exactly(value)) => names.of_value(detail, value)
    some(:other_than(_)) => "something else"
  }
}

// What the caller has said in answer to a question.
pub fn known(names: Names, car: Car, question: Question) -> Text {
  match question {
    :build_date => "Built: {car.built.map(build_date.text) else "not known"}"
    :detail(name) => "{names.of(name)}: {answer(names, name, car.answers.get(name))}"
  }
}

pub fn whole_car(names: Names, car: Car) -> Text {
  var facts: List<Text> = [
    match car.answers.get(fit.vehicle) {
      none => "Vehicle not known"
      some(given) => answer(names, fit.vehicle, given)
    },
  ]

  if car.built is not none { facts.push(known(names, car, :build_date)) }
  for name, _ in car.answers {
    if name != fit.vehicle { facts.push(known(names, car, :detail(name))) }
  }

  facts.join(" · ")
}

// The vehicle comes first, since it decides what the others can be.
pub fn ask_again(details: Map<Name, Text>) -> Text {
  in_order = details.keys().sorted_by(name => name != fit.vehicle)
  "Ask again: {in_order.map(name => details[name]).join(", ")}"
}

pub fn needs(names: Names, car: Car, questions: [Question]) -> Text {
  missing: List<Text> = questions.map(question => match question {
    :build_date => if car.built is none { "build date" } else { "day of build" }
    :detail(name) => names.of(name)
  })

  "needs {missing.join(", ")}"
}

// Says what's missing or what's wrong. It's empty for a part that fits.
pub fn reason(names: Names, car: Car, part: Part) -> Text {
  match fit.verdict(part.listings, car) {
    :fits => ""
    :depends if part.listings.is_empty() => no_fitting_data
    :depends => needs(names, car, fit.open_questions(part.listings, car))
    :does_not_fit => objection(names, car, part)
  }
}

fn objection(names: Names, car: Car, part: Part) -> Text {
  var failed = Set<Text>()
  for listing in part.listings {
    if not listing.allows_vehicle(car) { continue }
    unmet = listing.conditions.first_where(each => each.verdict(car) == :does_not_fit)
      else panic("each listing of a part that doesn't fit has a condition that fails")
    text = if unmet is :built(period) { "cars {limits(period)}" } else { condition(names, unmet) }

    _ = failed.add(text)
  }

  if failed.is_empty() { "not for this vehicle" } else { "for {failed.keys().join(", or ")}" }
}

pub fn stock(part: Part) -> Text {
  if part.stock > 0 { return "{part.stock} in stock" }
  if not part.notices.is_empty() { return "replaced" }
  if part.is_discontinued { "discontinued" } else { "out of stock" }
}

pub fn sets(tally: Tally) -> Text { tally.sets.text().with_commas() }

pub fn shipping(counted: Tally?) -> Text {
  tally = counted else return "counting…"
  if tally.sets > 0 { return "{sets(tally)} can ship" }
  if tally.has_offer_to_confirm { "may ship" } else { "none to ship" }
}
