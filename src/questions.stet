// What the clerk can ask about a car, and the answers to choose from.
import ./catalog { Catalog }
import ./fit { Answer, Car, Name, Question }
import ./spelling { name_of, search_key }

// Calls `visit` with each detail and its values, in the listings for the car's vehicle.
fn each_detail(catalog: Catalog, car: Car, visit: fn(Name, [Name])) {
  for part in catalog.parts {
    for listing in part.listings {
      if not listing.allows_vehicle(car) { continue }
      for condition in listing.conditions {
        if condition is :detail(name, :one_of(values) | :none_of(values)) { visit(name, values) }
      }
    }
  }
}

// Everything that a part for this vehicle could depend on, and whatever was already answered.
pub fn all(catalog: Catalog, car: Car) -> List<Question> {
  var names = Set.of(car.answers.keys())
  each_detail(catalog, car, (name, _) => { _ = names.add(name) })
  _ = names.swap_remove(fit.vehicle)

  var questions: List<Question> = [:detail(fit.vehicle), :build_date]
  for name in names.keys().sorted() { questions.push(:detail(name)) }
  questions
}

// The values of a detail that the catalog mentions for this vehicle, or else all of its vehicles.
pub fn values(catalog: Catalog, car: Car, detail: Name) -> List<Name> {
  var found = Set<Name>()
  each_detail(catalog, if detail == fit.vehicle { Car {} } else { car }, (name, listed) => {
    if name == detail { found.extend(listed) }
  })

  found.keys().sorted()
}

// The choices to show for what has been typed, where none is "not known". That one comes first, so
// that a stray Enter answers nothing.
pub fn choices(detail: Name, listed: [Name], typed: Str) -> List<Answer?> {
  // A name that's typed in full is the first choice, whatever else is listed.
  claim if name_of(typed) != Name("") and listed.has(name_of(typed)) {
    result.size > 0 and result[0] == some(:exactly(name_of(typed)))
  }

  words = typed.words().map(search_key).filter(word => not word.is_empty())
  var matching = listed.filter(value => {
    key = search_key(Text(value))
    words.all(word => key.contains(word))
  })

  if not words.is_empty() {
    // Someone who types "Ka" means the Ka, and not the Ka+ or the Kadett.
    matching.sort_by(value => Text(value).size)
    return matching.map(value => some(:exactly(value)))
  }

  var answers: List<Answer?> = [none]
  for value in matching { answers.push(:exactly(value)) }
  if detail != fit.vehicle { answers.push(:other_than(copy listed)) }
  answers
}

// Returns the car with this answer. Another vehicle is another car, so nothing else is carried
// over.
pub fn with_answer(car: Car, detail: Name, answer: Answer?) -> Car {
  is_another_car = detail == fit.vehicle and car.answers.get(detail) is some(was) and answer != was
  var next = if is_another_car { Car {} } else { car }
  if answer is some(given) {
    next.answers[detail] = given
  } else {
    _ = next.answers.swap_remove(detail)
  }

  next
}
