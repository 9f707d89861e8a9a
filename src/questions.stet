// What the clerk can ask about a car, and the answers to choose from.
import ./catalog { Catalog }
import ./fit { Answer, Car, Name, Question }
import ./spelling { name_of, search_key, unaccented }

// Calls `visit` with each detail and its values, in the listings for the car's vehicle.
fn each_detail(catalog: Catalog, car: Car, visit: fn(Name, [Name])) {
  for part in catalog.parts {
    for listing in part.listings {
      if not listing.allows_vehicle(car) { continue }
      for condition in listing.conditions {
        if condition is :detail(name, :one_of(values) | :none_of(values)) { visit(name, values) }
      }
    }
  }
}

// Everything that a part for this vehicle could depend on, and whatever was already answered.
pub fn all(catalog: Catalog, car: Car) -> List<Question> {
  var names = Set.of(car.answers.keys())
  each_detail(catalog, car, (name, _) => { _ = names.add(name) })
  _ = names.swap_remove(fit.vehicle)

  var questions: List<Question> = [:detail(fit.vehicle), :build_date]
  for name in names.keys().sorted() { questions.push(:detail(name)) }
  questions
}

// The values of a detail that the catalog mentions for this vehicle, or else all of its vehicles.
pub fn values(catalog: Catalog, car: Car, detail: Name) -> List<Name> {
  var found = Set<Name>()
  each_detail(catalog, if detail == fit.vehicle { Car {} } else { car }, (name, listed) => {
    if name == detail { found.extend(listed) }
  })

  found.keys().sorted()
}

// The choices to show for what has been typed, best first, where none is "not known". With nothing
// typed that one comes first, so that a stray Enter answers nothing.
pub fn choices(catalog: Catalog, detail: Name, listed: [Name], typed: Str) -> List<Answer?> {
  // A name that's typed in full is the first choice, whichever vehicle it's for and whatever else
  // is listed.
  claim if name_of(typed) != Name("")
      and (listed.has(name_of(typed)) or catalog.gives(detail, name_of(typed))) {
    result.size > 0 and result[0] == some(:exactly(name_of(typed)))
  }

  // "Something else" rules out the values that were listed, and no others.
  claim every answer in result {
    if answer is some(:other_than(ruled_out)) {
      every value: Name { ruled_out.has(value) == listed.has(value) }
    }
  }

  filter = Filter(typed)
  names = listed.filter(value => filter.keeps(value))
    + unlisted_whole_matches(catalog, detail, listed, filter)
  var answers: List<Answer?> = names.map(value => some(:exactly(value)))
  if filter.words.is_empty() {
    answers.push(none)
    if detail != fit.vehicle { answers.push(:other_than(Frozen.of(Set.of(listed)))) }
  }

  answers.sort_by(answer => filter.position(answer))
  answers
}

// The other vehicles' values that were typed in full. Without them, Enter would record a near one.
fn unlisted_whole_matches(
  catalog: Catalog,
  detail: Name,
  listed: [Name],
  filter: Filter,
) -> List<Name> {
  claim if not filter.is_blank() and catalog.gives(detail, filter.typed.name) {
    listed.has(filter.typed.name) or result.has(filter.typed.name)
  }

  if filter.is_blank() { return [] }
  given = catalog.names.values.get(detail) else return []
  in_list = Set.of(listed)
  given.keys().filter(value => {
    not in_list.has(value) and Int(filter.rank(value)) <= Int(Rank.whole)
  })
}

// A name, then the same without its accents, and then without its punctuation too.
data Forms { name: Name, unaccented: Text, bare: Text }

fn Forms.new(name: Name) -> Forms {
  Forms { name, unaccented: unaccented(name), bare: search_key(Text(name)) }
}

// What has been typed into a list. `words` has the `search_key` of each word that has one.
data Filter { typed: Forms, words: List<Text> }

fn Filter.new(typed: Str) -> Filter {
  words = typed.words().map(search_key).filter(word => not word.is_empty())
  Filter { typed: Forms(name_of(typed)), words }
}

fn Filter.is_blank(self) -> Bool { @typed.name == Name("") }

fn Filter.keeps(self, name: Name) -> Bool {
  key = search_key(Text(name))

  // The words can miss a name that's typed in full, since a Name turns ϑ into θ and they don't.
  name == @typed.name or @words.all(word => key.contains(word))
}

// The groups of a list, from its top to its bottom.
type Rank =
  | same_name
  | whole_with_punctuation
  | whole
  | piece_with_punctuation
  | not_known
  | piece
  | something_else
  | scattered

// A list is in order of rank, then of length, and then of the alphabet.
fn Filter.position(self, answer: Answer?) -> (Int, Size, Text) {
  match answer {
    none => (Int(Rank.not_known), 0, "")
    some(:other_than(_)) => (Int(Rank.something_else), 0, "")
    some(:exactly(name)) => {
      // Someone who types "Ka" is likelier to mean the Ford Ka than the Astor Kadett.
      length = if @words.is_empty() { 0 } else { Text(name).size }
      (Int(@rank(name)), length, Text(name))
    }
  }
}

fn Filter.rank(self, name: Name) -> Rank {
  claim (result == :same_name) == (name == @typed.name)

  if name == @typed.name { return :same_name }
  if @is_blank() { return :piece }

  listed = Forms(name)
  if listed.unaccented == @typed.unaccented { return :whole_with_punctuation }
  if listed.bare == @typed.bare { return :whole }
  if listed.unaccented.contains(@typed.unaccented) { return :piece_with_punctuation }
  if listed.bare.contains(@typed.bare) { :piece } else { :scattered }
}

pub fn is_another_car(car: Car, detail: Name, answer: Answer?) -> Bool {
  detail == fit.vehicle and car.answers.get(detail) is some(was) and answer != was
}

// Returns the car with this answer. Another vehicle is another car, so nothing else is carried
// over.
pub fn with_answer(car: Car, detail: Name, answer: Answer?) -> Car {
  claim result.answers.get(detail) == answer
  claim if detail == fit.vehicle and car.answers.has(detail) and car.answers.get(detail) != answer {
    result.built is none and every name, _ in result.answers { name == detail }
  } else {
    result.built == car.built and every name: Name {
      name == detail or result.answers.get(name) == car.answers.get(name)
    }
  }

  var next = if is_another_car(car, detail, answer) { Car {} } else { car }
  if answer is some(given) {
    next.answers[detail] = given
  } else {
    _ = next.answers.swap_remove(detail)
  }

  next
}

// What's left of a car under another catalog. `lost` has the details whose answers it doesn't know.
pub data CarriedOver { car: Car, lost: List<Name> }

pub fn carry_over(catalog: Catalog, car: Car) -> CarriedOver {
  claim catalog.knows_car(result.car)

  // Forgetting the vehicle forgets the rest. Otherwise every other answer stays.
  claim if car.answers.get(fit.vehicle) is some(:exactly(was))
      and not catalog.gives(fit.vehicle, was) {
    result.car.built is none and result.car.answers.is_empty()
  } else {
    result.car.built == car.built and every detail: Name {
      result.car.answers.get(detail) == match car.answers.get(detail) {
        some(:exactly(value)) if not catalog.gives(detail, value) => none
        else => car.answers.get(detail)
      }
    }
  }

  lost = car.answers.filter((detail, answer) => not catalog.knows(detail, answer)).keys()
  var kept = if lost.has(fit.vehicle) { Car {} } else { car }
  kept.answers.retain((detail, _) => not lost.has(detail))
  CarriedOver { car: kept, lost }
}
