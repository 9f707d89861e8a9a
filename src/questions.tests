import random
import ./build_date
import ./caller
import ./load
import ./paper { plain }
import ./samples { Spelled, demo, spell, vela }
import ./wording

const engine = Name("engine")

test "only the details and values that matter for the vehicle are offered" {
  van = samples.car([("Vehicle", "Norda T-40 Van")])
  expect all(demo(), van) == [:detail(fit.vehicle), :build_date, :detail(engine)]
  expect values(demo(), van, engine) == [name_of("2.0 diesel")]
  expect values(demo(), van, fit.vehicle).size == 3
}

test "every value that a row for the vehicle allows or excludes can be chosen" (seed: u64) {
  var rng = random.new(seed)
  (written, asking) = (paper.draw(edit rng, has_loops: false), caller.draw(edit rng))
  catalog = load.from_files(written.files(edit rng))
  rows = written.parts.flat_map(item => item.rows)
  expect values(catalog, asking.car(), fit.vehicle).map(name => Text(name))
    == Set.of(rows.flat_map(row => row.vehicles.map(plain))).keys().sorted()

  demands = rows.filter(row => asking.could_be_for(row)).flat_map(row => row.demands)
  for (detail, _) in paper.details {
    mentioned = demands.filter(each => each.detail == detail).flat_map(each => each.values)
    expect values(catalog, asking.car(), name_of(detail)).map(name => Text(name))
      == Set.of(mentioned.map(plain)).keys().sorted()
    expect all(catalog, asking.car()).has(:detail(name_of(detail)))
      == (not mentioned.is_empty() or asking.answers.has(detail))
  }
}

test "a vehicle is found whatever the spaces, punctuation and order of words" {
  vehicles = values(demo(), Car {}, fit.vehicle)
  typed = each("t40", "T 40", "nordat40van", "van, norda", "t.4-0")
  expect choices(demo(), fit.vehicle, vehicles, typed) == [:exactly(name_of("Norda T-40 Van"))]
}

test "the closest name is the first choice" {
  vehicles = ["Astor Kadett", "Ka+", "Ka"].map(name_of)
  expect choices(Catalog {}, fit.vehicle, vehicles, "ka")[0] == :exactly(Name("ka"))
}

// The list as the clerk reads it, on a call about a Renault Clio.
fn list_for(catalog: Catalog, detail: Name, typed: Str) -> List<Text> {
  listed = values(catalog, samples.car([("Vehicle", "Renault Clio")]), detail)
  choices(catalog, detail, listed, typed)
    .map(answer => wording.answer(catalog.names, detail, answer))
}

fn vehicles_for(typed: Str) -> List<Text> { list_for(samples.similar_names(), fit.vehicle, typed) }

fn engines_for(typed: Str) -> List<Text> { list_for(samples.similar_names(), engine, typed) }

test "a name that has what was typed in one piece comes before one that has only its words" {
  expect vehicles_for(each("Tesla Model S", "model s")) == ["Tesla Model S", "Tesla Model 3"]
  expect vehicles_for(each("mercedes c class", "c class"))
    == ["Mercedes C-Class", "Mercedes A-Class", "Mercedes E-Class"]
  expect engines_for(each("1.6 16V", "16 16v")) == ["1.6 16V", "1.4 16V"]
}

test "punctuation decides between names that match equally well without it" {
  expect vehicles_for(each("Ford Ka+", "ka+")) == ["Ford Ka+", "Ford Ka"]
  expect vehicles_for(each("ford ka", "ka")) == ["Ford Ka", "Ford Ka+"]
  expect engines_for("1.6") == ["1.6 8V", "1.6 16V", "1.4 16V"]
}

test "words match in any order, and names that tie stay in theirs" {
  expect vehicles_for("clio renault") == ["Renault Clio"]
  expect vehicles_for("class") == ["Mercedes A-Class", "Mercedes C-Class", "Mercedes E-Class"]
}

test "an accent that isn't typed doesn't stop the punctuation from counting" {
  catalog = samples.pads_and_belts(["Citroën C4", "Citroën C4+"], [])
  typed = each("citroen c4+", "en c4+")
  expect list_for(catalog, fit.vehicle, typed) == ["Citroën C4+", "Citroën C4"]
}

test "punctuation alone keeps every choice, and only picks a name that has it" {
  expect vehicles_for("+")[..2] == ["Ford Ka+", "not known"]
  expect vehicles_for("?") == vehicles_for("")
  expect engines_for("?") == ["not known", "1.4 16V", "1.6 16V", "1.6 8V", "something else"]
}

// A slow model of the list, for text that's made of Letters.
fn model_name(text: Str) -> Text { text.replace(" ", "").lower_ascii() }
fn model_unaccented(text: Str) -> Text { model_name(text).replace("é", "e") }
fn model_bare(text: Str) -> Text { model_unaccented(text).replace(".", "").replace("+", "") }

fn model_order(names: [Text], typed: Str) -> List<Text> {
  (bare, punctuated) = (model_bare(typed), model_unaccented(typed))
  found =
    names.filter(name => typed.words().all(word => model_bare(name).contains(model_bare(word))))
  ties = found.sorted_by(name => (if bare.is_empty() { 0 } else { name.size }, name[..]))
  groups = ties.filter(name => name == model_name(typed))
    + ties.filter(name => model_unaccented(name) == punctuated)
    + ties.filter(name => model_bare(name) == bare)
    + ties.filter(name => model_unaccented(name).contains(punctuated))
    + ties.filter(name => model_bare(name).contains(bare))
    + ties

  Set.of(groups).keys()
}

test "the names and their order agree with a slow model" (
  drawn: List<Spelled>,
  other: Spelled,
  seed: u64,
) {
  var rng = random.new(seed)
  texts = drawn.first_items(12).map(letters => spell(letters)).filter(text => not text.is_blank())
  names = Set.of(texts.map(text => model_name(text))).keys().sorted()
  var catalog = Catalog {}
  catalog.names.values[engine] = Map.of(names, name => (Name(name), name))

  // Those that aren't listed are other vehicles' engines.
  listed = each(names, names.filter(_ => rng.chance(0.5)))
  for typed in texts + [spell(other)] {
    if typed.is_blank() { continue }
    var shown = List<Text>()
    for answer in choices(catalog, engine, listed.map(name => Name(name)), typed) {
      if answer is some(:exactly(name)) { shown.push(Text(name)) }
    }

    offered = names.filter(name => listed.has(name) or model_bare(name) == model_bare(typed))
    expect shown == model_order(offered, typed)
  }
}

test "a detail can be unknown, or something that isn't listed" {
  diesel = name_of("diesel")
  expect choices(demo(), engine, [diesel], "")
    == [none, :exactly(diesel), :other_than(Frozen.of(Set.of([diesel])))]
}

test "changing the vehicle forgets the other details, but giving it for the first time doesn't" {
  (kite, norda) = (Answer.exactly(name_of("Astor Kite")), Answer.exactly(name_of("Norda Vela")))
  car = Car { ..vela([("ABS", "yes")]), built: build_date.read("2014") }
  expect with_answer(car, fit.vehicle, kite) == samples.car([("Vehicle", "Astor Kite")])
  expect with_answer(car, fit.vehicle, none) == Car {}
  expect with_answer(car, fit.vehicle, norda) == car
  expect with_answer(samples.car([("ABS", "yes")]), fit.vehicle, norda) == vela([("ABS", "yes")])
  expect with_answer(vela([("ABS", "yes")]), name_of("ABS"), none) == vela()
}
