import random
import ./caller
import ./load
import ./paper
import ./samples { vela }

fn found(car: Car, typed: Str) -> List<Text> {
  catalog = samples.demo()
  find(catalog, car, typed).map(hit => "{catalog.parts[hit.part].number} {hit.verdict.name}")
}

test "parts that fit come first, and those that don't come last" {
  expect found(vela([("Rear brakes", "disc")]), "b p")
    == ["BP-7702 fits", "BP-4410 depends", "BP-4520 depends", "BP-8810 does_not_fit"]
}

test "with nothing typed, the parts are those listed for the vehicle" {
  expect found(samples.car([("Vehicle", "Astor Kite"), ("Gearbox", "automatic")]), "")
    == ["BT 12.40 fits", "BP-8810 fits", "OF-118 depends", "CL-9001 does_not_fit"]
}

test "until the vehicle is known, only a part for any vehicle fits" {
  expect found(Car {}, "").filter(hit => hit.ends_with(" fits")) == ["BT 12.40 fits"]
  expect found(Car {}, "").size == samples.demo().parts.size
}

test "a description matches too, though a ? or * is only for numbers" {
  expect found(vela(), "oil-filter") == ["OF-118 depends", "OF-240 depends"]
  expect found(vela(), "oil?filter").is_empty()
}

test "closer numbers come first within a group" {
  catalog = load.from_files(samples.files_with(parts: ["X,for 10,", "IO,,", "100,,", "1-0,,"]))
  expect find(catalog, Car {}, "10").map(hit => Int(hit.part)) == [3, 2, 1, 0]
}

test "the parts found, their groups and their order agree with a slow model" (seed: u64) {
  var rng = random.new(seed)
  written = paper.draw(edit rng, has_loops: false)
  catalog = load.from_files(written.files(edit rng))
  for _ in 0..10 {
    (asking, typed) = (caller.draw(edit rng), caller.smudged_number(edit rng, written))
    var expected = List<(Int, Int, Text)>()
    for item in written.parts {
      how = asking.finds(typed, item) else continue
      expected.push((Int(asking.on_part(item)), Int(how), item.number))
    }

    shown: List<(Int, Int, Text)> = find(catalog, asking.car(), typed)
      .map(hit => (Int(hit.verdict), hit.distance(), catalog.parts[hit.part].number))
    expect shown.sorted() == expected.sorted()
    expect shown.map(((group, distance, _)) => (group, distance)).is_sorted()
  }
}
