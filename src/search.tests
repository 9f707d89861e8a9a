import ./load
import ./samples { vela }

fn found(car: Car, typed: Str) -> List<Text> {
  catalog = samples.demo()
  find(catalog, car, typed).map(hit => "{catalog.parts[hit.part].number} {hit.verdict.name}")
}

test "parts that fit come first, and those that don't come last" {
  expect found(vela([("Rear brakes", "disc")]), "b p")
    == ["BP-7702 fits", "BP-4410 depends", "BP-4520 depends", "BP-8810 does_not_fit"]
}

test "with nothing typed, the parts are those listed for the vehicle" {
  expect found(samples.car([("Vehicle", "Astor Kite"), ("Gearbox", "automatic")]), "")
    == ["BT 12.40 fits", "BP-8810 fits", "OF-118 depends", "CL-9001 does_not_fit"]
}

test "until the vehicle is known, only a part for any vehicle fits" {
  expect found(Car {}, "").filter(hit => hit.ends_with(" fits")) == ["BT 12.40 fits"]
  expect found(Car {}, "").size == samples.demo().parts.size
}

test "a description matches too, though a ? or * is only for numbers" {
  expect found(vela(), "oil-filter") == ["OF-118 depends", "OF-240 depends"]
  expect found(vela(), "oil?filter").is_empty()
}

test "closer numbers come first within a group" {
  catalog = load.from_files(samples.files_with(parts: ["X,for 10,", "IO,,", "100,,", "1-0,,"]))
  expect find(catalog, Car {}, "10").map(hit => Int(hit.part)) == [3, 2, 1, 0]
}
