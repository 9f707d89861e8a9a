import ./glossary { Glossary }
import ./listings
import ./samples { vela }

fn reason_for(number: Str, car: Car) -> Text {
  catalog = samples.demo()
  reason(catalog.names, car, catalog.parts[samples.id_of(catalog, number)])
}

expect reason_for("GK-3021", vela()) == ""
expect reason_for("CL-9001", Car {}) == "needs Vehicle, build date, Gearbox, Steering"
expect reason_for("BP-8810", vela()) == "not for this vehicle"
expect reason_for("BS-0815", vela([("rear brakes", "disc")])) == "for Rear brakes: drum"
expect reason_for("WP-3020", vela([("engine", "2.0 diesel")])) == "for Engine: not 2.0 diesel"

test "nothing is asked for a listing that's already ruled out" {
  expect reason_for("BD-300/V", samples.car([("Vehicle", "Norda T-40 Van")])) == ""
  expect reason_for("BD-300/V", vela()) == "needs build date"
}

fn worded(vehicles: Str, from: Str, to: Str, details: Str) -> List<Text> {
  var glossary = Glossary()
  listing = listings.read(vehicles, from, to, details, (role, text) => glossary.add(2, role, text))
  listing.conditions.map(stated => condition(glossary.names(), stated))
}

test "a condition is put to the clerk as the catalog states it" {
  expect worded("Ka|Ka+", "", "", "Engine=1.2|1.6; ABS!=no")
    == ["Ka or Ka+", "Engine: 1.2 or 1.6", "ABS: not no"]
  expect worded("*", "2014-03-17", "", "") == ["built from 2014-03-17"]
  expect worded("*", "", "2014-03-16", "") == ["built up to 2014-03-16"]
  expect worded("*", "2012-01-01", "2014-03-16", "") == ["built 2012-01-01 to 2014-03-16"]
}
