import ./samples { vela }

fn reason_for(number: Str, car: Car) -> Text {
  catalog = samples.demo()
  reason(catalog.spellings, car, catalog.parts[samples.id_of(catalog, number)])
}

expect reason_for("GK-3021", vela()) == ""
expect reason_for("CL-9001", Car {}) == "needs Vehicle, build date, Gearbox, Steering"
expect reason_for("BP-8810", vela()) == "not for this vehicle"
expect reason_for("BS-0815", vela([("rear brakes", "disc")])) == "for Rear brakes: drum"
expect reason_for("WP-3020", vela([("engine", "2.0 diesel")])) == "for Engine: not 2.0 diesel"

test "nothing is asked for a listing that's already ruled out" {
  expect reason_for("BD-300/V", samples.car([("Vehicle", "Norda T-40 Van")])) == ""
  expect reason_for("BD-300/V", vela()) == "needs build date"
}
