fn conditions(
  vehicles: Str = "*",
  from: Str = "",
  to: Str = "",
  details: Str = "",
) -> List<Condition> {
  var spellings = Spellings.new()
  read(edit spellings, vehicles, from, to, details).conditions
}

test "a listing has its vehicles, its dates and each of its details" {
  expect conditions("Vela | T-40", "2014-03-17", "", "Rear Brakes=disc; Engine != 1.2 | 1.6;") == [
    :detail(vehicle, :one_of([Name("vela"), Name("t-40")])),
    :built(Period { first: Date { year: 2014, month: 3, day: 17 }, last: fit.all_time.last }),
    :detail(Name("rearbrakes"), :one_of([Name("disc")])),
    :detail(Name("engine"), :none_of([Name("1.2"), Name("1.6")])),
  ]
}

test "only a star means any vehicle" {
  expect conditions("*").is_empty()
  expect conditions("") fails Mistake { .. }
}

test "a condition that isn't understood is refused" {
  details = each("ABS", "ABS =", "= yes", "kW >= 90", "A == b", "A ! = b", "A = b, c", "A = b|")
  expect conditions(details: details) fails Mistake { .. }
}

test "build dates have to be days, in order" {
  expect conditions(to: each("2014-03", "2014", "2014-02-30", "3/4/2014")) fails Mistake { .. }
  expect conditions(from: "2014-03-17", to: "2014-03-16") fails Mistake { .. }
  expect conditions(from: "2014-03-17", to: "2014-03-17").size == 1
}

test "two engines on two lines aren't taken for one engine" {
  expect conditions(details: "Engine != diesel\nhybrid") fails Mistake { .. }
}

test "a star among vehicles isn't taken for a vehicle" {
  expect conditions("Kite | *") fails Mistake { .. }
}
