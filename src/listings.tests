import random
import ./paper
import ./samples

fn conditions(
  vehicles: Str = "*",
  from: Str = "",
  to: Str = "",
  details: Str = "",
) -> List<Condition> {
  read(vehicles, from, to, details, (_, _) => {}).conditions
}

test "a listing has its vehicles, its dates and each of its details" {
  expect conditions("Vela | T-40", "2014-03-17", "", "Rear Brakes=disc; Engine != 1.2 | 1.6;") == [
    :detail(vehicle, :one_of([Name("vela"), Name("t-40")])),
    :built(Period { first: Date { year: 2014, month: 3, day: 17 }, last: fit.all_time.last }),
    :detail(Name("rearbrakes"), :one_of([Name("disc")])),
    :detail(Name("engine"), :none_of([Name("1.2"), Name("1.6")])),
  ]
}

test "only a star means any vehicle" {
  expect conditions("*").is_empty()
  expect conditions("") fails Mistake { .. }
}

test "a condition that isn't understood is refused" {
  details = each("ABS", "ABS =", "= yes", "kW >= 90", "A == b", "A ! = b", "A = b, c", "A = b|")
  expect conditions(details: details) fails Mistake { .. }
}

test "build dates have to be days, in order" {
  expect conditions(to: each("2014-03", "2014", "2014-02-30", "3/4/2014")) fails Mistake { .. }
  expect conditions(from: "2014-03-17", to: "2014-03-16") fails Mistake { .. }
  expect conditions(from: "2014-03-17", to: "2014-03-17").size == 1
}

test "two engines on two lines aren't taken for one engine" {
  expect conditions(details: "Engine != diesel\nhybrid") fails Mistake { .. }
}

test "a star among vehicles isn't taken for a vehicle" {
  expect conditions("Kite | *") fails Mistake { .. }
}

// The ways in which someone might write "this or that".
table Joiner   | text: Str {
  bar          | "|"
  bar_and_line | " |\n"
  line         | "\n"
  windows_line | "\r\n"
  unicode_line | "\u{2028}"
  tab          | "\t"
  semicolon    | "; "
  word         | " or "
  capital_word | " OR "
}

test "however a row lists its names, it's refused or means what its writer did" (
  seed: u64,
  joiner: Joiner,
) {
  var rng = random.new(seed)
  (detail, names) = paper.one_of(edit rng, paper.details + [("Vehicle", paper.vehicles)])
  count = rng.between(1, 3)
  listed = rng.sample(names + ["*"], count)
  is_excluded = rng.chance(0.5)
  text = listed.join(joiner.text)

  listing = Listing {
    conditions: if detail == "Vehicle" {
      conditions(if is_excluded { "!= {text}" } else { text })
    } else {
      conditions(details: "{detail} {if is_excluded { "!=" } else { "=" }} {text}")
    },
  } catch _ {
    expect listed.has("*")
      or (count > 1 and not joiner.text.has('|'))
      or (detail == "Vehicle" and is_excluded)
    return
  }

  for name in names {
    is_meant = (listed.has(name) or listed.has("*")) != is_excluded
    expect (listing.verdict(samples.car([(detail, name)])) == :fits) == is_meant
  }
}

test "a vehicle's name can have the punctuation that real ones do" {
  expect conditions(each("VW up!", "Golf VII (5G1, BQ1)", "C/K 1500", "Polo 2009>", "Orion")).size
    == 1
}

test "an excluded engine stays excluded if a zero-width space was pasted with it" {
  listing = Listing { conditions: conditions(details: "Engine != diesel\u{200b}") }
  expect listing.verdict(samples.car([("Engine", "diesel")])) == :does_not_fit
}

expect conditions(details: "Engine != \u{200b}") fails Mistake { .. }
