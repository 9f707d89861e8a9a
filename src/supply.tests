import random
import ./boxes { Packed }
import ./build_date
import ./caller
import ./load
import ./paper { Paper }
import ./samples { catalog_of, demo, id_of, vela }

fn describe(catalog: Catalog, offer: Offer) -> Text {
  parts = offer.kit.parts.map((id, quantity) => "{quantity} {catalog.parts[id].number}").sorted()
  "{offer.standing().name} {offer.sets}: {parts.join(", ")}"
}

fn offers_for(catalog: Catalog, car: Car, number: Str) -> List<Text> {
  supply = follow(catalog, car, id_of(catalog, number))
  expect supply.is_complete
  supply.offers.map(offer => describe(catalog, offer))
}

test "a replacement has to fit the car itself, though the old number fits every car" {
  (early, late) = ("1 CA-2200", "1 BR-2210, 1 CA-2300, 2 BT 12.40")
  expect offers_for(demo(), Car { ..vela(), built: build_date.read("2014-03") }, "CA-1180")
    == ["to_confirm 3: {late}", "to_confirm 2: {early}"]
  expect offers_for(demo(), Car { ..vela(), built: build_date.read("2014-03-16") }, "CA-1180")
    == ["ready 2: {early}", "does_not_fit 3: {late}"]
}

test "a kit inside a kit shares its bolts" {
  expect offers_for(demo(), vela([("ABS", "yes")]), "HB-5000") == [
    "ready 3: 1 HB-5100, 1 WB-6150, 5 BT 12.40",
    "does_not_fit 2: 1 HB-5100, 1 WB-6140, 4 BT 12.40",
  ]
}

test "leftover stock is offered, and a kit with a missing part isn't ready" {
  car = Car { ..vela([("Engine", "1.6 petrol")]), built: build_date.read("2015") }
  expect offers_for(demo(), car, "WP-3010")
    == ["ready 1: 1 WP-3010", "not_in_stock 0: 1 GK-3021, 1 WP-3020"]
}

test "an old part is never offered for the one that replaced it" {
  catalog = catalog_of([("OLD", 5), ("NEW", 0)], ["N,OLD,NEW,1"])
  expect offers_for(catalog, Car {}, "NEW") == ["not_in_stock 0: 1 NEW"]
}

test "a loop is followed once around" {
  both_ways: List<Text> = ["N,A,B,1", "M,B,A,2"]
  expect offers_for(catalog_of([("A", 4), ("B", 0)], both_ways), Car {}, "B") == ["ready 2: 2 A"]
  expect offers_for(catalog_of([("A", 0), ("B", 0)], both_ways), Car {}, "A")
    == ["not_in_stock 0: 1 B"]
}

test "a loop that's entered at two places still shows where it ends" {
  catalog = catalog_of([("A", 0), ("B", 0), ("C", 0)], ["N,A,B,1", "M,A,C,1", "L,B,C,1", "K,C,B,1"])
  expect offers_for(catalog, Car {}, "A") is [only] and only.starts_with("not_in_stock")
}

// A is a B and a C, which can stand in for each other. B is now D, and so one A is two D.
test "a kit is found whichever of two numbers in a loop is looked at first" {
  kit: List<Text> = each(["N,A,B,1", "N,A,C,1"], ["N,A,C,1", "N,A,B,1"])
  catalog =
    catalog_of([("A", 0), ("B", 0), ("C", 0), ("D", 6)], kit + ["M,B,C,1", "L,C,B,1", "K,B,D,1"])

  expect offers_for(catalog, Car {}, "A")[0] == "ready 3: 2 D"
}

// Both of A's notices come to a C and a bolt, but only by way of X can the C still become a B.
test "a route isn't dropped for one that has the same parts, but has used up part of a loop" {
  by_b: List<Text> = ["N,A,B,1", "K,B,C,1", "K,B,BOLT,1"]
  by_x: List<Text> = ["M,A,X,1", "J,X,C,1", "J,X,BOLT,1"]
  stock: List<(Text, Int)> = [("A", 0), ("B", 1), ("C", 0), ("X", 0), ("BOLT", 1)]
  catalog = catalog_of(stock, each(by_b + by_x, by_x + by_b) + ["L,C,B,1"])
  expect offers_for(catalog, Car {}, "A").has("ready 1: 1 B, 1 BOLT")
}

// Each of P0 to P11 is in stock, and can be replaced by any of the others.
fn interchangeable(more: [Text]) -> Catalog {
  var stock: List<(Text, Int)> = [("K", 0), ("BOLT", 9)], replacements = copy more
  for from in 0..12 {
    stock.push(("P{from}", 1))
    for to in 0..12 {
      if to != from { replacements.push("N{to},P{from},P{to},1") }
    }
  }

  catalog_of(stock, replacements)
}

test "a dozen numbers that all stand in for each other aren't too many to list" {
  catalog = interchangeable(["N,K,P0,1", "N,K,BOLT,4"])
  expect offers_for(catalog, Car {}, each("K", "P0")).size == 12
}

test "in a tangle with too many routes, the search stops, says so, and keeps what it found" {
  catalog = interchangeable(["M,P5,P0,1", "M,P5,BOLT,1"])
  supply = follow(catalog, Car {}, id_of(catalog, "P0"))
  expect supply.offers.count(offer => offer.standing() == :ready) == 12 and not supply.is_complete
}

test "two routes to the same part make one offer" {
  catalog = catalog_of([("A", 0), ("B", 0), ("C", 1)], ["N,A,B,1", "M,A,C,1", "L,B,C,1"])
  expect offers_for(catalog, Car {}, "A") == ["ready 1: 1 C"]
}

test "the one kit that can ship is found among a billion that can't" {
  var stock: List<(Text, Int)> = [("K", 0)], replacements = List<Text>()
  for n in 0..30 {
    stock += [("P{n}", 0), ("X{n}", n % 2), ("Y{n}", 1 - n % 2)]
    replacements += ["N,K,P{n},1", "NX,P{n},X{n},1", "NY,P{n},Y{n},1"]
  }

  catalog = catalog_of(stock, replacements)
  supply = follow(catalog, Car {}, id_of(catalog, "K"))
  expect supply.offers.count(offer => offer.standing() == :ready) == 1
  expect supply.offers.size == max_offers and not supply.is_complete
}

test "the one kit that fits is found, though each old number in stock is tried first" {
  var parts: List<Text> = ["K,,"], stock = List<Text>()
  var fitment = List<Text>(), replacements = List<Text>()
  for n in 0..30 {
    parts += ["OLD{n},,", "NEW{n},,"]
    stock += ["OLD{n},1", "NEW{n},1"]
    fitment += ["OLD{n},Kite,,,", "NEW{n},Norda Vela,,,"]
    replacements += ["N,K,OLD{n},1", "M,OLD{n},NEW{n},1"]
  }

  catalog = load.from_files(samples.files_with(parts, stock, fitment, replacements))
  expect follow(catalog, vela(), id_of(catalog, "K")).offers[0].standing() == :ready
}

test "a kit that's too large to count isn't passed over in silence" {
  catalog = catalog_of([("A", 0), ("B", 0), ("C", 1)], ["N,A,B,5000000000", "M,B,C,5000000000"])
  supply = follow(catalog, Car {}, id_of(catalog, "A"))
  expect supply.offers.is_empty() and not supply.is_complete
}

// A small catalog, and a slow model of it that's written from the spec and shares no code with
// `follow`. Its parts are P0 to P4, and the clerk opens P0.
type Position = Int where 0 <= it <= 4
type Few = Int where 1 <= it <= 3
type Fitting = any_car | with_abs | never_listed | other_car
data ModelPart { stock: u8, fitting: Fitting }
data Link { is_second_notice: Bool, from: Position, to: Position, quantity: Few }

fn stock_of(part: ModelPart) -> Int { part.stock % 8 }

fn without_repeats(links: [Link]) -> List<Link> {
  Map
    .of(
      links.filter(link => link.from != link.to),
      link => ((link.is_second_notice, link.from, link.to), link),
    )
    .values()
}

// `plan` says for each part whether it's shipped (0), or replaced by its first or second notice.
// Returns false if the plan names a notice that doesn't exist, or goes round in a loop.
fn pick(links: [Link], plan: [Int], part: Int, count: Int, depth: Int, edit box: [Int]) -> Bool {
  if plan[part] == 0 {
    box[part] += count
    return true
  }

  kit = links.filter(link => link.from == part and link.is_second_notice == (plan[part] == 2))
  if kit.is_empty() or depth == 5 { return false }
  for link in kit {
    if not pick(links, plan, link.to, count * link.quantity, depth + 1, edit box) { return false }
  }

  true
}

// Every box that's in stock at least once, in the words of `describe`.
fn model_offers(parts: [ModelPart], links: [Link]) -> Set<Text> {
  var found = Set<Text>()
  for code in 0..243 {
    var box = [0; 5]
    if not pick(links, List.filled_by(5, at => code / 3.pow(at) % 3), 0, 1, 0, edit box) {
      continue
    }

    used = [0, 1, 2, 3, 4].filter(at => box[at] > 0)
    var sets = 0
    while used.all(at => box[at] * (sets + 1) <= stock_of(parts[at])) { sets += 1 }

    var standing = "ready"
    if used.any(at => parts[at].fitting is :with_abs | :never_listed) { standing = "to_confirm" }
    if used.any(at => parts[at].fitting == :other_car) { standing = "does_not_fit" }
    contents = used.map(at => "{box[at]} P{at}").sorted().join(", ")
    if sets > 0 { _ = found.add("{standing} {sets}: {contents}") }
  }

  found
}

fn real_offers(parts: [ModelPart], links: [Link]) -> Set<Text> {
  var numbers = List<Text>(), stock = List<Text>(), fitment = List<Text>()
  for at, part in parts {
    numbers.push("P{at},,")
    stock.push("P{at},{stock_of(part)}")
    if part.fitting == :any_car { fitment.push("P{at},*,,,") }
    if part.fitting == :with_abs { fitment.push("P{at},*,,,ABS=yes") }
    if part.fitting == :other_car { fitment.push("P{at},Kite,,,") }
  }

  rows = links.map(link => "N{link.is_second_notice},P{link.from},P{link.to},{link.quantity}")
  offers =
    offers_for(load.from_files(samples.files_with(numbers, stock, fitment, rows)), vela(), "P0")
  expect not offers.is_empty()
  Set.of(offers.filter(text => not text.contains(" 0:")))
}

test "without loops, the offers in stock are exactly the model's" (
  parts: [ModelPart; 5],
  drawn: List<Link>,
) {
  links = without_repeats(drawn.map(link => Link {
    ..link,
    from: min(link.from, link.to),
    to: max(link.from, link.to),
  }))

  expect real_offers(parts, links) == model_offers(parts, links)
}

test "with loops too, the offers in stock are exactly the model's" (
  parts: [ModelPart; 5],
  drawn: List<Link>,
) {
  links = without_repeats(drawn)
  expect real_offers(parts, links) == model_offers(parts, links)
}

test "with loops of single parts, everything in stock is still reached" (
  parts: [ModelPart; 5],
  drawn: List<Link>,
) {
  links = without_repeats(
    Map
      .of(drawn, link => ((link.is_second_notice, link.from), Link { ..link, quantity: 1 }))
      .values()
  )
  expect real_offers(parts, links) == model_offers(parts, links)
}

fn describe_packed(written: Paper, packed: Packed) -> Text {
  parts = packed.contents.map((at, quantity) => "{quantity} {written.parts[at].number}").sorted()
  standing = ["ready", "to_confirm", "does_not_fit"][Int(packed.verdict)]
  "{standing} {packed.sets}: {parts.join(", ")}"
}

// Opens each number of a drawn catalog, for a drawn car.
fn compare_with_model(seed: u64, has_loops: Bool) {
  var rng = random.new(seed)
  written = paper.draw(edit rng, has_loops)
  catalog = load.from_files(written.files(edit rng))
  for at, item in written.parts {
    asking = caller.draw(edit rng)
    supply = follow(catalog, asking.car(), id_of(catalog, item.number))
    offered = supply.offers.filter(offer => offer.sets > 0).map(offer => describe(catalog, offer))
    expected = boxes.in_stock(written, asking, at).map(packed => describe_packed(written, packed))
    expect offered.all(text => expected.has(text)) and Set.of(offered).size == offered.size
    expect supply.offers
      .map(offer => (Int(offer.standing()), offer.kit.notices.size, -offer.sets))
      .is_sorted()

    // If there are too many, what's left out is no better than what's listed. In a tangle, routes
    // that repeat another are tried last, however good they are.
    left_out = expected.filter(text => not offered.has(text))
    expect has_loops or not supply.is_tangled
    if supply.is_complete {
      expect left_out == []
    } else if not supply.is_tangled {
      expect supply.offers.size == 100
      better = Standing.all.first_items(Int(supply.offers[99].standing()))
      expect left_out.filter(text => better.any(each => text.starts_with(each.name))) == []
    }
  }
}

test "for any car, every kit in stock is offered, with its verdict and its sets" (seed: u64) {
  compare_with_model(seed, has_loops: false)
}

test "that holds where notices form loops too" (seed: u64) {
  compare_with_model(seed, has_loops: true)
}

// Adds nine seals to K's notice N. Each is in stock in three versions, so that's 19,683 choices.
fn with_seals(files: load.Files) -> Catalog {
  var more = copy files, notices = ""
  for n in 0..9 {
    for number in ["S{n}", "T{n}", "U{n}"] {
      more.parts += "\n{number},,"
      more.stock += "\n{number},5"
      more.fitment += "\n{number},*,,,"
    }

    notices += "N,K,S{n},1\nN,S{n},T{n},1\nN,T{n},U{n},1\n"
  }

  // They go first, so that the search decides them before the kit's other parts.
  more.replacements = files.replacements.replace("quantity\n", "quantity\n{notices}")
  load.from_files(more)
}

fn best_for_k(catalog: Catalog) -> Standing? {
  follow(catalog, vela(), id_of(catalog, "K")).offers.first()?.standing()
}

test "a kit that's a bolt short doesn't crowd out a replacement that's in stock" {
  files = samples.files_with(
    ["K,,", "OLD,,", "BOLT,,", "NEW,,"],
    ["BOLT,3", "NEW,9"],
    ["BOLT,*,,,", "NEW,*,,,"],
    ["N,K,OLD,4", "N,OLD,BOLT,1", "M,K,NEW,1"],
  )

  expect best_for_k(with_seals(files)) == :ready
}

test "where no two notices share a part, easy choices never hide the best that can ship" (
  seed: u64,
) {
  var rng = random.new(seed), numbers: List<Text> = ["K"]
  var stock = List<Text>(), fitment = List<Text>(), replacements = List<Text>()
  for n in 0..rng.between(2, 8) {
    notice = if n == 0 or rng.chance(0.5) { "N" } else { "M" }
    replacements.push("{notice},{paper.one_of(edit rng, numbers)},P{n},{rng.between(1, 3)}")
    stock.push("P{n},{paper.one_of(edit rng, [0, 0, 1, 2, 3, 4, 6, 30])}")
    if rng.chance(0.9) {
      vehicle = if rng.chance(0.1) { "Kite" } else { "*" }
      fitment.push("P{n},{vehicle},,,{if rng.chance(0.3) { "ABS=yes" } else { "" }}")
    }

    numbers.push("P{n}")
  }

  files = samples.files_with(numbers.map(number => "{number},,"), stock, fitment, replacements)
  can_go: List<Standing> = [:ready, :to_confirm]
  (plain, crowded) = (best_for_k(load.from_files(files)), best_for_k(with_seals(files)))
  expect can_go.map(standing => crowded == standing) == can_go.map(standing => plain == standing)
}

test "a plain replacement is offered once, however many deeper kits can ship too" {
  count = each(1, 99, 100, 150)
  numbers = List.filled_by(count, n => "P{n}")
  files = samples.files_with(
    numbers.map(number => "{number},,") + ["K,,"],
    List.filled_by(count, n => "P{n},{1000 - n}"),
    numbers.map(number => "{number},*,,,"),
    numbers.map(number => "A{number},K,{number},1")
      + numbers.map(number => "B{number},K,{number},1"),
  )

  catalog = with_seals(files)
  supply = follow(catalog, Car {}, id_of(catalog, "K"))
  expect supply.offers.size == 100 and not supply.is_complete
  expect supply.offers.first_items(count).map(offer => describe(catalog, offer))
    == List.filled_by(min(count, 100), n => "ready {1000 - n}: 1 P{n}")
}
