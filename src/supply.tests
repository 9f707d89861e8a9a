import ./build_date
import ./load
import ./samples { demo, id_of, vela }

fn describe(catalog: Catalog, offer: Offer) -> Text {
  parts = offer.kit.parts.map((id, quantity) => "{quantity} {catalog.parts[id].number}").sorted()
  "{offer.standing().name} {offer.sets}: {parts.join(", ")}"
}

fn offers_for(catalog: Catalog, car: Car, number: Str) -> List<Text> {
  supply = follow(catalog, car, id_of(catalog, number))
  expect supply.is_complete
  supply.offers.map(offer => describe(catalog, offer))
}

// Every part in this catalog fits any car.
fn catalog_of(stock: [(Text, Int)], replacements: [Text]) -> Catalog {
  load.from_files(
    samples.files_with(
      stock.map(((number, _)) => "{number},,"),
      stock.map(((number, count)) => "{number},{count}"),
      stock.map(((number, _)) => "{number},*,,,"),
      replacements,
    )
  )
}

test "a replacement has to fit the car itself, though the old number fits every car" {
  (early, late) = ("1 CA-2200", "1 BR-2210, 1 CA-2300, 2 BT 12.40")
  expect offers_for(demo(), Car { ..vela(), built: build_date.read("2014-03") }, "CA-1180")
    == ["to_confirm 3: {late}", "to_confirm 2: {early}"]
  expect offers_for(demo(), Car { ..vela(), built: build_date.read("2014-03-16") }, "CA-1180")
    == ["ready 2: {early}", "does_not_fit 3: {late}"]
}

test "a kit inside a kit shares its bolts" {
  expect offers_for(demo(), vela([("ABS", "yes")]), "HB-5000") == [
    "ready 3: 1 HB-5100, 1 WB-6150, 5 BT 12.40",
    "does_not_fit 2: 1 HB-5100, 1 WB-6140, 4 BT 12.40",
  ]
}

test "leftover stock is offered, and a kit with a missing part isn't ready" {
  car = Car { ..vela([("Engine", "1.6 petrol")]), built: build_date.read("2015") }
  expect offers_for(demo(), car, "WP-3010")
    == ["ready 1: 1 WP-3010", "not_in_stock 0: 1 GK-3021, 1 WP-3020"]
}

test "an old part is never offered for the one that replaced it" {
  catalog = catalog_of([("OLD", 5), ("NEW", 0)], ["N,OLD,NEW,1"])
  expect offers_for(catalog, Car {}, "NEW") == ["not_in_stock 0: 1 NEW"]
}

test "a loop is followed once around" {
  both_ways: List<Text> = ["N,A,B,1", "M,B,A,2"]
  expect offers_for(catalog_of([("A", 4), ("B", 0)], both_ways), Car {}, "B") == ["ready 2: 2 A"]
  expect offers_for(catalog_of([("A", 0), ("B", 0)], both_ways), Car {}, "A")
    == ["not_in_stock 0: 1 B"]
}

test "two routes to the same part make one offer" {
  catalog = catalog_of([("A", 0), ("B", 0), ("C", 1)], ["N,A,B,1", "M,A,C,1", "L,B,C,1"])
  expect offers_for(catalog, Car {}, "A") == ["ready 1: 1 C"]
}

test "the one kit that can ship is found among a billion that can't" {
  var stock: List<(Text, Int)> = [("K", 0)], replacements = List<Text>()
  for n in 0..30 {
    stock += [("P{n}", 0), ("X{n}", n % 2), ("Y{n}", 1 - n % 2)]
    replacements += ["N,K,P{n},1", "NX,P{n},X{n},1", "NY,P{n},Y{n},1"]
  }

  catalog = catalog_of(stock, replacements)
  supply = follow(catalog, Car {}, id_of(catalog, "K"))
  expect supply.offers.count(offer => offer.standing() == :ready) == 1
  expect supply.offers.size == max_offers and not supply.is_complete
}

test "a kit that's too large to count isn't passed over in silence" {
  catalog = catalog_of([("A", 0), ("B", 0), ("C", 1)], ["N,A,B,5000000000", "M,B,C,5000000000"])
  supply = follow(catalog, Car {}, id_of(catalog, "A"))
  expect supply.offers.is_empty() and not supply.is_complete
}
