// How many sets several offers can make at once, when they may draw on the same stock.
//
// Taking the largest offer first isn't enough, since it may use up a part of each of two others. So
// a Tableau proposes how many to take of each, and a Packing only takes what's on the shelf.
import ./catalog { Catalog, PartId, Quantity, Stock }
import ./kit { count_of }
import ./offer { Offer }
import ./tableau { Limit, Tableau }

const max_steps = 1_000

// Some sets of the offer at this position.
pub data Batch { offer: Size, sets: Stock }

// It `is_best` if no other packing has more sets.
pub data Packing { batches: List<Batch>, is_best: Bool }

// Several offers can each have as many sets as an Int holds.
pub fn Packing.sets(self) -> i128 { @batches.sum(batch => i128(batch.sets)) }

// All of the batches can be taken off the shelf at once.
pub spec fn is_on_shelf(batches: [Batch], offers: [Offer], catalog: Catalog) -> Bool {
  (every batch in batches { batch.offer < offers.size })
    and every id: PartId, part in catalog.parts { need_of(batches, offers, id) <= part.stock }
}

spec fn need_of(batches: [Batch], offers: [Offer], id: PartId) -> Int {
  batches.sum(batch => {
    if offers.get(batch.offer) is some(each) {
      batch.sets * count_of(each.kit.parts, id)
    } else {
      0
    }
  })
}

pub fn pack(catalog: Catalog, offers: [Offer], steps: Size = max_steps) -> Packing {
  claim is_on_shelf(result.batches, offers, catalog)

  // It's never less than one offer could supply by itself.
  claim if (every each in offers { each.is_on_shelf(catalog) }) {
    every each in offers { each.sets <= result.sets() }
  }

  largest = offers.find_max_by(each => each.sets) else return Packing { batches: [], is_best: true }
  var best = filled(catalog, offers, [Batch { offer: largest, sets: offers[largest].sets }])
  ceiling = offers.sum(each => i128(each.sets))
  if best.sets() == ceiling { return Packing { ..best, is_best: true } }

  var relaxed = Tableau.of(offers.size, limits(catalog, offers), ceiling) else return best
  for _ in 0..steps {
    if relaxed.counts() is some(counts) {
      wanted = List.filled_by(counts.size, at => Batch { offer: at, sets: counts[at] })
      other = filled(catalog, offers, wanted)
      if other.sets() > best.sets() { best = other }
    }

    if best.sets() == relaxed.ceiling() { return Packing { ..best, is_best: true } }
    relaxed.tighten() else break
  }

  best
}

// Each offer is limited by its own sets, and by every part that it shares with another.
fn limits(catalog: Catalog, offers: [Offer]) -> List<Limit> {
  var users = Map<PartId, Map<Size, Int>>(), found = List<Limit>()
  for at, each in offers {
    found.push(Limit { weights: Map.of_pairs([(at, 1)]), most: each.sets })
    for id, quantity in each.kit.parts { users.get_or_insert(id, Map())[at] = quantity }
  }

  for id, weights in users {
    if weights.size > 1 { found.push(Limit { weights, most: catalog.parts[id].stock }) }
  }

  found
}

// Takes what it can of the wanted batches, and then all that's left of each offer.
fn filled(catalog: Catalog, offers: [Offer], wanted: [Batch]) -> Packing {
  claim is_on_shelf(result.batches, offers, catalog)
  claim if starts_on_shelf(wanted, offers, catalog) { wanted[0].sets <= result.sets() }

  rest = List.filled_by(offers.size, at => Batch { offer: at, sets: offers[at].sets })
  var taken = Map<PartId, Stock>(), batches = List<Batch>()
  for at, batch in wanted + rest {
    invariant is_on_shelf(batches, offers, catalog)
    invariant every id: PartId { (taken.get(id) else 0) == need_of(batches, offers, id) }
    invariant if at == 0 { batches.is_empty() }
    invariant if at > 0 and starts_on_shelf(wanted, offers, catalog) {
      wanted[0].sets <= batches.sum(each => each.sets)
    }

    parts = offers[batch.offer].kit.parts
    sets = sets_left(catalog, taken, parts, batch.sets)
    if sets == 0 { continue }
    set_aside(edit taken, parts, sets)
    batches.push(Batch { offer: batch.offer, sets })
  }

  Packing { batches, is_best: false }
}

spec fn starts_on_shelf(wanted: [Batch], offers: [Offer], catalog: Catalog) -> Bool {
  wanted.first() is some(first)
    and offers.get(first.offer) is some(each)
    and each.is_on_shelf(catalog)
    and first.sets == each.sets
}

// How many sets of these parts are left besides what's taken, up to `most`.
fn sets_left(
  catalog: Catalog,
  taken: Map<PartId, Stock>,
  parts: Map<PartId, Quantity>,
  most: Stock,
) -> Stock {
  claim every id, quantity in parts {
    result == 0 or (taken.get(id) else 0) + result * quantity <= catalog.parts[id].stock
  }

  claim result == most or any id, quantity in parts {
    (taken.get(id) else 0) + most * quantity > catalog.parts[id].stock
  }

  var sets = most
  for id, quantity in parts {
    sets = min(sets, kit.sets_from(catalog.parts[id].stock - (taken.get(id) else 0), quantity))
  }

  sets
}

fn set_aside(edit taken: Map<PartId, Stock>, parts: Map<PartId, Quantity>, sets: Stock) {
  claim every id: PartId {
    (taken.get(id) else 0) == ((old taken).get(id) else 0) + sets * count_of(parts, id)
  }

  for id, quantity in parts { taken[id] = (taken.get(id) else 0) + sets * quantity }
}
