// How many sets several offers can make at once, when they may draw on the same stock.
//
// Taking the largest offer first isn't enough, since it may use up a part of each of two others. So
// a Tableau proposes how many to take of each, and a Packing only takes what's on the shelf.
import ./catalog { Catalog, PartId, Stock }
import ./offer { Offer }
import ./tableau { Limit, Tableau }

const max_steps = 1_000

// Some sets of the offer at this position.
pub data Batch { offer: Size, sets: Stock }

// It `is_best` if no other packing has more sets.
pub data Packing { batches: List<Batch>, is_best: Bool }

// Several offers can each have as many sets as an Int holds.
pub fn Packing.sets(self) -> i128 { @batches.sum(batch => i128(batch.sets)) }

pub fn pack(catalog: Catalog, offers: [Offer], steps: Size = max_steps) -> Packing {
  largest = offers.find_max_by(each => each.sets) else return Packing { batches: [], is_best: true }
  var best = filled(catalog, offers, [Batch { offer: largest, sets: offers[largest].sets }])
  ceiling = offers.sum(each => i128(each.sets))
  if best.sets() == ceiling { return Packing { ..best, is_best: true } }

  var relaxed = Tableau.of(offers.size, limits(catalog, offers), ceiling) else return best
  for _ in 0..steps {
    if relaxed.counts() is some(counts) {
      wanted = List.filled_by(counts.size, at => Batch { offer: at, sets: counts[at] })
      other = filled(catalog, offers, wanted)
      if other.sets() > best.sets() { best = other }
    }

    if best.sets() == relaxed.ceiling() { return Packing { ..best, is_best: true } }
    relaxed.tighten() else break
  }

  best
}

// Each offer is limited by its own sets, and by every part that it shares with another.
fn limits(catalog: Catalog, offers: [Offer]) -> List<Limit> {
  var users = Map<PartId, Map<Size, Int>>(), found = List<Limit>()
  for at, each in offers {
    found.push(Limit { weights: Map.of_pairs([(at, 1)]), most: each.sets })
    for id, quantity in each.kit.parts { users.get_or_insert(id, Map())[at] = quantity }
  }

  for id, weights in users {
    if weights.size > 1 { found.push(Limit { weights, most: catalog.parts[id].stock }) }
  }

  found
}

// Takes what it can of the wanted batches, and then all that's left of each offer.
fn filled(catalog: Catalog, offers: [Offer], wanted: [Batch]) -> Packing {
  rest = List.filled_by(offers.size, at => Batch { offer: at, sets: offers[at].sets })
  var taken = Map<PartId, Stock>(), batches = List<Batch>()
  for batch in wanted + rest {
    parts = offers[batch.offer].kit.parts
    var sets = batch.sets
    for id, quantity in parts {
      sets = min(sets, (catalog.parts[id].stock - (taken.get(id) else 0)) / quantity)
    }

    if sets == 0 { continue }
    for id, quantity in parts { taken[id] = (taken.get(id) else 0) + sets * quantity }
    batches.push(Batch { offer: batch.offer, sets })
  }

  Packing { batches, is_best: false }
}
