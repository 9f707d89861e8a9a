// How many can ship today for a number, by all of its offers together.
import ./catalog { Catalog }
import ./packing
import ./supply { Supply }

pub data Tally {
  sets: i128,
  has_offer_to_confirm: Bool,
  is_cut_short: Bool,  // The offers, or the ways to mix them, were too many to try.
}

pub fn of(catalog: Catalog, found: Supply) -> Tally {
  packed = packing.pack(catalog, found.offers.filter(each => each.standing() == :ready))
  Tally {
    sets: packed.sets(),
    has_offer_to_confirm: found.offers.any(each => each.standing() == :to_confirm),
    is_cut_short: not found.is_complete or not packed.is_best,
  }
}
