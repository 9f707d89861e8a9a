// How many can ship today for a number, by all of its offers together.
import ./catalog { Catalog }
import ./packing { Batch }
import ./supply { Supply }

pub data Tally {
  sets: i128,
  has_offer_to_confirm: Bool,
  is_cut_short: Bool,  // The offers, or the ways to mix them, were too many to try.
}

pub fn of(catalog: Catalog, found: Supply) -> Tally {
  // That many sets of offers that can ship today are on the shelf at once. No part is promised
  // twice.
  claim any batches: List<Batch> {
    packing.is_on_shelf(batches, found.offers.filter(each => each.standing() == :ready), catalog)
      and result.sets == batches.sum(batch => batch.sets)
  }

  // The caller is never told less than one of those offers has, or that something can ship if none
  // can.
  claim if (every each in found.offers { each.is_on_shelf(catalog) }) {
    every each in found.offers { each.standing() != :ready or each.sets <= result.sets }
  }

  claim result.sets == 0 or any each in found.offers { each.standing() == :ready }
  claim found.is_complete or result.is_cut_short

  packed = packing.pack(catalog, found.offers.filter(each => each.standing() == :ready))
  Tally {
    sets: packed.sets(),
    has_offer_to_confirm: found.offers.any(each => each.standing() == :to_confirm),
    is_cut_short: not found.is_complete or not packed.is_best,
  }
}
