// A kit, judged against the car and the stock.
import ./catalog { Catalog }
import ./fit { Car, Question, Verdict }
import ./kit { Kit }

// From the best to the worst.
pub type Standing = ready | to_confirm | not_in_stock | does_not_fit

pub table standing_of(verdict: Verdict, is_in_stock: Bool) -> Standing {
  :does_not_fit | _     => :does_not_fit
  _             | false => :not_in_stock
  :depends      | true  => :to_confirm
  :fits         | true  => :ready
}

pub type Offer { pub readonly kit: Kit, pub readonly verdict: Verdict, pub readonly sets: Int }

pub fn Offer.new(catalog: Catalog, car: Car, take kit: Kit) -> Offer {
  claim identical(result.kit, kit) and is_honest(result, catalog, car)

  // Whatever is said to be ready can be taken off the shelf, and goes on the car.
  claim if result.standing() == :ready {
    every part, quantity in kit.parts {
      quantity <= catalog.parts[part].stock
        and fit.verdict(catalog.parts[part].listings, car) == :fits
    }
  }

  // Nothing that fits and is on the shelf is held back, and no kit is ruled out while it might fit.
  claim if (every part, quantity in kit.parts {
    quantity <= catalog.parts[part].stock
      and fit.verdict(catalog.parts[part].listings, car) == :fits
  }) {
    result.standing() == :ready
  }

  claim (result.standing() == :does_not_fit) == any part, _ in kit.parts {
    fit.verdict(catalog.parts[part].listings, car) == :does_not_fit
  }

  verdicts = kit.parts.map((part, _) => fit.verdict(catalog.parts[part].listings, car))
  verdict: Verdict = if verdicts.has(:does_not_fit) {
    :does_not_fit
  } else if verdicts.has(:depends) {
    :depends
  } else {
    :fits
  }

  Offer { sets: kit.complete_sets(catalog), kit, verdict }
}

// The verdict comes from the parts in the box alone, and the quantity is that of complete sets.
pub spec fn is_honest(offer: Offer, catalog: Catalog, car: Car) -> Bool {
  (every part, _ in offer.kit.parts { Int(part) < catalog.parts.size })
    and (offer.verdict == :fits) == (every part, _ in offer.kit.parts {
      fit.verdict(catalog.parts[part].listings, car) == :fits
    })
    and (offer.verdict == :does_not_fit) == (any part, _ in offer.kit.parts {
      fit.verdict(catalog.parts[part].listings, car) == :does_not_fit
    })
    and (every part, quantity in offer.kit.parts {
      offer.sets * quantity <= catalog.parts[part].stock
    })
    and (any part, quantity in offer.kit.parts {
      (offer.sets + 1) * quantity > catalog.parts[part].stock
    })
}

pub spec fn Offer.is_on_shelf(self, catalog: Catalog) -> Bool {
  every part, quantity in @kit.parts {
    Int(part) < catalog.parts.size and @sets * quantity <= catalog.parts[part].stock
  }
}

pub fn Offer.standing(self) -> Standing { standing_of(@verdict, @sets > 0) }

pub fn Offer.open_questions(self, catalog: Catalog, car: Car) -> List<Question> {
  claim @verdict == :depends or result.is_empty()

  // A kit that waits on a detail has something to ask, unless all that it lacks is fitting data.
  claim if @verdict == :depends and is_honest(self, catalog, car) {
    result.is_empty() == every id, _ in @kit.parts {
      catalog.parts[id].listings.is_empty() or fit.verdict(catalog.parts[id].listings, car) == :fits
    }
  }

  if @verdict != :depends { return [] }
  var questions = Set<Question>()
  for part, _ in @kit.parts {
    invariant questions.is_empty() == every id, _ in @kit.parts {
      _rest.has(id)
        or catalog.parts[id].listings.is_empty()
        or fit.verdict(catalog.parts[id].listings, car) != :depends
    }

    questions.extend(fit.open_questions(catalog.parts[part].listings, car))
  }

  questions.keys()
}
