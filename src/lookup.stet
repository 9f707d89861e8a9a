// One caller's search: what they've said, and the parts that it finds.
import ./catalog { Catalog, PartId }
import ./fit { Car }
import ./offer
import ./search { Hit }
import ./supply { Supply }
import ./tally { Tally }

pub data Opened { part: PartId, supply: Frozen<Supply>, tally: Tally }

// The interface copies its state at each key, so whatever is large is shared through a Frozen.
pub type Lookup {
  pub readonly catalog: Frozen<Catalog>,
  pub readonly car: Car,
  pub readonly typed: Text,
  pub readonly hits: Frozen<List<Hit>>,
  pub readonly opened: Opened? = none,
  pub readonly tallies: Frozen<Map<PartId, Tally>>,  // for the numbers that have been on the screen
}
  // No part is judged by a vehicle or a value that the catalog doesn't name.
  claim every detail, answer in @car.answers {
    if answer is :exactly(value) { @catalog.gives(detail, value) }
  }

  // No result is left over from an earlier car or catalog.
  claim every hit in @hits.value {
    Int(hit.part) < @catalog.parts.size
      and hit.verdict == fit.verdict(@catalog.parts[hit.part].listings, @car)
  }
  claim if @opened is some(page) {
    every each in page.supply.offers { offer.is_honest(each, @catalog.value, @car) }
  }

  // Nothing is added or dropped, so all that's claimed of `find` and `follow` holds here too.
  claim @hits.value == search.find(@catalog.value, @car, @typed)
  claim if @opened is some(page) {
    identical(page.supply.value, supply.follow(@catalog.value, @car, page.part))
  }

  // The offers on a page are those of its own number.
  claim if @opened is some(page) {
    every each in page.supply.offers { each.kit.opened == page.part }
  }

  // The list and the page have the same tally for a number, and it's that of the page's offers for
  // this car and this stock.
  claim every id, counted in @tallies.value { counted == tally_for(@catalog.value, @car, id) }
  claim if @opened is some(page) {
    page.tally == tally_for(@catalog.value, @car, page.part)
      and page.tally == tally.of(@catalog.value, page.supply.value)
  }

  // The page's figure is never less than one of its offers that can ship today.
  claim if @opened is some(page) {
    every each in page.supply.offers { each.standing() != :ready or each.sets <= page.tally.sets }
  }

fn tally_for(catalog: Catalog, car: Car, part: PartId) -> Tally {
  tally.of(catalog, supply.follow(catalog, car, part))
}

pub fn Lookup.new(take catalog: Frozen<Catalog>, take car: Car, take typed: Text) -> Lookup {
  require catalog.knows_car(car)
  claim identical(result.catalog, catalog) and identical(result.car, car) and result.typed == typed
  claim result.opened is none

  hits = Frozen.of(search.find(catalog.value, car, typed))
  Lookup { catalog, car, typed, hits, tallies: Frozen.of(Map()) }
}

// The tallies don't depend on what's typed, so they're kept.
pub fn Lookup.search(edit self, take typed: Text) {
  claim identical(@catalog, old @catalog) and identical(@car, old @car) and @typed == typed
  claim @opened is none

  self = Lookup { ..Lookup(@catalog, @car, typed), tallies: @tallies }
}

// This takes as long as opening the number does.
pub fn Lookup.count(edit self, part: PartId) {
  claim @tallies.has(part)

  counted = tally_for(@catalog.value, @car, part)
  @tallies.edit_value(it => { it[part] = counted })
}

pub fn Lookup.open(edit self, part: PartId) {
  claim @opened?.part == part
  claim identical(@catalog, old @catalog) and identical(@car, old @car) and @typed == old @typed

  found = supply.follow(@catalog.value, @car, part)
  @opened = Opened { part, tally: tally.of(@catalog.value, found), supply: Frozen.of(found) }
}

pub fn Lookup.close(edit self) { @opened = none }
