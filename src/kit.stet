// The parts that together stand in for one number, and how many such sets are in stock.
import ./catalog { Catalog, Notice, PartId, Quantity, Stock }

// `parts` is what one of `opened` has become by following `notices` in order.
pub type Kit {
  pub readonly opened: PartId,
  pub readonly notices: List<Frozen<Notice>>,
  pub readonly parts: Map<PartId, Quantity>,
}
  // Each notice was entered by its old number, and each part came from a notice's new numbers.
  claim every at, notice in @notices { is_reached(@opened, @notices[..at], notice.replaced) }
  claim every part, _ in @parts { is_reached(@opened, @notices, part) }

  // The kit is whole: it has every part that its notices call for, in the quantity that they give.
  claim every part: PartId { count_of(@parts, part) == needed(@opened, @notices, part) }

spec fn is_reached(opened: PartId, notices: [Frozen<Notice>], part: PartId) -> Bool {
  part == opened or any notice in notices { notice.new_parts.has(part) }
}

pub spec fn count_of(parts: Map<PartId, Quantity>, part: PartId) -> Int { parts.get(part) else 0 }

// How many of `part` one of `opened` comes to.
pub spec fn needed(opened: PartId, notices: [Frozen<Notice>], part: PartId) -> Int {
  last = notices.last() else return if part == opened { 1 } else { 0 }
  earlier = notices[..notices.size - 1]
  (if part == last.replaced { 0 } else { needed(opened, earlier, part) })
    + needed(opened, earlier, last.replaced) * count_of(last.new_parts, part)
}

pub fn Kit.new(opened: PartId) -> Kit {
  claim result.opened == opened and result.notices.is_empty()
  claim every part: PartId {
    count_of(result.parts, part) == if part == opened { 1 } else { 0 }
  }

  Kit { opened, notices: [], parts: Map.of_pairs([(opened, 1)]) }
}

// Returns the kit with all of its `notice.replaced` exchanged for the new parts, or none if a
// quantity would be too large to count.
pub fn Kit.following(take self, notice: Frozen<Notice>) -> Kit? {
  require @parts.has(notice.replaced)

  claim if result is some(next) {
    next.opened == @opened and identical(next.notices, @notices + [notice])
  }

  // Quantities multiply along a chain, and add up where two branches need the same part.
  claim if result is some(next) {
    every part: PartId {
      count_of(next.parts, part)
        == (if part == notice.replaced { 0 } else { count_of(@parts, part) })
          + count_of(@parts, notice.replaced) * count_of(notice.new_parts, part)
    }
  }

  times = @parts[notice.replaced]
  var parts = take @parts, notices = take @notices
  _ = parts.swap_remove(notice.replaced)
  for part, each in notice.new_parts {
    added = try each.checked_mul(times)
    parts[part] = try added.checked_add(parts.get(part) else 0)
  }

  notices.push(notice)
  Kit { opened: @opened, notices, parts }
}

// Returns what `opened` becomes by these notices, or none if a quantity would be too large to
// count.
pub fn Kit.along(opened: PartId, notices: [Frozen<Notice>]) -> Kit? {
  claim if result is some(kit) { kit.opened == opened and identical(kit.notices[..], notices) }

  var kit = Kit(opened)
  for notice in notices { kit = try kit.following(notice) }

  kit
}

pub fn Kit.complete_sets(self, catalog: Catalog) -> Int {
  // There's enough of every part for that many sets, and too little of some part for one more.
  claim result >= 0
  claim every part, quantity in @parts { result * quantity <= catalog.parts[part].stock }
  claim any part, quantity in @parts { (result + 1) * quantity > catalog.parts[part].stock }

  @parts.map((part, quantity) => sets_from(catalog.parts[part].stock, quantity)).min()
    else panic("a notice has at least one new part")
}

pub fn sets_from(stock: Stock, quantity: Quantity) -> Int {
  claim result >= 0
  claim every sets: Int { (sets <= result) == (sets * quantity <= stock) }

  stock / quantity
}

// A kit in which the numbers in `kept` will be shipped as they are, and the rest are undecided.
pub data Draft { kit: Kit, kept: List<PartId> = [] }

pub spec fn Draft.is_final(self, catalog: Catalog) -> Bool {
  every id: PartId, part in catalog.parts {
    not @kit.parts.has(id) or @kept.has(id) or part.notices.is_empty()
  }
}
