// Follows a number through its replacement notices to every kit that could be shipped for it.
//
// Each number in a kit is either shipped as it is or replaced by one of its notices, so the choices
// multiply. They're tried in order of the best that they could lead to, and so if there are too
// many to list, it's the worst that are left out. But shared parts or a loop can make a kit look
// better than it is, and then the search may run out of steps before it gets to a good one. So the
// number's own notices are also tried just as they're written, outside the search.
part supply_proof

import ./catalog { Catalog, Notice, PartId, Quantity }
import ./fit { Car }
import ./kit { Draft, Kit, count_of, needed }
import ./offer { Offer, Standing }
import ./survey { Survey }

const max_offers = 100
const max_steps = 20_000

// The offers are alternatives that may draw on the same stock, so their sets don't add up.
//
// It `is_tangled` if a notice that leads back to a replaced number would have given a kit that the
// search hadn't seen. That takes a loop, though it may just be two parts of one kit that stand in
// for each other.
pub data Supply { offers: List<Offer>, is_complete: Bool, is_tangled: Bool }

pub fn follow(catalog: Catalog, car: Car, opened: PartId) -> Supply {
  claim every each in result.offers { offer.is_honest(each, catalog, car) }
  claim every each in result.offers { comes_from(each.kit, catalog, opened) }

  // Whoever asks for the newest number is never handed an older one.
  claim if (every part in catalog.parts {
    every notice in part.notices { notice.replaced != opened }
  }) {
    every each in result.offers {
      every id, _ in each.kit.parts { id == opened }
    }
  }

  // No kit that's in stock is left out, unless the list says that it was cut short.
  claim if result.is_complete and not result.is_tangled {
    every wanted: Kit {
      if wanted.opened == opened and can_ship(wanted, catalog) { is_offered(wanted, result.offers) }
    }
  }

  // That always applies to a number that has no notices.
  claim if is_newest(catalog, opened) { result.is_complete and not result.is_tangled }

  // However the search goes, if one of the number's own notices can ship, so can the first offer.
  claim if has_plain_replacement(catalog, car, opened) {
    not result.offers.is_empty() and result.offers[0].standing() == :ready
  }

  survey = Survey(catalog, car, opened)
  first = Draft { kit: Kit(opened) }
  spec start = first
  var agenda = Agenda {}, offers = List<Offer>(), has_overflowed = false, steps = 0
  agenda.add(survey, first)
  while offers.size < max_offers and steps < max_steps {
    invariant agenda.comes_from(catalog, opened)
    invariant every each in offers {
      offer.is_honest(each, catalog, car) and comes_from(each.kit, catalog, opened)
    }

    invariant agenda.has_seen(start)
    invariant agenda.is_tangled or has_overflowed or agenda.loses_nothing(offers, catalog)
    invariant if is_newest(catalog, opened) {
      not agenda.is_tangled
        and not has_overflowed
        and steps == offers.size
        and steps + agenda.drafts.items().size == 1
        and every each in agenda.drafts.items() { each.draft.kit.notices.is_empty() }
    }

    steps += 1
    spec earlier = agenda
    spec is_sound = not agenda.is_tangled and not has_overflowed
    draft = agenda.next() else break

    // The proof only just passes without this.
    prove comes_from(draft.kit, catalog, opened) and agenda.comes_from(catalog, opened)
    part = survey.next_to_decide(draft) else {
      spec finished = draft
      made = Offer(catalog, car, draft.kit)
      proof if is_sound {
        after_offer(earlier, agenda, finished, offers, made, catalog)
      }

      offers.push(made)
      continue
    }

    spec undecided = draft
    decision = decide(survey, draft, part)
    has_overflowed = has_overflowed or decision.is_too_large
    spec taken = agenda
    spec decided = decision
    agenda.add_choices(survey, decision)
    proof if not agenda.is_tangled and not has_overflowed {
      after_decision(earlier, taken, agenda, undecided, part, decided, offers, catalog)
    }
  }

  is_complete = agenda.is_finished() and not has_overflowed
  proof if is_complete and not agenda.is_tangled { all_are_offered(agenda, start, offers, catalog) }

  add_plain_replacements(edit offers, catalog, car, opened)
  offers.sort_by(each => (Int(each.standing()), each.kit.notices.size, -each.sets))
  if not is_complete { offers.truncate(max_offers) }
  prove every each in offers { is_as_opened(each.kit, catalog) } by {
    stays_as_opened(each.kit, catalog)
  }

  Supply { offers, is_complete, is_tangled: agenda.is_tangled }
}

// Adds each of the number's own notices that can ship as it's written, unless it's already offered.
fn add_plain_replacements(edit offers: List<Offer>, catalog: Catalog, car: Car, opened: PartId) {
  proved require every each in offers {
    offer.is_honest(each, catalog, car) and comes_from(each.kit, catalog, opened)
  }

  claim every each in offers {
    offer.is_honest(each, catalog, car) and comes_from(each.kit, catalog, opened)
  }

  claim offers.size >= old offers.size
    and every at, each in old offers { identical(offers[at], each) }
  claim if has_plain_replacement(catalog, car, opened) {
    any each in offers { each.standing() == :ready }
  }

  var ready = Set<Contents>()
  for each in offers {
    if each.standing() == :ready { _ = ready.add(Contents(each.kit, [])) }
  }

  notices = catalog.parts[opened].notices
  for at, notice in notices {
    invariant ready.is_empty() or any each in offers { each.standing() == :ready }
    invariant not ready.is_empty()
      or every each in notices[..at] { not is_ready(each.new_parts, catalog, car) }

    kit = Kit(opened).following(notice) else panic("one notice's quantities can be counted")
    prove every id: PartId { count_of(kit.parts, id) == count_of(notice.new_parts, id) }
    plain = Offer(catalog, car, kit)
    if plain.standing() == :ready and ready.add(Contents(plain.kit, [])) { offers.push(plain) }
  }
}

spec fn is_newest(catalog: Catalog, id: PartId) -> Bool {
  Int(id) < catalog.parts.size and catalog.parts[id].notices.is_empty()
}

spec fn has_plain_replacement(catalog: Catalog, car: Car, id: PartId) -> Bool {
  Int(id) < catalog.parts.size
    and any notice in catalog.parts[id].notices { is_ready(notice.new_parts, catalog, car) }
}

spec fn is_ready(parts: Map<PartId, Quantity>, catalog: Catalog, car: Car) -> Bool {
  every id, quantity in parts {
    Int(id) < catalog.parts.size
      and quantity <= catalog.parts[id].stock
      and fit.verdict(catalog.parts[id].listings, car) == :fits
  }
}

// A Kit's own claims add that each of those notices was followed from its old number.
spec fn comes_from(kit: Kit, catalog: Catalog, opened: PartId) -> Bool {
  kit.opened == opened and every notice in kit.notices {
    any part in catalog.parts { part.notices.has(notice) }
  }
}

// The kit follows the catalog's notices, and there's enough of each of its parts for one set.
spec fn can_ship(kit: Kit, catalog: Catalog) -> Bool {
  is_one_way(kit.notices)
    and (every notice in kit.notices {
      Int(notice.replaced) < catalog.parts.size
        and any listed in catalog.parts[notice.replaced].notices { identical(listed, notice) }
    })
    and every id, quantity in kit.parts {
      Int(id) < catalog.parts.size and quantity <= catalog.parts[id].stock
    }
}

// Once a number has been replaced, it isn't brought back or replaced again.
spec fn is_one_way(route: [Frozen<Notice>]) -> Bool {
  every i in 0..route.size {
    every j in i..route.size {
      not route[j].new_parts.has(route[i].replaced)
        and (i == j or route[i].replaced != route[j].replaced)
    }
  }
}

spec fn is_offered(kit: Kit, offers: [Offer]) -> Bool {
  any each in offers {
    every id: PartId { count_of(each.kit.parts, id) == count_of(kit.parts, id) }
  }
}

// What a draft has come to, by whatever route.
data Contents { parts: List<(PartId, Quantity)>, kept: List<PartId> }

fn Contents.new(kit: Kit, kept: [PartId]) -> Contents {
  claim result.describes(kit, kept)

  Contents { parts: kit.parts.map((id, quantity) => (id, quantity)).sorted(), kept: kept.sorted() }
}

// A draft on the agenda, with the best standing that it could end up with.
type Waiting { draft: Draft, outlook: Standing, serial: Size }

// Of equally promising drafts the newest goes first, so that one is finished before others begin.
fn goes_first(a: Waiting, b: Waiting) -> Bool {
  (Int(a.outlook), -a.serial) < (Int(b.outlook), -b.serial)
}

// The drafts that are still to be worked on.
//
// Several routes can lead to the same contents. The later ones are `repeats`, which only matter in
// a tangle, where a notice that would take one route round a loop may be open to another.
type Agenda {
  drafts: Heap<Waiting> = Heap(),
  repeats: Heap<Waiting> = Heap(),
  seen: Set<Contents> = Set(),
  is_tangled: Bool = false,
  serial: Size = 0,
}

spec fn Agenda.comes_from(self, catalog: Catalog, opened: PartId) -> Bool {
  (every each in @drafts.items() { comes_from(each.draft.kit, catalog, opened) })
    and every each in @repeats.items() { comes_from(each.draft.kit, catalog, opened) }
}

fn Agenda.add(edit self, survey: Survey, take draft: Draft) {
  claim @grew_from(old self) and @has_seen(draft) and @is_tangled == old @is_tangled

  @serial += 1
  outlook = survey.outlook(draft)
  if @seen.add(Contents(draft.kit, draft.kept)) {
    @drafts.push(Waiting { draft, outlook, serial: @serial }, goes_first)
  } else if survey.next_to_decide(draft) is not none {
    @repeats.push(Waiting { draft, outlook, serial: @serial }, goes_first)
  }
}

fn Agenda.add_choices(edit self, survey: Survey, take decision: Decision) {
  claim @grew_from(old self)
  claim every opened: PartId {
    if (old self).comes_from(survey.catalog, opened)
        and (every choice in decision.choices { comes_from(choice.kit, survey.catalog, opened) }) {
      @comes_from(survey.catalog, opened)
    }
  }

  claim @is_tangled or (not old @is_tangled and @has_seen_all(decision))

  if decision.passed_over.any(each => not @seen.has(Contents(each.kit, each.kept))) {
    @is_tangled = true
  }

  for choice in take decision.choices { @add(survey, choice) }
}

fn Agenda.next(edit self) -> Draft? {
  claim @is_tangled == old @is_tangled and identical(@seen, old @seen)
  claim if result is some(draft) {
    @is_without(old self, draft)
  } else {
    identical(@drafts.items(), old @drafts.items())
  }

  popped = if @drafts.is_empty() and @is_tangled {
    @repeats.pop(goes_first)
  } else {
    @drafts.pop(goes_first)
  }

  waiting = try popped
  waiting.draft
}

fn Agenda.is_finished(self) -> Bool {
  @drafts.is_empty() and (@repeats.is_empty() or not @is_tangled)
}

// Each way to deal with one number in a draft.
type Decision {
  choices: List<Draft> = [],
  // What each notice that leads back to a replaced number would have made of the draft.
  passed_over: List<Draft> = [],
  is_too_large: Bool = false,
}

fn decide(survey: Survey, take draft: Draft, id: PartId) -> Decision {
  claim if comes_from(draft.kit, survey.catalog, draft.kit.opened) {
    every choice in result.choices { comes_from(choice.kit, survey.catalog, draft.kit.opened) }
  }

  claim result.is_too_large or result.is_thorough(draft, id, survey.catalog)

  part = survey.catalog.parts[id]
  is_in_stock = part.stock >= draft.kit.parts[id]

  // Along a plain chain the kit is handed on, since copying its notices at each link is slow.
  if part.notices is [only] and not is_in_stock and not survey.has_any_loop {
    Draft { kit, kept } = take draft
    next = kit.following(only) else return Decision { is_too_large: true }
    var only_way = Decision {}
    only_way.choices.push(Draft { kit: next, kept })
    return only_way
  }

  var decision = Decision {}
  for at, notice in reverse part.notices {
    invariant decision.is_too_large
      or every each in part.notices[at..] { decision.has_followed(draft, each.value) }

    var next = draft.kit.following(notice)
    if next is some(kit) and leads_back(draft.kit, notice.value) {
      decision.passed_over.push(Draft { kit, kept: draft.kept })
      route = route_through(draft.kit, notice) else continue
      next = Kit.along(draft.kit.opened, route)
    }

    if next is some(kit) {
      decision.choices.push(Draft { kit, kept: draft.kept })
    } else {
      decision.is_too_large = true
    }
  }

  // A number that's out of stock is still listed if the trail ends there, or turns back.
  is_end = decision.choices.is_empty() and not decision.is_too_large
  if is_in_stock or is_end or survey.closes_loop(id) {
    decision.choices.push(Draft { kit: draft.kit, kept: draft.kept + [id] })
  }

  decision
}

// Notices can form a loop, as when two numbers are each said to replace the other.
fn leads_back(kit: Kit, notice: Notice) -> Bool {
  kit.notices.any(earlier => notice.new_parts.has(earlier.replaced))
}

// A notice may only lead back because another branch of the kit got there first. This puts it ahead
// of the notices that replace what it brings in, or returns none if it really does go round.
fn route_through(kit: Kit, notice: Frozen<Notice>) -> List<Frozen<Notice>>? {
  claim if result is some(route) {
    every each in route {
      identical(each, notice) or any earlier in kit.notices { identical(each, earlier) }
    }
  }

  var brought = Set.of(notice.new_parts.keys()), later = List<Frozen<Notice>>()
  for each in kit.notices {
    if not brought.has(each.replaced) { continue }
    brought.extend(each.new_parts.keys())
    later.push(each)
  }

  if brought.has(notice.replaced) { return none }
  kit.notices.filter(each => not brought.has(each.replaced)) + [notice] + later
}
