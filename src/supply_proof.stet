// Why `follow` leaves out no kit that's in stock.
//
// While it runs, each Contents that it has seen is either waiting or settled, which means that it
// was offered, or that every choice for one of its numbers has been seen too. Now take any kit that
// could be shipped. The opened number is on course for that kit, and whatever is on course and
// wasn't offered has a choice that's on course and nearer. So once nothing waits, it was offered.
part of supply

spec fn Contents.count(self, part: PartId) -> Int {
  claim result >= 0

  if @parts.find_where(entry => entry.0 == part) is some(at) { @parts[at].1 } else { 0 }
}

spec fn Contents.holds(self, kit: Kit) -> Bool {
  every part: PartId { @count(part) == count_of(kit.parts, part) }
}

spec fn Contents.describes(self, kit: Kit, kept: [PartId]) -> Bool {
  @holds(kit) and every part: PartId { @kept.has(part) == kept.has(part) }
}

// The count of `part` once `times` of a notice's old number are exchanged, if it was `had` before.
spec fn exchanged(notice: Notice, part: PartId, had: Int, times: Int) -> Int {
  (if part == notice.replaced { 0 } else { had }) + times * count_of(notice.new_parts, part)
}

spec fn is_followed(next: Draft, from: Draft, notice: Notice) -> Bool {
  had = from.kit.parts
  next.kept == from.kept and every part: PartId {
    count_of(next.kit.parts, part)
      == exchanged(notice, part, count_of(had, part), count_of(had, notice.replaced))
  }
}

spec fn Contents.follows(self, from: Contents, notice: Notice) -> Bool {
  (every part: PartId {
    @count(part) == exchanged(notice, part, from.count(part), from.count(notice.replaced))
  }) and every part: PartId { @kept.has(part) == from.kept.has(part) }
}

spec fn Contents.keeps(self, from: Contents, id: PartId) -> Bool {
  (every part: PartId { @count(part) == from.count(part) })
    and every part: PartId { @kept.has(part) == (from.kept.has(part) or part == id) }
}

spec fn Contents.is_final(self, catalog: Catalog) -> Bool {
  every id: PartId, part in catalog.parts {
    @count(id) == 0 or @kept.has(id) or part.notices.is_empty()
  }
}

spec fn Contents.is_decided(self, id: PartId, seen: Set<Contents>, catalog: Catalog) -> Bool {
  Int(id) < catalog.parts.size
    and @count(id) > 0
    and not @kept.has(id)
    and (every notice in catalog.parts[id].notices {
      any next in seen { next.follows(self, notice.value) }
    })
    and (catalog.parts[id].stock < @count(id) or any next in seen { next.keeps(self, id) })
}

spec fn Contents.is_settled(self, seen: Set<Contents>, offers: [Offer], catalog: Catalog) -> Bool {
  (@is_final(catalog) and any each in offers { @holds(each.kit) })
    or any id: PartId { @is_decided(id, seen, catalog) }
}

// How many of `part` these contents come to, by way of `route`.
spec fn Contents.count_after(self, route: [Frozen<Notice>], part: PartId) -> Int {
  claim result >= 0

  last = route.last() else return @count(part)
  earlier = route[..route.size - 1]
  exchanged(last.value, part, @count_after(earlier, part), @count_after(earlier, last.replaced))
}

// How many single parts are exchanged on the way.
spec fn Contents.distance(self, route: [Frozen<Notice>]) -> Int {
  claim result >= 0

  last = route.last() else return 0
  earlier = route[..route.size - 1]
  @distance(earlier) + @count_after(earlier, last.replaced)
}

spec fn Contents.is_on_course(self, wanted: Kit) -> Bool {
  (every part: PartId {
    @count_after(wanted.notices, part) == count_of(wanted.parts, part)
  }) and every notice in wanted.notices { not @kept.has(notice.replaced) }
}

proof fn starts_on_course(start: Contents, opened: PartId, route: [Frozen<Notice>]) {
  require every part: PartId {
    start.count(part) == if part == opened { 1 } else { 0 }
  }

  claim every part: PartId {
    start.count_after(route, part) == needed(opened, route, part)
  }

  if not route.is_empty() { starts_on_course(start, opened, route[..route.size - 1]) }
}

// Taking one of a route's notices early changes nothing about where the route ends.
proof fn follow_early(from: Contents, next: Contents, route: [Frozen<Notice>], at: Int) {
  require is_one_way(route), 0 <= at < route.size, next.follows(from, route[at].value)
  claim every part: PartId {
    next.count_after(route, part) == from.count_after(route, part)
  }

  claim next.distance(route) == from.distance(route) - from.count(route[at].replaced)

  earlier = route[..route.size - 1]
  if at < earlier.size {
    follow_early(from, next, earlier, at)
  } else {
    stays_ahead(from, next, earlier, route[at].value)
  }
}

// Until the route gets to that notice, the two differ by just what it exchanged.
proof fn stays_ahead(from: Contents, next: Contents, route: [Frozen<Notice>], notice: Notice) {
  require next.follows(from, notice), not notice.new_parts.has(notice.replaced)
  require every each in route {
    each.replaced != notice.replaced and not notice.new_parts.has(each.replaced)
  }

  claim every part: PartId {
    next.count_after(route, part)
      == from.count_after(route, part)
        + from.count(notice.replaced) * count_of(notice.new_parts, part)
        - if part == notice.replaced { from.count(part) } else { 0 }
  }

  claim next.distance(route) == from.distance(route)

  if not route.is_empty() { stays_ahead(from, next, route[..route.size - 1], notice) }
}

proof fn same_counts(from: Contents, next: Contents, route: [Frozen<Notice>]) {
  require every part: PartId { next.count(part) == from.count(part) }
  claim every part: PartId {
    next.count_after(route, part) == from.count_after(route, part)
  }

  claim next.distance(route) == from.distance(route)

  if not route.is_empty() { same_counts(from, next, route[..route.size - 1]) }
}

proof fn never_shrinks(from: Contents, route: [Frozen<Notice>], id: PartId) {
  require every each in route { each.replaced != id }
  claim from.count_after(route, id) >= from.count(id)

  if not route.is_empty() { never_shrinks(from, route[..route.size - 1], id) }
}

proof fn nothing_to_replace(from: Contents, route: [Frozen<Notice>]) {
  require every each in route { from.count(each.replaced) == 0 }
  claim every part: PartId { from.count_after(route, part) == from.count(part) }

  if not route.is_empty() { nothing_to_replace(from, route[..route.size - 1]) }
}

proof fn gets_there(
  from: Contents,
  wanted: Kit,
  seen: Set<Contents>,
  offers: [Offer],
  catalog: Catalog,
) {
  require every each in seen { each.is_settled(seen, offers, catalog) }
  require seen.has(from), from.is_on_course(wanted), can_ship(wanted, catalog)
  claim is_offered(wanted, offers)
  decreases (from.distance(wanted.notices), wanted.parts.keys().count(id => not from.kept.has(id)))

  route = wanted.notices
  prove every id: PartId {
    if from.is_decided(id, seen, catalog) { is_offered(wanted, offers) }
  } by {
    if route.find_where(each => each.replaced == id) is some(at) {
      prove every next in seen {
        if next.follows(from, route[at].value) { is_offered(wanted, offers) }
      } by {
        follow_early(from, next, route, at)
        gets_there(next, wanted, seen, offers, catalog)
      }
    } else {
      never_shrinks(from, route, id)
      prove wanted.parts.has(id)
      prove every next in seen {
        if next.keeps(from, id) { is_offered(wanted, offers) }
      } by {
        same_counts(from, next, route)

        gets_there(next, wanted, seen, offers, catalog)
      }
    }
  }

  if from.is_final(catalog) { nothing_to_replace(from, route) }
}

spec fn Agenda.has_seen(self, draft: Draft) -> Bool {
  any each in @seen { each.describes(draft.kit, draft.kept) }
}

spec fn Agenda.has_waiting(self, contents: Contents) -> Bool {
  any each in @drafts.items() { contents.describes(each.draft.kit, each.draft.kept) }
}

// Nothing was taken off, and whatever is newly seen is waiting.
spec fn Agenda.grew_from(self, earlier: Agenda) -> Bool {
  (every each in earlier.seen { @seen.has(each) })
    and (every each: Contents {
      if earlier.has_waiting(each) { @has_waiting(each) }
    })
    and every each in @seen { earlier.seen.has(each) or @has_waiting(each) }
}

// Only `draft` was taken off.
spec fn Agenda.is_without(self, earlier: Agenda, draft: Draft) -> Bool {
  identical(@seen, earlier.seen) and every each: Contents {
    if earlier.has_waiting(each) { @has_waiting(each) or each.describes(draft.kit, draft.kept) }
  }
}

spec fn Agenda.loses_nothing(self, offers: [Offer], catalog: Catalog) -> Bool {
  opaque
  every each in @seen {
    @has_waiting(each) or each.is_settled(@seen, offers, catalog)
  }
}

spec fn Decision.has_followed(self, draft: Draft, notice: Notice) -> Bool {
  (any choice in @choices { is_followed(choice, draft, notice) })
    or any each in @passed_over { is_followed(each, draft, notice) }
}

// It has each of the number's notices, and the number itself if there's enough in stock.
spec fn Decision.is_thorough(self, draft: Draft, id: PartId, catalog: Catalog) -> Bool {
  Int(id) < catalog.parts.size
    and (every notice in catalog.parts[id].notices { @has_followed(draft, notice.value) })
    and (catalog.parts[id].stock < count_of(draft.kit.parts, id) or any choice in @choices {
      identical(choice.kit, draft.kit) and choice.kept == draft.kept + [id]
    })
}

spec fn Agenda.has_seen_all(self, decision: Decision) -> Bool {
  (every choice in decision.choices { @has_seen(choice) })
    and every each in decision.passed_over { @has_seen(each) }
}

proof fn after_offer(
  earlier: Agenda,
  agenda: Agenda,
  draft: Draft,
  had: [Offer],
  made: Offer,
  catalog: Catalog,
) {
  require earlier.loses_nothing(had, catalog), agenda.is_without(earlier, draft)
  require draft.is_final(catalog), identical(made.kit, draft.kit)
  claim agenda.loses_nothing(had + [made], catalog)
}

proof fn is_now_decided(
  contents: Contents,
  agenda: Agenda,
  draft: Draft,
  id: PartId,
  decision: Decision,
  catalog: Catalog,
) {
  require contents.describes(draft.kit, draft.kept), draft.kit.parts.has(id), not draft.kept.has(id)
  require decision.is_thorough(draft, id, catalog), agenda.has_seen_all(decision)
  claim contents.is_decided(id, agenda.seen, catalog)

  prove every notice in catalog.parts[id].notices {
    any next in agenda.seen { next.follows(contents, notice.value) }
  } by {
    prove every choice: Draft {
      if is_followed(choice, draft, notice.value) and agenda.has_seen(choice) {
        any next in agenda.seen { next.follows(contents, notice.value) }
      }
    }
  }
}

proof fn stays_settled(
  contents: Contents,
  seen: Set<Contents>,
  more: Set<Contents>,
  offers: [Offer],
  catalog: Catalog,
) {
  require every each in seen { more.has(each) }
  claim if contents.is_settled(seen, offers, catalog) { contents.is_settled(more, offers, catalog) }
}

proof fn after_decision(
  earlier: Agenda,
  taken: Agenda,
  agenda: Agenda,
  draft: Draft,
  id: PartId,
  decision: Decision,
  offers: [Offer],
  catalog: Catalog,
) {
  require earlier.loses_nothing(offers, catalog),
    taken.is_without(earlier, draft),
    agenda.grew_from(taken)
  require draft.kit.parts.has(id), not draft.kept.has(id)
  require decision.is_thorough(draft, id, catalog), agenda.has_seen_all(decision)
  claim agenda.loses_nothing(offers, catalog)

  prove every each in agenda.seen {
    agenda.has_waiting(each) or each.is_settled(agenda.seen, offers, catalog)
  } by {
    if each.describes(draft.kit, draft.kept) {
      is_now_decided(each, agenda, draft, id, decision, catalog)
    } else {
      stays_settled(each, earlier.seen, agenda.seen, offers, catalog)
    }
  }
}

proof fn all_are_offered(agenda: Agenda, start: Draft, offers: [Offer], catalog: Catalog) {
  require agenda.loses_nothing(offers, catalog), agenda.drafts.items().is_empty()
  require start.kit.notices.is_empty(), start.kept.is_empty(), agenda.has_seen(start)
  claim every wanted: Kit {
    if wanted.opened == start.kit.opened and can_ship(wanted, catalog) {
      is_offered(wanted, offers)
    }
  } by {
    prove every each in agenda.seen {
      if each.describes(start.kit, start.kept) { is_offered(wanted, offers) }
    } by {
      starts_on_course(each, start.kit.opened, wanted.notices)
      gets_there(each, wanted, agenda.seen, offers, catalog)
    }
  }
}

// The rest is for another claim: a number that no notice replaces is only offered as itself.
spec fn is_as_opened(kit: Kit, catalog: Catalog) -> Bool {
  (any part in catalog.parts {
    any notice in part.notices { notice.replaced == kit.opened }
  }) or every id, _ in kit.parts { id == kit.opened }
}

// A kit's first notice could only have replaced the opened number.
proof fn stays_as_opened(kit: Kit, catalog: Catalog) {
  require comes_from(kit, catalog, kit.opened)
  claim is_as_opened(kit, catalog)

  prove if not kit.notices.is_empty() { kit.notices[0].replaced == kit.opened }
}
