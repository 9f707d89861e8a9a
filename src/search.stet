// Finds parts by number or by vehicle, and separates them by whether they fit.
import ./catalog { Catalog, Part, PartId }
import ./fit { Car, Verdict }
import ./pattern { Closeness, Pattern }
import ./spelling { search_key }

// `closeness` is none for a part that wasn't found by its number.
pub data Hit { part: PartId, verdict: Verdict, closeness: Closeness? }

pub fn Hit.distance(self) -> Int {
  if @closeness is some(closeness) { Int(closeness) } else { Closeness.all.size }
}

// Returns the parts that fit, then those that depend on a detail, and then those that don't fit.
// If nothing is typed, that's every part listed for the car's vehicle.
pub fn find(catalog: Catalog, car: Car, typed: Str) -> List<Hit> {
  claim every hit in result {
    hit.verdict == fit.verdict(catalog.parts[hit.part].listings, car)
  }

  // Each part that matches is listed once, in its group, and no other part is.
  claim every id: PartId, part in catalog.parts {
    is_listed(result, id) == is_match(part, car, Pattern(typed))
  }

  claim every i in 0..result.size {
    every j in 0..i {
      result[j].part != result[i].part and Int(result[j].verdict) <= Int(result[i].verdict)
    }
  }

  // With no number typed, a part that might go on the car is only hidden if a vehicle is chosen and
  // the part has no fitting data.
  claim if Pattern(typed).is_empty() {
    every id: PartId, part in catalog.parts {
      if fit.verdict(part.listings, car) != :does_not_fit {
        is_listed(result, id) != (car.answers.has(fit.vehicle) and part.listings.is_empty())
      }
    }
  }

  // A number that's typed in full is an exact match, however it's punctuated and whatever the car.
  claim if not typed.has('?') and not typed.has('*') and not search_key(typed).is_empty() {
    every id: PartId, part in catalog.parts {
      if part.key == search_key(typed) {
        any hit in result { hit.part == id and hit.closeness == :exact }
      }
    }
  }

  // Whatever signs a number is printed with, typing it so finds it.
  claim every id: PartId, part in catalog.parts {
    if part.is_printed_as(typed) { is_listed(result, id) }
  }

  // If they include a ? or a *, it's the closest match, and no other number is as close.
  claim every hit in result {
    if catalog.parts[hit.part].is_printed_as(typed) and (typed.has('?') or typed.has('*')) {
      hit.closeness == :as_printed
    } else {
      hit.closeness != :as_printed or catalog.parts[hit.part].key == search_key(typed)
    }
  }

  pattern = Pattern(typed)
  var hits = List<Hit>()
  for id: PartId, part in catalog.parts {
    invariant every hit in hits {
      Int(hit.part) < Int(id)
        and is_match(catalog.parts[hit.part], car, pattern)
        and hit.closeness == closeness_of(catalog.parts[hit.part], pattern)
    }

    invariant every earlier: PartId, each in catalog.parts {
      if Int(earlier) < Int(id) and is_match(each, car, pattern) { is_listed(hits, earlier) }
    }

    invariant every i in 0..hits.size {
      every j in 0..i { hits[j].part != hits[i].part }
    }

    closeness = closeness_of(part, pattern)
    is_hit = if pattern.is_empty() {
      is_listed_for_vehicle(part, car)
    } else {
      closeness is not none or pattern.is_in_description(part.description_key)
    }

    if is_hit {
      hits.push(Hit { part: id, verdict: fit.verdict(part.listings, car), closeness })
    }
  }

  hits.sort_by(hit => (Int(hit.verdict), hit.distance()))
  hits
}

fn closeness_of(part: Part, pattern: Pattern) -> Closeness? {
  if pattern.is_empty() { none } else { pattern.closeness(part.number, part.key) }
}

fn is_listed_for_vehicle(part: Part, car: Car) -> Bool {
  not car.answers.has(fit.vehicle) or part.listings.any(listing => listing.allows_vehicle(car))
}

pub spec fn is_listed(hits: [Hit], id: PartId) -> Bool {
  any hit in hits { hit.part == id }
}

// A typed number finds a part whatever the car is.
spec fn is_match(part: Part, car: Car, pattern: Pattern) -> Bool {
  if not pattern.is_empty() {
    return pattern.closeness(part.number, part.key) is not none
      or pattern.is_in_description(part.description_key)
  }

  not car.answers.has(fit.vehicle) or any listing in part.listings { listing.allows_vehicle(car) }
}
