// Finds parts by number or by vehicle, and separates them by whether they fit.
import ./catalog { Catalog, Part, PartId }
import ./fit { Car, Verdict }
import ./pattern { Closeness, Pattern }

// `closeness` is none for a part that wasn't found by its number.
pub data Hit { part: PartId, verdict: Verdict, closeness: Closeness? }

pub fn Hit.distance(self) -> Int {
  if @closeness is some(closeness) { Int(closeness) } else { Closeness.all.size }
}

// Returns the parts that fit, then those that depend on a detail, and then those that don't fit.
// If nothing is typed, that's every part listed for the car's vehicle.
pub fn find(catalog: Catalog, car: Car, typed: Str) -> List<Hit> {
  claim every hit in result {
    hit.verdict == fit.verdict(catalog.parts[hit.part].listings, car)
  }

  pattern = Pattern(typed)
  var hits = List<Hit>()
  for id: PartId, part in catalog.parts {
    closeness = if pattern.is_empty() { none } else { pattern.closeness(part.key) }
    is_hit = if pattern.is_empty() {
      is_listed_for_vehicle(part, car)
    } else {
      closeness is not none or pattern.is_in_description(part.description_key)
    }

    if is_hit {
      hits.push(Hit { part: id, verdict: fit.verdict(part.listings, car), closeness })
    }
  }

  hits.sort_by(hit => (Int(hit.verdict), hit.distance()))
  hits
}

fn is_listed_for_vehicle(part: Part, car: Car) -> Bool {
  not car.answers.has(fit.vehicle) or part.listings.any(listing => listing.allows_vehicle(car))
}
