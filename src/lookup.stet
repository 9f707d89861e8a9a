// One caller's search: what they've said, and the parts that it finds.
import ./catalog { Catalog }
import ./fit { Car }
import ./search { Hit }

// The interface copies its state at each key, so whatever is large is shared through a Frozen.
pub type Lookup {
  pub readonly catalog: Frozen<Catalog>,
  pub readonly car: Car,
  pub readonly typed: Text,
  pub readonly hits: Frozen<List<Hit>>,
}
  // No result is left over from an earlier car or catalog.
  claim every hit in @hits.value {
    Int(hit.part) < @catalog.parts.size
      and hit.verdict == fit.verdict(@catalog.parts[hit.part].listings, @car)
  }

pub fn Lookup.new(take catalog: Frozen<Catalog>, take car: Car, take typed: Text) -> Lookup {
  hits = Frozen.of(search.find(catalog.value, car, typed))
  Lookup { catalog, car, typed, hits }
}
