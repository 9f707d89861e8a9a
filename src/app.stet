// The state of the interface, and what the clerk can do to it.
import ./catalog { Catalog }
import ./fit { Car }
import ./lookup { Lookup }
import ./search { Hit }

pub data App {
  lookup: Lookup,
  selected: Size = 0,  // a position in the lookup's hits
  is_typing: Bool = false,
}

pub fn App.new(take catalog: Catalog) -> App {
  App { lookup: Lookup(Frozen.of(catalog), Car {}, "") }
}

pub fn App.selected_hit(self) -> Hit? { @lookup.hits.get(@selected) }

// Selects the closest number, in whichever group, so that Enter doesn't open a mere look-alike.
pub fn App.search(edit self, typed: Str) {
  @lookup = Lookup(@lookup.catalog, @lookup.car, typed)
  @selected = @lookup.hits.find_min_by(hit => hit.distance()) else 0
}

pub fn App.select_next_group(edit self) {
  current = @selected_hit() else return
  @selected = @lookup.hits.find_where(hit => Int(hit.verdict) > Int(current.verdict)) else 0
}
