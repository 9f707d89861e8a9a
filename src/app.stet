// The state of the interface, and what the clerk can do to it.
import ./catalog { Catalog }

// The state is copied at each key, so whatever is large is shared through a Frozen.
pub data App { catalog: Frozen<Catalog>, selected: Size = 0 }

pub fn App.new(take catalog: Catalog) -> App { App { catalog: Frozen.of(catalog) } }
