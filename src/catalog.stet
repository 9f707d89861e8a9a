// What the distributor knows about its parts.
import ./fit { Listing }
import ./spelling { Spellings, search_key }

pub type PartId = index of Catalog.parts

pub type Stock = Int where it >= 0
pub type Quantity = Int where it >= 1

// One `replaced` part is replaced by all of `new_parts` together, and never the other way round.
pub data Notice { name: Text, replaced: PartId, new_parts: Map<PartId, Quantity> }

pub data Part {
  number: Text,  // as the catalog prints it
  key: Text,     // the number's `search_key`, which no other part has
  description: Text = "",
  description_key: Text = "",
  is_discontinued: Bool = false,
  stock: Stock = 0,
  listings: List<Listing> = [],
  notices: List<Frozen<Notice>> = [],  // each is a separate way to replace this part
}

pub spec fn Part.is_printed_as(self, text: Str) -> Bool {
  @number == text and @key == search_key(text) and not @key.is_empty()
}

pub data Catalog {
  parts: List<Part> = [],
  ids_by_key: Map<Text, PartId> = Map(),
  spellings: Spellings = Spellings.new(),
}

// A number's key leads to its own part and to no other.
pub spec fn Catalog.is_indexed(self) -> Bool {
  (every key, id in @ids_by_key { Int(id) < @parts.size and @parts[id].key == key })
    and every id: PartId, part in @parts { @ids_by_key.get(part.key) == id }
}
