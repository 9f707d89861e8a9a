// What the distributor knows about its parts.
import ./fit { Listing }
import ./spelling { Spellings }

pub type PartId = index of Catalog.parts

pub type Stock = Int where it >= 0

pub data Part {
  number: Text,  // as the catalog prints it
  key: Text,     // the number's `search_key`, which no other part has
  description: Text = "",
  description_key: Text = "",
  is_discontinued: Bool = false,
  stock: Stock = 0,
  listings: List<Listing> = [],
}

pub data Catalog {
  parts: List<Part> = [],
  ids_by_key: Map<Text, PartId> = Map(),
  spellings: Spellings = Spellings.new(),
}
