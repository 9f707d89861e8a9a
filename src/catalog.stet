// What the distributor knows about its parts.
import ./fit { Answer, Car, Listing, Name }
import ./names { Names }
import ./spelling { search_key }

pub type PartId = index of Catalog.parts

pub type Stock = Int where it >= 0
pub type Quantity = Int where it >= 1

// A quantity for each of some parts, by their keys, which still mean the same after a reload.
pub type Amounts = Map<Text, Quantity>

// One `replaced` part is replaced by all of `new_parts` together, and never the other way round.
pub data Notice { name: Text, replaced: PartId, new_parts: Map<PartId, Quantity> }

pub data Part {
  number: Text,  // as the catalog prints it
  key: Text,     // the number's `search_key`, which no other part has
  description: Text = "",
  description_key: Text = "",
  is_discontinued: Bool = false,
  stock: Stock = 0,  // less whatever is held
  listings: List<Listing> = [],
  notices: List<Frozen<Notice>> = [],  // each is a separate way to replace this part
}

// More may be held than there is, as when the stock has since been counted again.
pub fn Part.hold(edit self, quantity: Quantity) { @stock = max(@stock - quantity, 0) }

pub spec fn Part.is_printed_as(self, text: Str) -> Bool {
  @number == text and @key == search_key(text) and not @key.is_empty()
}

pub data Catalog {
  parts: List<Frozen<Part>> = [],  // shared, so that a copy with other stock is cheap
  ids_by_key: Map<Text, PartId> = Map(),
  names: Names = Names {},
  last_order: Int = 0,  // the largest number of a placed order
}

// A number's key leads to its own part and to no other.
pub spec fn Catalog.is_indexed(self) -> Bool {
  (every key, id in @ids_by_key { Int(id) < @parts.size and @parts[id].key == key })
    and every id: PartId, part in @parts { @ids_by_key.get(part.key) == id }
}

pub fn Catalog.find(self, key: Str) -> read Part? { @parts[try @ids_by_key.get(key)].value }

pub fn Catalog.gives(self, detail: Name, value: Name) -> Bool {
  @names.values.get(detail) is some(given) and given.has(value)
}

// A value that the catalog doesn't give may be one of its own under another name, so nothing can be
// judged by it.
pub fn Catalog.knows(self, detail: Name, answer: Answer) -> Bool {
  match answer {
    :exactly(value) => @gives(detail, value)
    :other_than(_) => true
  }
}

pub fn Catalog.knows_car(self, car: Car) -> Bool {
  car.answers.all((detail, answer) => @knows(detail, answer))
}

// Returns the catalog as if its stock were only what's left once these parts are set aside.
pub fn Catalog.without(self, held: Amounts) -> Catalog {
  claim result.is_left_of(self, held)

  var left = self
  for edit part in left.parts {
    if held.get(part.key) is some(quantity) { part.edit_value(it => it.hold(quantity)) }
  }

  left
}

pub spec fn Catalog.is_left_of(self, whole: Catalog, held: Amounts) -> Bool {
  identical(self, Catalog { ..whole, parts: @parts })
    and @parts.size == whole.parts.size
    and every at, part in whole.parts {
      @parts[at].stock == max(part.stock - (held.get(part.key) else 0), 0)
        and identical(@parts[at].value, Part { ..part.value, stock: @parts[at].stock })
    }
}
