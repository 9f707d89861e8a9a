// The lines that a caller has asked for, until they're placed.
import ./catalog { Amounts, Catalog, Part, PartId, Quantity }
import ./kit { Kit }

// A line outlasts the catalog that it came from, so it knows each number by its key.
pub data Line { opened: Text, parts: Amounts, sets: Quantity, notices: Frozen<List<Followed>> }
pub data Followed { name: Text, replaced: Text, new_parts: Amounts }

pub data Label { number: Text, description: Text }

// `labels` has each number as it was when it was ordered, in case it leaves the catalog.
pub type Order { pub readonly lines: List<Line>, labels: Map<Text, Label> }

pub fn Order.new() -> Order { Order { lines: [], labels: Map() } }

// How many of a part all the lines need.
pub spec fn Order.needs(self, key: Text) -> Int { need_of(@lines, key) }

spec fn need_of(lines: [Line], key: Text) -> Int {
  lines.sum(line => line.sets * (line.parts.get(key) else 0))
}

pub fn by_key(catalog: Catalog, parts: Map<PartId, Quantity>) -> Amounts {
  claim if catalog.is_indexed() {
    every id, quantity in parts { result.get(catalog.parts[id].key) == quantity }
  }

  claim every key, _ in result {
    any id, _ in parts { catalog.parts[id].key == key }
  }

  var amounts = Amounts()
  for id, quantity in parts { amounts[catalog.parts[id].key] = quantity }
  amounts
}

fn Line.new(catalog: Catalog, kit: Kit, sets: Quantity) -> Line {
  notices = kit.notices.map(notice => Followed {
    name: notice.name,
    replaced: catalog.parts[notice.replaced].key,
    new_parts: by_key(catalog, notice.new_parts),
  })

  opened = catalog.parts[kit.opened].key
  Line { opened, parts: by_key(catalog, kit.parts), sets, notices: Frozen.of(notices) }
}

pub fn Order.add(edit self, catalog: Catalog, kit: Kit, sets: Quantity) {
  claim every key: Text {
    @needs(key) == (old self).needs(key) + sets * (by_key(catalog, kit.parts).get(key) else 0)
  }

  claim @lines.size >= old @lines.size and every at, line in old @lines {
    @lines[at].opened == line.opened and @lines[at].parts == line.parts
  }

  for id in kit.parts.keys() + [kit.opened] {
    @labels[catalog.parts[id].key] = label_of(catalog.parts[id])
  }

  line = Line(catalog, kit, sets)
  if @lines.find_where(each => each.opened == line.opened and each.parts == line.parts)
      is some(at) {
    // The line's own notices may have gone, and these lead to the same parts.
    @lines[at] = Line { ..line, sets: @lines[at].sets + sets }
  } else {
    @lines.push(line)
  }
}

pub fn Order.remove(edit self, at: Size) {
  claim identical(@lines[..], (old @lines)[..at] + (old @lines)[at + 1..])

  _ = @lines.remove(at)
}

fn label_of(part: Part) -> Label { Label { number: part.number, description: part.description } }

pub fn Order.label(self, catalog: Catalog, key: Str) -> Label {
  if catalog.find(key) is some(part) { label_of(part) } else { @labels[key] }
}

// No total can overflow, since it was all in stock when it last grew.
pub fn Order.totals(self) -> Amounts {
  claim every key: Text { (result.get(key) else 0) == @needs(key) }

  var totals = Amounts()
  for line in @lines {
    for key, quantity in line.parts {
      totals[key] = line.sets * quantity + (totals.get(key) else 0)
    }
  }

  totals
}

// Each part's key and total, in the catalog's order, and then those that have left it.
pub fn Order.pick_list(self, catalog: Catalog) -> List<(Text, Quantity)> {
  claim every pick in result { pick.1 == @needs(pick.0) }
  claim every key: Text {
    @needs(key) == 0 or any pick in result { pick.0 == key }
  }

  claim every i in 0..result.size {
    every j in 0..i { result[i].0 != result[j].0 }
  }

  var picks = @totals().map((key, total) => (key, total))
  picks.sort_by(
    ((key, _)) => catalog.ids_by_key.get(key).map(id => Int(id)) else catalog.parts.size
  )
  picks
}

// Reads how many sets the clerk wants, of the `most` that there are.
pub fn read_sets(typed: Str, most: Int) -> Quantity? {
  claim if result is some(sets) { sets <= most }

  sets = try Quantity.of(try typed.trim().to_int())
  if sets <= most { sets } else { none }
}
