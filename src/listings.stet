// Reads a listing from the cells of a row in the fitment file. What isn't understood is refused,
// since a condition that was skipped or misread could make a part fit.
import time { Date }
import unicode
import ./fit { Condition, Listing, Name, Period, vehicle }
import ./sheet { Mistake }
import ./spelling { name_of }

const any_vehicle = "*"

// These are signs of an operator or a separator that conditions don't have.
const reserved = ascii_set("=<>!,")

// A vehicle's name may have the other reserved signs, as the VW up! does.
const never_in_name = ascii_set("=;*")

// Only names with the same role can be mistaken for each other.
pub type Role = detail | value_of(Name)

// Calls `note` with each name, as it's written.
pub fn read(vehicles: Str, from: Str, to: Str, details: Str, note: fn(Role, Str)) -> Listing {
  var conditions = List<Condition>()
  if vehicles.is_empty() {
    fail Mistake { message: "name a vehicle, or write * for any" }
  }

  if vehicles != any_vehicle {
    conditions.push(:detail(vehicle, :one_of(read_values(vehicle, vehicles, note))))
  }

  if not (from.is_empty() and to.is_empty()) { conditions.push(:built(read_period(from, to))) }
  for text in details.split(';') {
    if not text.is_blank() { conditions.push(read_detail(text.trim(), note)) }
  }

  Listing { conditions }
}

fn read_period(from: Str, to: Str) -> Period {
  first = if from.is_empty() { fit.all_time.first } else { read_day(from) }
  last = if to.is_empty() { fit.all_time.last } else { read_day(to) }
  if last < first {
    fail Mistake { message: "the build dates end before they begin" }
  }

  Period { first, last }
}

fn read_day(text: Str) -> Date {
  Date.parse(text) else fail Mistake { message: "\"{text}\" isn't a day such as 2014-03-17" }
}

// Reads "Engine = 1.2 | 1.6" or "Engine != 2.0".
fn read_detail(text: Str, note: fn(Role, Str)) -> Condition {
  (before, after) = text.cut('=')
  name = before.trim_suffix("!")
  if after is not some(listed)
      or name.find_in(reserved) is not none
      or listed.find_in(reserved) is not none {
    fail Mistake { message: "\"{text}\" isn't like \"Engine = 1.2 | 1.6\" or \"Engine != 2.0\"" }
  }

  detail = read_name(:detail, name, note)
  values = read_values(detail, listed, note)
  :detail(detail, if before.ends_with("!") { :none_of(values) } else { :one_of(values) })
}

fn read_values(detail: Name, text: Str, note: fn(Role, Str)) -> List<Name> {
  text.split('|').map(value => read_name(:value_of(detail), value, note))
}

fn read_name(role: Role, text: Str, note: fn(Role, Str)) -> Name {
  written = unicode.trim(text)
  name = name_of(written)
  if name == Name("") {
    fail Mistake { message: "a vehicle, a detail or a value is blank" }
  }

  if not is_one_name(written) {
    fail Mistake { message: "\"{written}\" isn't one name: spell out each, with | between them" }
  }

  note(role, written)
  name
}

// A list or a pattern that was taken for a name would match no car, and so exclude none.
fn is_one_name(text: Str) -> Bool {
  text.find_in(never_in_name) is none
    and not text.chars.any(is_break)
    and not unicode.words(text).join(" ").lower_ascii().contains(" or ")
}

fn is_break(char: Char) -> Bool {
  unicode.category(char) is :control | :line_separator | :paragraph_separator
}
