// What a drawn caller knows about the car, and a slow model of which parts on paper fit it.
import random { Rng }
import ./build_date
import ./fit { Car, Verdict }
import ./paper { Item, Paper, Row, one_of }
import ./spelling { name_of }

// `first` and `last` are the days that the typed date could mean.
pub table Built | typed: Str   | first: Str   | last: Str {
  earlier_year  | "2013"       | "2013-01-01" | "2013-12-31"
  year          | "2014"       | "2014-01-01" | "2014-12-31"
  short_month   | "2014-02"    | "2014-02-01" | "2014-02-28"
  month         | "2014-03"    | "2014-03-01" | "2014-03-31"
  day_before    | "2014-03-16" | "2014-03-16" | "2014-03-16"
  day           | "2014-03-17" | "2014-03-17" | "2014-03-17"
  leap_month    | "2016-02"    | "2016-02-01" | "2016-02-29"
}

// The vehicle is one of the `answers`.
pub data Caller { built: Built? = none, answers: Map<Text, Text> = Map() }

pub fn draw(edit rng: Rng) -> Caller {
  var caller = Caller {}
  if rng.chance(0.8) { caller.answers["Vehicle"] = one_of(edit rng, paper.vehicles) }
  if rng.chance(0.7) { caller.built = one_of(edit rng, Built.all) }
  for (detail, values) in paper.details {
    if rng.chance(0.6) { caller.answers[detail] = one_of(edit rng, values) }
  }

  caller
}

pub fn Caller.car(self) -> Car {
  var car = Car {}
  if @built is some(built) { car.built = build_date.read(built.typed) }
  for detail, value in @answers { car.answers[name_of(detail)] = :exactly(name_of(value)) }
  car
}

fn Caller.on_detail(self, detail: Str, values: [Text], is_excluded: Bool) -> Verdict {
  value = @answers.get(detail) else return :depends
  if values.has(value) != is_excluded { :fits } else { :does_not_fit }
}

fn Caller.on_dates(self, from: Str, to: Str) -> Verdict {
  built = @built else return :depends
  if built.last < from or (to != "" and built.first > to) { return :does_not_fit }
  if built.first < from or (to != "" and built.last > to) { :depends } else { :fits }
}

pub fn worst(verdicts: [Verdict]) -> Verdict { verdicts.max_by(each => Int(each)) else :fits }

// The verdict on each of a row's conditions.
pub fn Caller.on_row(self, row: Row) -> List<Verdict> {
  var verdicts = List<Verdict>()
  if not row.vehicles.is_empty() { verdicts.push(@on_detail("Vehicle", row.vehicles, false)) }
  if row.from != "" or row.to != "" { verdicts.push(@on_dates(row.from, row.to)) }
  verdicts + row.demands.map(demand => @on_detail(demand.detail, demand.values, demand.is_excluded))
}

pub fn Caller.on_part(self, item: Item) -> Verdict {
  item.rows.map(row => worst(@on_row(row))).min_by(each => Int(each)) else :depends
}

pub fn Caller.could_be_for(self, row: Row) -> Bool {
  row.vehicles.is_empty() or @on_detail("Vehicle", row.vehicles, false) != :does_not_fit
}

// A part of one of the numbers, perhaps with gaps, or else a word or nothing.
pub fn smudged_number(edit rng: Rng, written: Paper) -> Text {
  if rng.chance(0.3) {
    return one_of(edit rng, ["", "", " -", "pads", "m 10", "3/8", "pa?s"])
  }

  number = paper.repunctuated(edit rng, one_of(edit rng, written.parts).number)
  var typed = ""
  for char in number[rng.below(3)..rng.between(3, number.size)].chars {
    typed.push_char(if rng.chance(0.15) { one_of(edit rng, ['?', '*']) } else { char })
  }

  typed
}

fn bare(text: Str) -> Text {
  var kept = ""
  for char in text.lower_ascii().chars {
    if char is 'a'..='z' | '0'..='9' | '?' | '*' { kept.push_char(char) }
  }

  kept
}

// These are the only look-alikes that a drawn search can have.
fn shapes(text: Str) -> Text {
  text.replace("b", "8").replace("o", "0").replace("s", "5").replace("l", "1")
}

fn is_whole_match(typed: [u8], number: [u8]) -> Bool {
  first = typed.first() else return number.is_empty()
  if first == '*' and is_whole_match(typed[1..], number) { return true }
  if number.is_empty() { return false }
  if first == '*' { return is_whole_match(typed, number[1..]) }
  (first == '?' or first == number[0]) and is_whole_match(typed[1..], number[1..])
}

pub type Found = as_printed | whole_number | in_number | look_alike | otherwise

// Returns none if the search shouldn't list this part.
pub fn Caller.finds(self, typed: Str, item: Item) -> Found? {
  (sought, number) = (bare(typed), bare(item.number).replace("?", "").replace("*", ""))
  if sought.is_empty() {
    is_listed = not @answers.has("Vehicle") or item.rows.any(row => @could_be_for(row))
    return if is_listed { :otherwise } else { none }
  }

  if sought == bare(item.number) and sought != number { return :as_printed }
  if not sought.has('*') and is_whole_match(sought, number) { return :whole_number }
  if is_whole_match("*{sought}*", number) { return :in_number }
  if is_whole_match(shapes("*{sought}*"), shapes(number)) { return :look_alike }
  if bare(item.description).contains(sought) { :otherwise } else { none }
}
