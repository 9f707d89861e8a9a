// A car's build date, as exactly as the caller knows it.
import time { Date }
import ./fit { Period }

const separators = ascii_set("-/. ")

// Any other four digits are a slip, such as 0314 for March 2014.
type Year = Int where 1900 <= it <= 2099

// Reads 2014, 2014-03, 03/2014 or 2014-03-17. A date such as 3/4/2014 or 03/14 is refused, since
// people mean different things by it.
pub fn read(typed: Str) -> Period? {
  // However it's written, no day of it is one that no car was built on.
  claim if result is some(period) { 1900 <= period.first.year and period.last.year <= 2099 }

  fields = typed.split_in(separators).filter(field => not field.is_empty())
  match fields {
    [year] => Period { first: try day(year, "1", "1"), last: try day(year, "12", "31") }
    [year, month] if year.size == 4 => whole_month(try day(year, month, "1"))
    [month, year] => whole_month(try day(year, month, "1"))
    [year, month, number] => {
      date = try day(year, month, number)
      Period { first: date, last: date }
    }
    else => none
  }
}

fn day(year: Str, month: Str, number: Str) -> Date? {
  if year.size != 4 { return none }
  built_in = try Year.of(try year.parse_digits(10))
  Date.of(built_in, try month.parse_digits(10), try number.parse_digits(10))
}

fn whole_month(first: Date) -> Period { Period { first, last: first.year_month().last_day() } }

// Writes a period that came from `read`.
pub fn text(period: Period) -> Text {
  if period.first == period.last { return "{period.first}" }
  if period.first.month == period.last.month { return "{period.first.year_month()}" }
  period.first.year.zero_pad(4)
}
