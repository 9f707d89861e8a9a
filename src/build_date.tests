fn days(typed: Str) -> Text? { read(typed).map(period => "{period.first} {period.last}") }

expect days("2014") == "2014-01-01 2014-12-31"
expect days("2016-2") == "2016-02-01 2016-02-29"
expect days(" 03/2014 ") == "2014-03-01 2014-03-31"
expect days("2014.03.17") == "2014-03-17 2014-03-17"

test "a date that's ambiguous or doesn't exist is refused" {
  expect read(each("", "14", "03/14", "3/4/2014", "2014-13", "2014-02-30", "+014", "2013-2014"))
    is none
}

test "any text is refused, or is shown as a date that reads back the same" (typed: Text) {
  if read(typed) is some(period) { expect read(text(period)) == period }
}

test "a date is shown as exactly as it was given" {
  typed = each("2014", "2014-03", "2014-03-17")
  expect read(typed).map(text) == typed
}

test "a typed date means every day that the car could have been built on" (year: Year) {
  mark = each("-", "/", ".", " ")
  is_leap = year % 4 == 0 and (year % 100 != 0 or year % 400 == 0)
  expect days("{year}") == "{year}-01-01 {year}-12-31"
  for at, length in [31, if is_leap { 29 } else { 28 }, 31, 30, 31, 30, 31, 31, 30, 31, 30, 31] {
    (number, month) = (at + 1, "{year}-{(at + 1).zero_pad(2)}")
    expect days("{year}{mark}{number}") == "{month}-01 {month}-{length}"
    expect days("{number}{mark}{year}") == "{month}-01 {month}-{length}"
    expect days("{year}{mark}{number}{mark}{length}") == "{month}-{length} {month}-{length}"
    expect days("{year}{mark}{number}{mark}{length + 1}") is none
  }
}

test "in any form, a date is read just if its year is one that a car can have" {
  for number in 0..=9999 {
    year = number.zero_pad(4)
    forms: List<Text> = [year, "{year}-03", "3/{year}", "{year}.12.31"]
    for typed in forms { expect (read(typed) is not none) == (1900 <= number <= 2099) }
  }
}
