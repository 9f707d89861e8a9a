fn days(typed: Str) -> Text? { read(typed).map(period => "{period.first} {period.last}") }

expect days("2014") == "2014-01-01 2014-12-31"
expect days("2016-2") == "2016-02-01 2016-02-29"
expect days(" 03/2014 ") == "2014-03-01 2014-03-31"
expect days("2014.03.17") == "2014-03-17 2014-03-17"

test "a date that's ambiguous or doesn't exist is refused" {
  expect read(each("", "14", "03/14", "3/4/2014", "2014-13", "2014-02-30", "+014", "2013-2014"))
    is none
}

test "any text is refused, or is shown as a date that reads back the same" (typed: Text) {
  if read(typed) is some(period) { expect read(text(period)) == period }
}

test "a date is shown as exactly as it was given" {
  typed = each("2014", "2014-03", "2014-03-17")
  expect read(typed).map(text) == typed
}
