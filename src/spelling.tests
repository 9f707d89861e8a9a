expect search_key(" BP-44 10/a. ") == "bp4410a"
expect search_key("Škoda\u{a0}–Fabia") == "skodafabia"
expect search_key("ＢＰ－４４") == "bp44"
expect search_key("-/ .") == ""

expect name_of("4 WD") == name_of("4wd")
expect name_of("1.6") != name_of("16") and name_of("Ka+") != name_of("Ka")

test "a name is shown as it was first spelled" {
  var spellings = Spellings.new()
  _ = spellings.add("Rear brakes")
  name = spellings.add("REARBRAKES")
  expect spellings.of(name) == "Rear brakes"
}
