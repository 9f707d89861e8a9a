import random
import ./paper

expect search_key(" BP-44 10/a. ") == "bp4410a"
expect search_key("Škoda\u{a0}–Fabia") == "skodafabia"
expect search_key("ＢＰ－４４") == "bp44"
expect search_key("-/ .") == ""

expect name_of("4 WD") == name_of("4wd")
expect name_of("1.6") != name_of("16") and name_of("Ka+") != name_of("Ka")

// Nobody who reads the catalog can see these.
const unseen = "\u{ad}\u{200b}\u{200d}\u{200e}\u{202c}\u{2060}\u{fe0f}\u{feff}"

// What a word processor or a web page may have in a character's place.
fn typeset_forms(char: Char) -> List<Text> {
  match char {
    '-' => ["-", "\u{2010}", "\u{2011}", "\u{2013}", "\u{2014}", "\u{2212}"]
    '\'' => ["'", "\u{2018}", "\u{2019}"]
    ' ' => [" ", "\u{a0}", "\u{202f}"]
    'Š' => ["Š", "S\u{30c}"]
    else => ["{char}"]
  }
}

test "names that read the same are the same, wherever they were pasted from" (seed: u64) {
  var rng = random.new(seed)
  names: List<Text> = ["Škoda T-40", "Kia cee'd", "Kia ceed", "1.6", "1-6", "16", "diesel"]
  for name in names {
    var pasted = ""
    for char in name.chars {
      pasted.add(paper.one_of(edit rng, typeset_forms(char)))
      if rng.chance(0.1) { pasted.push_char(paper.one_of(edit rng, unseen.char_list())) }
    }

    expect names.filter(other => name_of(other) == name_of(pasted)) == [name]
  }
}

test "every numeral counts in a number, and one that can be spelled on a keyboard is found so" {
  for code in 0..0x20000 {
    char = Char.of(u32(code)) else continue
    if not unicode.category(char).label.starts_with("N") { continue }
    expect search_key("HS-{char}") != search_key("HS")

    spelled = unicode.nfkd("HS-{char}").replace("\u{2044}", "/")
    if spelled.is_ascii() { expect search_key("HS-{char}") == search_key(spelled) }
  }
}

expect search_key("HS-½") == "hs12" and search_key("Golf Ⅳ") == "golfiv"
