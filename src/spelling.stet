// When two pieces of text count as the same thing. Case and spaces never count in these keys.
//
// Key         It also ignores                   Texts with the same key
// name_of     nothing that can be seen          are one vehicle, detail or value
// notice_key  accents                           are one notice
// loose_key   accents, hyphens and apostrophes  could be meant as one vehicle, detail or value
// search_key  accents and all punctuation       are one part, or could be meant as one notice
//
// Names that could be meant as one have to have the same Spelling, or the catalog is refused.
import text_search
import unicode
import ./fit { Name }

// Keeps only letters and numerals, in lower case, so "BP-44 10" and "bp4410" have the same key.
pub fn search_key(text: Str) -> Text {
  var key = ""
  for char in text_search.fold(text).chars {
    if unicode.is_letter(char) or char is '0'..='9' {
      key.push_char(char)
    } else if is_numeral(char) {
      // A clerk types ½ as 1/2, and Ⅳ as IV.
      for plain in unicode.nfkd("{char}").chars {
        if unicode.is_letter(plain) or is_numeral(plain) { key.push_char(plain) }
      }
    }
  }

  key
}

fn is_numeral(char: Char) -> Bool {
  unicode.category(char) is :decimal_number | :letter_number | :other_number
}

// Ignores case, spaces and what can't be seen. Punctuation counts, since a 1.6 isn't a 16 and a Ka+
// isn't a Ka.
pub fn name_of(text: Str) -> Name {
  var seen = ""
  for char in text.chars {
    if not (char.is_space() or unicode.is_default_ignorable(char)) {
      seen.push_char(as_typed(char))
    }
  }

  Name(unicode.name_key(seen))
}

// Word processors change dashes and apostrophes without being asked.
table as_typed(char: Char) -> Char {
  '\u{2010}'..='\u{2015}' or '\u{2212}' => '-'
  '\u{2018}' or '\u{2019}'              => '\''
  else                                  => char
}

pub fn unaccented(name: Name) -> Text { text_search.fold(Text(name)) }

pub fn notice_key(text: Str) -> Text { text_search.fold(unicode.nfkc(Text(name_of(text)))) }

// The last two are often typed for an apostrophe.
const optional_marks: List<Char> = ['-', '\'', '`', '´']

// Drops the accents, hyphens and apostrophes of a Name, which people write or leave out at will.
pub fn loose_key(name: Str) -> Text {
  var key = ""
  for char in text_search.fold(name).chars {
    if not optional_marks.has(char) { key.push_char(char) }
  }

  key
}

// A name's key, and the spaces between its digits. The key loses those, though 1 1/16 isn't 11/16.
pub type Spelling { key: Text, digit_gaps: List<Size> }

pub fn Spelling.of_name(text: Str) -> Spelling { Spelling(Text(name_of(text)), text) }

fn Spelling.new(take key: Text, text: Str) -> Spelling {
  Spelling { key, digit_gaps: digit_gaps(text) }
}

// Counts the digits ahead of each space that's between two digits.
fn digit_gaps(text: Str) -> List<Size> {
  var gaps = List<Size>(), digits = 0, is_after_digit = false, is_after_space = false
  for char in text.chars {
    if char.is_space() {
      is_after_space = true
    } else if not unicode.is_default_ignorable(char) {
      is_digit = unicode.category(char) is :decimal_number
      if is_digit and is_after_digit and is_after_space { gaps.push(digits) }
      if is_digit { digits += 1 }
      (is_after_digit, is_after_space) = (is_digit, false)
    }
  }

  gaps
}

// How two notices' names that have the same `search_key` are spelled differently, if they are.
pub fn notice_difference(one: Str, other: Str) -> Text? {
  if one == other { return none }
  (first, second) = (Spelling(notice_key(one), one), Spelling(notice_key(other), other))
  if first == second { return none }
  if first.key == second.key { "a space between digits" } else { "punctuation" }
}
