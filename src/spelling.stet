// When two pieces of text count as the same thing.
import text_search
import unicode

// Keeps only the letters and digits, in lower case, so "BP-44 10" and "bp4410" have the same key.
pub fn search_key(text: Str) -> Text {
  var key = ""
  for char in text_search.fold(text).chars {
    if unicode.is_letter(char) or unicode.is_digit(char) { key.push_char(char) }
  }

  key
}
