// Matches a part number that was only partly legible.
import ./spelling { search_key }

// From the closest to the least close. A number is `as_printed` if the typed ? or * is its own.
pub type Closeness = as_printed | exact | partial | look_alike

// A number matches if it has these pieces in order. A none stands for one unreadable character.
pub type Pattern { pieces: List<List<Char?>>, key: Text, has_gaps: Bool }

// A ? is one unreadable character, and a * is any number of them. Other punctuation is ignored.
pub fn Pattern.new(typed: Str) -> Pattern {
  claim if not typed.has('?') and not typed.has('*') { result.is_just(search_key(typed)) }

  Pattern {
    pieces: typed.split('*').map(read_piece),
    key: search_key(typed),
    has_gaps: typed.has('?') or typed.has('*'),
  }
}

fn read_piece(typed: Str) -> List<Char?> {
  claim if not typed.has('?') { is_spelled(result, search_key(typed).char_list()) }

  var piece = List<Char?>()
  for at, legible in typed.split('?').list() {
    invariant if at == 0 { piece.is_empty() }
    invariant if at > 0 and not typed.has('?') { is_spelled(piece, search_key(typed).char_list()) }

    if at > 0 { piece.push(none) }
    piece.append(search_key(legible).char_list().map(char => some(char)))
  }

  piece
}

// Whether the pattern is this key, with no gaps.
pub spec fn Pattern.is_just(self, key: Str) -> Bool {
  not @has_gaps and @pieces.size == 1 and is_spelled(@pieces[0], key.char_list())
}

spec fn is_spelled(piece: [Char?], chars: [Char]) -> Bool {
  piece.size == chars.size and every at, char in chars { piece[at] == some(char) }
}

pub fn Pattern.is_empty(self) -> Bool { @key.is_empty() and not @has_gaps }

// `key` is the `search_key` of a part's `number`.
pub fn Pattern.closeness(self, number: Str, key: Str) -> Closeness? {
  claim if @is_just(key) { result == :exact }

  if @has_gaps and @key == key and @pieces == Pattern(number).pieces { return :as_printed }
  chars = key.char_list()
  if not @occurs_in(chars, (a, b) => shape(a) == shape(b)) { return none }
  if not @occurs_in(chars, (a, b) => a == b) { return :look_alike }
  if @pieces is [only] and only.size == chars.size { :exact } else { :partial }
}

// A pattern with gaps was read from a part, so it's only meant for numbers.
pub fn Pattern.is_in_description(self, key: Str) -> Bool { not @has_gaps and key.contains(@key) }

fn Pattern.occurs_in(self, chars: [Char], is_same: fn(Char, Char) -> Bool) -> Bool {
  claim if @pieces.size == 1 and starts_with(chars, @pieces[0], is_same) { result }

  var start = 0
  for piece in @pieces {
    while not starts_with(chars[start..], piece, is_same) {
      if start == chars.size { return false }
      start += 1
    }

    start += piece.size
  }

  true
}

fn starts_with(chars: [Char], piece: [Char?], is_same: fn(Char, Char) -> Bool) -> Bool {
  claim if is_spelled(piece, chars) and (every char in chars { is_same(char, char) }) { result }

  if chars.size < piece.size { return false }
  for at, typed in piece {
    if typed is some(char) and not is_same(char, chars[at]) { return false }
  }

  true
}

// Characters that are mistaken for each other on a worn casting have the same shape.
table shape(char: Char) -> Char {
  'o' or 'q' => '0'
  'i' or 'l' => '1'
  'z'        => '2'
  's'        => '5'
  'g'        => '6'
  'b'        => '8'
  else       => char
}
