fn closeness(typed: Str, number: Str) -> Closeness? {
  Pattern(typed).closeness(number, search_key(number))
}

expect closeness("bp 44.10", "BP-4410") == :exact
expect closeness("441", "BP-4410") == :partial
expect closeness("BP-44100", "BP-4410") is none

test "a ? is exactly one character" {
  expect closeness("BP-4?10", "BP-4410") == :exact
  expect closeness("BP-?10", "BP-4410") is none
  expect closeness("4410?", "BP-4410") is none
  expect closeness("?1", "Ж-1") == :exact
}

test "a * is any run of characters, and the pieces keep their order" {
  expect closeness("BP*10", "BP-4410") == :partial
  expect closeness("10*BP", "BP-4410") is none
  expect closeness("44*41", "BP-4410") is none
}

test "a number's own ? or * has to be typed in its place, but its other punctuation needn't be" {
  expect closeness(each("AB-?12", "ab?1.2"), "AB-?12") == :as_printed
  expect closeness("A?B12", "AB-?12") is none
  expect closeness("AB?12", "AB-12") is none
  expect closeness("AB*12", "AB-?12") == :partial
}

test "characters that look alike match, but less closely" {
  expect closeness("8P-44IO", "BP-4410") == :look_alike
  expect closeness("BP-4470", "BP-4410") is none
}

test "only the characters that README.md lists look alike" {
  groups: List<Text> = ["0OQ", "1IL", "2Z", "5S", "6G", "8B"]
  chars = "0123456789ABCDEFGHIJKLMNOPQRSTUVWXYZ".char_list().map(char => "{char}")
  for typed in chars {
    for printed in chars {
      is_alike = groups.any(group => group.contains(typed) and group.contains(printed))
      expect (closeness(typed, printed) == :look_alike) == (is_alike and typed != printed)
    }
  }
}

test "punctuation alone is an empty pattern" {
  expect Pattern(" -/").is_empty() and not Pattern("?").is_empty() and not Pattern("*").is_empty()
}

fn with_punctuation(fillers: [u8]) -> Text {
  marks: List<Text> = ["", " ", "-", ".", "/", "_", " – ", "#", "\u{a0}", "()"]
  var text = ""
  for at, char in "BP4410a".char_list() {
    text.add("{marks[(fillers.get(at) else 0) % marks.size]}{char}")
  }

  text
}

test "a number is found however either side punctuates it" (typed: List<u8>, printed: List<u8>) {
  expect closeness(with_punctuation(typed), with_punctuation(printed)) == :exact
}
