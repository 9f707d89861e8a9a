// Which vehicles, details and values can be in one catalog together.
import random { Rng }
import ./counter
import ./load { Files }
import ./paper { one_of }
import ./questions
import ./samples { problems_in }
import ./wording

// Each row has a vehicle and conditions.
fn fitment(rows: [(Text, Text)]) -> Files {
  lines = rows.map(((vehicles, conditions)) => "A,\"{vehicles}\",,,\"{conditions}\"")
  samples.files_with(parts: ["A,,"], fitment: lines)
}

test "two spellings of one name are refused, at the line of the second" {
  (one, other, names): ((Text, Text), (Text, Text), List<Text>) = each(
    (("*", "Engine != 1.6-16V"), ("*", "Engine = 1.6 16V"), ["1.6-16V", "1.6 16V"]),
    (("Škoda Fabia", ""), ("Skoda Fabia", ""), ["Škoda Fabia", "Skoda Fabia"]),
    (("Kia cee'd", ""), ("Kia Ceed", ""), ["Kia cee'd", "Kia Ceed"]),
    (("*", "Rear-brakes = disc"), ("*", "Rear brakes = drum"), ["Rear-brakes", "Rear brakes"]),
  )

  expect problems_in(fitment(each([one, other], [other, one]))) is [problem]
    and problem.starts_with("fitment.csv, line 3: ")
    and names.all(name => problem.contains(name))
}

test "æ and ø count as ae and o, in what's typed and in telling two spellings" {
  (parts, first): (List<Text>, Text) = (["A,,", "B,,"], "A,Cæsar Sør,,,")
  catalog = load.from_files(samples.files_with(parts, fitment: [first, "B,Vela,,,"]))
  lines = counter.lines_with(catalog, "vcaesar sor\r")
  expect lines.has("Car Cæsar Sør") and lines.has("✓ A out of stock")

  expect problems_in(samples.files_with(parts, fitment: [first, "B,Caesar Sor,,,"])) == [
    `fitment.csv, line 3: "Caesar Sor" is another spelling of "Cæsar Sør" (line 2): use just one`,
  ]
}

fn value_count(detail: Str, rows: [(Text, Text)]) -> Int {
  questions.values(load.from_files(fitment(rows)), samples.car([]), name_of(detail)).size
}

test "other punctuation makes two names, case and spaces make one, and each detail has its own" {
  expect value_count("Vehicle", [("Ford Ka", ""), ("Ford Ka+", "")]) == 2
  expect value_count("Engine", [("*", "Engine = 1.6"), ("*", "Engine = 16")]) == 2
  expect value_count("Vehicle", [("Norda T-40", ""), ("NORDA  t-40", "")]) == 1
  expect value_count("Trim", [("*", "Trim = S-Line"), ("*", "Suspension = S Line")]) == 1
}

fn cylinders(fitting: [Text]) -> Files {
  samples.files_with(["SMALL,,", "LARGE,,"], fitment: fitting)
}

test "two sizes that differ by a space between digits are refused" {
  (small, large) = ("SMALL,*,,,Bore = 11/16", "LARGE,*,,,Bore = 1 1/16")
  rows: List<Text> = each([small, large], [large, small])
  expect problems_in(cylinders(rows)) is [problem]
    and problem.starts_with("fitment.csv, line 3: ")
    and problem.contains(`"11/16"`)
    and problem.contains(`"1 1/16"`)
}

test "they load if one is written another way, and other spaces still don't count" {
  catalog = load.from_files(cylinders(["SMALL,*,,,Bore = 11/16", "LARGE,*,,,Bore = 1.0625"]))
  expect catalog.parts.map(part => fit.verdict(part.listings, samples.car([("Bore", "11/16")])))
    == [:fits, :does_not_fit]
  expect value_count("Engine", [("*", "Engine = 1.6 16V"), ("*", "Engine = 1.6  16 v")]) == 1
  expect value_count("Bore", [("*", "Bore = 1 ½"), ("*", "Bore = 1½")]) == 1
}

test "a list that would be read as one name is refused, at its own line" {
  (list, single, piece): ((Text, Text), (Text, Text), Text) = each(
    (("*", "Engine != diesel/hybrid"), ("*", "Engine = Diesel"), `"Diesel"`),
    (("Vela, Kite", ""), ("Vela", ""), `"Vela"`),
  )

  (rows, line) = each(([list, single], 2), ([single, list], 3))
  expect problems_in(fitment(rows)) is [problem]
    and problem.starts_with("fitment.csv, line {line}: ")
    and problem.contains(piece)
    and problem.contains("use |")
}

test "a slash is part of the name if no piece is another value of that detail" {
  rows: List<(Text, Text)> = [
    ("*", "Tyre = 205/55 R16"),
    ("*", "Tyre = 195/65 R15"),
    ("*", "Width = 205"),
  ]
  expect value_count("Tyre", rows) == 2
}

test "a dash is a piece of a list, but a blank isn't" {
  expect problems_in(fitment([("*", "Pole = -"), ("*", "Pole = +/-")])).size == 1
  expect problems_in(fitment([("*", "Pole = -"), ("*", "Pole = +/")])) == []
}

test "these mistakes are reported among the others, in order of line" {
  rows: List<(Text, Text)> = [
    ("Vela，Kite", ""),
    ("", ""),
    ("Kite", ""),
    ("Kité", ""),
    ("Kité", ""),
  ]
  expect problems_in(fitment(rows)) == [
    `fitment.csv, line 2: "Vela，Kite" looks like a list that has "Kite" (line 4): use | between names`,
    "fitment.csv, line 3: name a vehicle, or write * for any",
    `fitment.csv, line 5: "Kité" is another spelling of "Kite" (line 4): use just one`,
  ]
}

// Each list has one name's spellings. A bar parts the ways of writing the same spelling.
const spellings: List<List<Text>> = [
  ["Škoda T-40|ŠKODA  t–40|S\u{30c}kodaT-40", "Skoda T-40", "Škoda T40|škoda t 40", "Skoda T40"],
  ["cee'd|CEE’D", "Ceed|cee d", "cee-d", "cee´d", "cee`d"],
  ["1.6-16V|1.6 - 16v", "1.6 16V|1.6  16 v", "1.616V|1.6\u{200b}16V\u{200b}"],
  ["16 16V"],
  ["Ka|KA", "Kà"],
  ["Ka+"],
  ["Łada", "Lada"],
]

// The `role` is "detail", or else the detail that it's a value of. The `text` is one or more
// `pieces`, which are positions in `spellings`, with `joints` between them.
data Written {
  role: Text,
  pieces: List<Int> = [],
  spelled: List<Int> = [],
  joints: Text = "",
  text: Text = "",
}

fn draw_name(edit rng: Rng) -> Written {
  var written = Written { role: one_of(edit rng, ["Vehicle", "detail", "Engine", "Trim"]) }
  for at in 0..one_of(edit rng, [1, 1, 1, 1, 2, 3]) {
    if at > 0 {
      // A condition can't have a comma at all.
      joint = if written.role == "Vehicle" and rng.chance(0.5) { "," } else { "/" }
      written.joints += joint
      written.text += "{joint}{one_of(edit rng, ["", " "])}"
    }

    piece = rng.below(spellings.size)
    spelling = rng.below(spellings[piece].size)
    written.pieces.push(piece)
    written.spelled.push(spelling)
    written.text += one_of(edit rng, spellings[piece][spelling].split('|').list())
  }

  written
}

fn row_with(edit rng: Rng, written: Written) -> (Text, Text) {
  sign = one_of(edit rng, ["=", "!="])
  if written.role == "detail" { return ("Vela", "{written.text} {sign} yes") }
  listed = "{one_of(edit rng, ["", "Kite | "])}{written.text}"
  if written.role == "Vehicle" and (written.joints.has(',') or rng.chance(0.8)) {
    return (listed, "")
  }

  detail = if rng.chance(0.5) { written.role.upper_ascii() } else { written.role }
  ("*", "ABS = no; {detail} {sign} {listed}")
}

// The line of each mistake, and what its message has to have. The first name is on line 2.
fn model_mistakes(names: [Written]) -> List<(Int, List<Text>)> {
  var mistakes = List<(Int, List<Text>)>()
  for at, written in names {
    earlier = names[..at].filter(each => {
      each.role == written.role and each.pieces == written.pieces and each.joints == written.joints
    })

    if earlier.any(each => each.spelled == written.spelled) { continue }
    if earlier.first() is some(first) {
      mistakes.push((at + 2, ["\"{first.text}\"", "\"{written.text}\""]))
    }

    if written.role == "detail" or written.pieces.size == 1 { continue }
    singles = written.pieces.flat_map(piece => {
      names.filter(each => each.role == written.role and each.pieces == [piece])
    })

    if singles.first() is some(single) {
      mistakes.push((at + 2, ["\"{single.text}\"", "\"{written.text}\"", "use |"]))
    }
  }

  mistakes
}

test "in any order of the rows, just the names that could be misread are reported" (seed: u64) {
  var rng = random.new(seed), names = List<Written>()
  for _ in 0..rng.between(2, 16) { names.push(draw_name(edit rng)) }
  is_good = model_mistakes(names).is_empty()
  for _ in 0..4 {
    rng.shuffle(edit names)
    problems = problems_in(fitment(names.map(written => row_with(edit rng, written))))
    expected = model_mistakes(names)
    expect problems.size == expected.size and problems.is_empty() == is_good
    for at, (line, words) in expected {
      expect problems[at].starts_with("fitment.csv, line {line}: ")
      expect words.all(word => problems[at].contains(word))
    }
  }
}

fn draw_chars(edit rng: Rng) -> List<Text> {
  var chars = List<Text>()
  for _ in 0..rng.below(6) {
    chars.push(one_of(edit rng, ["1", "1", "6", "１", ".", "V"]))
  }

  chars + ["1"]
}

// Writes the characters with drawn spaces. Also returns which digits have one since the digit
// before.
fn spaced(edit rng: Rng, chars: [Text]) -> (Text, List<Int>) {
  var text = copy chars[0], parted = List<Int>()
  for at in 1..chars.size {
    if rng.chance(0.4) {
      text += one_of(edit rng, [" ", "  ", "\u{a0}", "\u{202f}", "\u{200b} \u{200b}"])
      if "16１".contains(chars[at - 1]) and "16１".contains(chars[at]) { parted.push(at) }
    } else {
      text += one_of(edit rng, ["", "", "\u{200b}"])
    }

    text += chars[at]
  }

  (text, parted)
}

test "two spacings of any name are refused just if they part its digits differently" (seed: u64) {
  var rng = random.new(seed)
  chars = draw_chars(edit rng)
  (one, parted) = spaced(edit rng, chars)
  (other, other_parted) = spaced(edit rng, chars)
  files = each(
    fitment([(one, ""), (other, "")]),
    fitment([("*", "{one} = yes"), ("*", "{other} = no")]),
    fitment([("Vela", "Bore = {one}"), ("Kite", "Bore != {other}")]),
    samples.files_with(["A,,", "B,,", "C,,"], replacements: ["{one},A,B,1", "{other},A,C,1"]),
  )

  if parted == other_parted {
    expect problems_in(files) == []
  } else {
    expect problems_in(files) is [problem]
      and problem.contains(", line 3: ")
      and problem.contains("\"{one}\"")
      and problem.contains("\"{other}\"")
  }
}

test "a name is shown as it was first spelled" {
  var glossary = Glossary()
  glossary.add(2, :detail, "Rear brakes")
  glossary.add(3, :detail, "REARBRAKES")
  expect glossary.names().of(name_of("REARBRAKES")) == "Rear brakes"
}

test "wherever else a name is used, it's shown with its digits parted as they were" (seed: u64) {
  var rng = random.new(seed)
  chars = draw_chars(edit rng)
  written = List.filled_by(4, _ => spaced(edit rng, chars))
  catalog = load.from_files(fitment([
    (written[0].0, "{written[1].0} = {written[2].0}; Bore != {written[3].0}"),
  ]))

  // Of those that are parted alike, the first is shown.
  shown = written.map(((_, parted)) => written.filter(each => each.1 == parted)[0].0)
  conditions = catalog.parts[0].listings[0].conditions
  expect conditions.map(each => wording.condition(catalog.names, each))
    == [shown[0], "{shown[1]}: {shown[2]}", "Bore: not {shown[3]}"]

  name = chars.join("")
  car = samples.car([("Vehicle", name), (name, name), ("Bore", name)])
  expect wording.whole_car(catalog.names, car)
    == "{shown[0]} · {shown[1]}: {shown[2]} · Bore: {shown[3]}"
}
