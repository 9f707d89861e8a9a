// Collects the names in the fitment file, and finds those that could be misread. That depends on
// which other names there are, so it can't be told from one row.
import ./fit { Name }
import ./listings { Role }
import ./names { Names }
import ./sheet { Problem, Sheet }
import ./spelling { Spelling, loose_key, name_of, unaccented }

const list_signs = ascii_set(",/")

// Where a name first appears in its role, written just so.
data Mention { line: Size, role: Role, text: Text, name: Name, spelling: Spelling }

// This only lasts while the file is read. A catalog keeps its `names`.
pub type Glossary {
  mentions: List<Mention>,     // in the file's order
  seen: Map<Role, Set<Text>>,  // only for passing over repeats, which most of a file's names are
}

pub fn Glossary.new() -> Glossary { Glossary { mentions: [], seen: Map() } }

pub fn Glossary.add(edit self, line: Size, role: Role, text: Str) {
  edit texts = @seen.get_or_insert(role, Set())
  if texts.has(text) { return }
  _ = texts.add(text)
  (name, spelling) = (name_of(text), Spelling.of_name(text))
  @mentions.push(Mention { line, role, text, name, spelling })
}

// Each name is shown as its Spelling was first written, in any role.
pub fn Glossary.names(self) -> Names {
  var found = Names {}
  var firsts = Map.of(found.details.values(), text => (Spelling.of_name(text), text))
  for mention in @mentions {
    shown = firsts.get_or_insert(mention.spelling, mention.text)
    match mention.role {
      :detail => found.details[mention.name] = shown
      :value_of(detail) => found.values.get_or_insert(detail, Map())[mention.name] = shown
    }
  }

  found
}

pub fn Glossary.problems(self) -> List<Problem> {
  var firsts = Map<Role, Map<Spelling, Mention>>()
  for mention in @mentions {
    _ = firsts.get_or_insert(mention.role, Map()).get_or_insert(mention.spelling, mention)
  }

  firsts.map((role, by_spelling) => problems_among(by_spelling.values(), role)).flatten()
}

fn problems_among(mentions: [Mention], role: Role) -> List<Problem> {
  var problems = List<Problem>(), firsts = Map<Text, Mention>()
  for mention in mentions {
    key = loose_key(Text(mention.name))
    if firsts.get(key) is some(first) {
      problems.push(mention.problem("is another spelling of {first.cited()}: use just one"))
    } else {
      firsts[key] = mention
    }
  }

  if role == :detail { return problems }
  for mention in mentions {
    piece = pieces_of(mention.name).first_where(key => firsts.has(key)) else continue
    problems.push(
      mention.problem("looks like a list that has {firsts[piece].cited()}: use | between names")
    )
  }

  problems
}

// The `loose_key` of each name in it, if it were a list. Folding makes a full-width comma plain.
fn pieces_of(name: Name) -> List<Text> {
  folded = unaccented(name)
  if folded.find_in(list_signs) is none { return [] }
  folded.split_in(list_signs).filter(piece => not piece.is_empty()).map(loose_key)
}

fn Mention.cited(self) -> Text { "\"{@text}\" (line {@line})" }

fn Mention.problem(self, complaint: Str) -> Problem {
  Sheet.fitment.problem(@line, "\"{@text}\" {complaint}")
}
