// Collects the names in the fitment file, and finds those that could be misread. That depends on
// which other names there are, so it can't be told from one row.
import ./fit { Name }
import ./listings { Role }
import ./names { Names }
import ./sheet { Problem, Sheet }
import ./spelling { Spelling, loose_key, name_of, unaccented }

const list_signs = ascii_set(",/")

// This only lasts while the file is read. A catalog keeps its `names`.
pub type Glossary { first_lines: Map<(Role, Text), Size> }

pub fn Glossary.new() -> Glossary { Glossary { first_lines: Map() } }

pub fn Glossary.add(edit self, line: Size, role: Role, text: Str) {
  _ = @first_lines.get_or_insert((role, text), line)
}

// Where a Spelling first appears in its role.
data Mention { line: Size, role: Role, name: Name, text: Text }

fn Glossary.mentions(self) -> List<Mention> {
  var firsts = Map<(Role, Spelling), Mention>()
  for (role, text), line in @first_lines {
    mention = Mention { line, role, name: name_of(text), text }
    _ = firsts.get_or_insert((role, Spelling.of_name(text)), mention)
  }

  firsts.values()
}

// Each name is shown as its Spelling was first written, in any role.
pub fn Glossary.names(self) -> Names {
  var found = Names {}
  var firsts = Map.of(found.details.values(), text => (Spelling.of_name(text), text))
  for (role, text), _ in @first_lines {
    shown = firsts.get_or_insert(Spelling.of_name(text), text)
    match role {
      :detail => found.details[name_of(text)] = shown
      :value_of(detail) => found.values.get_or_insert(detail, Map())[name_of(text)] = shown
    }
  }

  found
}

pub fn Glossary.problems(self) -> List<Problem> {
  by_role = @mentions().group_by(mention => mention.role)
  by_role.map((role, mentions) => problems_among(mentions, role)).flatten()
}

fn problems_among(mentions: [Mention], role: Role) -> List<Problem> {
  var problems = List<Problem>(), firsts = Map<Text, Mention>()
  for mention in mentions {
    key = loose_key(Text(mention.name))
    if firsts.get(key) is some(first) {
      problems.push(mention.problem("is another spelling of {first.cited()}: use just one"))
    } else {
      firsts[key] = mention
    }
  }

  if role == :detail { return problems }
  for mention in mentions {
    piece = pieces_of(mention.name).first_where(key => firsts.has(key)) else continue
    problems.push(
      mention.problem("looks like a list that has {firsts[piece].cited()}: use | between names")
    )
  }

  problems
}

// The `loose_key` of each name in it, if it were a list. Folding makes a full-width comma plain.
fn pieces_of(name: Name) -> List<Text> {
  folded = unaccented(name)
  if folded.find_in(list_signs) is none { return [] }
  folded.split_in(list_signs).filter(piece => not piece.is_empty()).map(loose_key)
}

fn Mention.cited(self) -> Text { "\"{@text}\" (line {@line})" }

fn Mention.problem(self, complaint: Str) -> Problem {
  Sheet.fitment.problem(@line, "\"{@text}\" {complaint}")
}
