// Collects the names in the fitment file, and finds those that could be misread. That depends on
// which other names there are, so it can't be told from one row.
import text_search
import ./fit { Name }
import ./sheet { Problem, Sheet }
import ./spelling { Spellings, loose_key }

const list_signs = ascii_set(",/")

// Only names with the same role can be mistaken for each other.
pub type Role = detail | value_of(Name)

// Where a name first appears in its role, and how it's written there.
data Mention { line: Size, text: Text }

pub type Glossary {
  pub readonly spellings: Spellings,
  pub line: Size,  // the one that's being read
  mentions: Map<Role, Map<Name, Mention>>,
}

pub fn Glossary.new() -> Glossary {
  Glossary { spellings: Spellings.new(), line: 1, mentions: Map() }
}

pub fn Glossary.add(edit self, role: Role, name: Name, text: Str) {
  edit names = @mentions.get_or_insert(role, Map())
  if names.has(name) { return }
  names[name] = Mention { line: @line, text }
  _ = @spellings.add(text)
}

pub fn Glossary.values(self) -> Map<Name, Set<Name>> {
  var values = Map<Name, Set<Name>>()
  for role, names in @mentions {
    if role is :value_of(detail) { values[detail] = Set.of(names.keys()) }
  }

  values
}

pub fn Glossary.problems(self) -> List<Problem> {
  var problems = List<Problem>()
  for role, names in @mentions { problems += problems_among(names, role) }
  problems
}

fn problems_among(names: Map<Name, Mention>, role: Role) -> List<Problem> {
  var problems = List<Problem>(), firsts = Map<Text, Mention>()
  for name, mention in names {
    key = loose_key(Text(name))
    if firsts.get(key) is some(first) {
      problems.push(mention.problem("is another spelling of {first.cited()}: use just one"))
    } else {
      firsts[key] = mention
    }
  }

  if role == :detail { return problems }
  for name, mention in names {
    piece = pieces_of(name).first_where(key => firsts.has(key)) else continue
    problems.push(
      mention.problem("looks like a list that has {firsts[piece].cited()}: use | between names")
    )
  }

  problems
}

// The `loose_key` of each name in it, if it were a list. Folding makes a full-width comma plain.
fn pieces_of(name: Name) -> List<Text> {
  folded = text_search.fold(Text(name))
  if folded.find_in(list_signs) is none { return [] }
  folded.split_in(list_signs).filter(piece => not piece.is_empty()).map(loose_key)
}

fn Mention.cited(self) -> Text { "\"{@text}\" (line {@line})" }

fn Mention.problem(self, complaint: Str) -> Problem {
  Sheet.fitment.problem(@line, "\"{@text}\" {complaint}")
}
