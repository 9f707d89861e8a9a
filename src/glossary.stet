// Collects the names in the fitment file, and finds those that could be misread. That depends on
// which other names there are, so it can't be told from one row.
import ./fit { Name }
import ./sheet { Problem, Sheet }
import ./spelling { Role, Spelling, Spellings, loose_key, unaccented }

const list_signs = ascii_set(",/")

// Where a name first appears in its role, written just so.
data Mention { line: Size, name: Name, text: Text }

pub type Glossary {
  pub readonly spellings: Spellings,
  pub line: Size,  // the one that's being read
  mentions: Map<Role, Map<Text, Mention>>,
}

pub fn Glossary.new() -> Glossary {
  Glossary { spellings: Spellings.new(), line: 1, mentions: Map() }
}

pub fn Glossary.add(edit self, role: Role, name: Name, text: Str) {
  edit by_text = @mentions.get_or_insert(role, Map())
  if by_text.has(text) { return }
  by_text[text] = Mention { line: @line, name, text }
  _ = @spellings.add(role, text)
}

pub fn Glossary.values(self) -> Map<Name, Set<Name>> {
  var values = Map<Name, Set<Name>>()
  for role, by_text in @mentions {
    if role is :value_of(detail) { values[detail] = Set.of(by_text.map((_, each) => each.name)) }
  }

  values
}

pub fn Glossary.problems(self) -> List<Problem> {
  var problems = List<Problem>()
  for role, by_text in @mentions {
    problems += problems_among(one_for_each_spelling(by_text), role)
  }

  problems
}

fn one_for_each_spelling(by_text: Map<Text, Mention>) -> List<Mention> {
  var firsts = Map<Spelling, Mention>()
  for text, mention in by_text { _ = firsts.get_or_insert(Spelling.of_name(text), mention) }

  firsts.values()
}

fn problems_among(mentions: [Mention], role: Role) -> List<Problem> {
  var problems = List<Problem>(), firsts = Map<Text, Mention>()
  for mention in mentions {
    key = loose_key(Text(mention.name))
    if firsts.get(key) is some(first) {
      problems.push(mention.problem("is another spelling of {first.cited()}: use just one"))
    } else {
      firsts[key] = mention
    }
  }

  if role == :detail { return problems }
  for mention in mentions {
    piece = pieces_of(mention.name).first_where(key => firsts.has(key)) else continue
    problems.push(
      mention.problem("looks like a list that has {firsts[piece].cited()}: use | between names")
    )
  }

  problems
}

// The `loose_key` of each name in it, if it were a list. Folding makes a full-width comma plain.
fn pieces_of(name: Name) -> List<Text> {
  folded = unaccented(name)
  if folded.find_in(list_signs) is none { return [] }
  folded.split_in(list_signs).filter(piece => not piece.is_empty()).map(loose_key)
}

fn Mention.cited(self) -> Text { "\"{@text}\" (line {@line})" }

fn Mention.problem(self, complaint: Str) -> Problem {
  Sheet.fitment.problem(@line, "\"{@text}\" {complaint}")
}
