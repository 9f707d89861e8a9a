// Collects the names in the fitment file, and finds those that could be misread. That depends on
// which other names there are, so it can't be told from one row.
import ./fit { Name }
import ./sheet { Problem, Sheet }
import ./spelling { Spellings, loose_key }

// Only names with the same role can be mistaken for each other.
pub type Role = detail | value_of(Name)

// Where a name first appears in its role, and how it's written there.
data Mention { line: Size, text: Text }

pub type Glossary {
  pub readonly spellings: Spellings,
  pub line: Size,  // the one that's being read
  mentions: Map<Role, Map<Name, Mention>>,
}

pub fn Glossary.new() -> Glossary {
  Glossary { spellings: Spellings.new(), line: 1, mentions: Map() }
}

pub fn Glossary.add(edit self, role: Role, name: Name, text: Str) {
  edit names = @mentions.get_or_insert(role, Map())
  if names.has(name) { return }
  names[name] = Mention { line: @line, text }
  _ = @spellings.add(text)
}

pub fn Glossary.problems(self) -> List<Problem> {
  var problems = List<Problem>()
  for _, names in @mentions { problems += problems_among(names) }
  problems
}

fn problems_among(names: Map<Name, Mention>) -> List<Problem> {
  var problems = List<Problem>(), firsts = Map<Text, Mention>()
  for name, mention in names {
    key = loose_key(Text(name))
    if firsts.get(key) is some(first) {
      problems.push(mention.problem("is spelled {first.cited()}: use one spelling"))
    } else {
      firsts[key] = mention
    }
  }

  problems
}

fn Mention.cited(self) -> Text { "\"{@text}\" on line {@line}" }

fn Mention.problem(self, complaint: Str) -> Problem {
  Sheet.fitment.problem(@line, "\"{@text}\" {complaint}")
}
