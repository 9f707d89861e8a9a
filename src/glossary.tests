// Which vehicles, details and values can be in one catalog together.
import ./load { Files }
import ./questions
import ./samples { problems_in }
import ./spelling { name_of }

// Each row has a vehicle and conditions.
fn fitment(rows: [(Text, Text)]) -> Files {
  lines = rows.map(((vehicles, conditions)) => "A,\"{vehicles}\",,,\"{conditions}\"")
  samples.files_with(parts: ["A,,"], fitment: lines)
}

test "two spellings of one name are refused, at the line of the second" {
  (one, other, names): ((Text, Text), (Text, Text), List<Text>) = each(
    (("*", "Engine != 1.6-16V"), ("*", "Engine = 1.6 16V"), ["1.6-16V", "1.6 16V"]),
    (("Škoda Fabia", ""), ("Skoda Fabia", ""), ["Škoda Fabia", "Skoda Fabia"]),
    (("Kia cee'd", ""), ("Kia Ceed", ""), ["Kia cee'd", "Kia Ceed"]),
    (("*", "Rear-brakes = disc"), ("*", "Rear brakes = drum"), ["Rear-brakes", "Rear brakes"]),
  )

  expect problems_in(fitment(each([one, other], [other, one]))) is [problem]
    and problem.starts_with("fitment.csv, line 3: ")
    and names.all(name => problem.contains(name))
}

fn value_count(detail: Str, rows: [(Text, Text)]) -> Int {
  questions.values(load.from_files(fitment(rows)), samples.car([]), name_of(detail)).size
}

test "other punctuation makes two names, case and spaces make one, and each detail has its own" {
  expect value_count("Vehicle", [("Ford Ka", ""), ("Ford Ka+", "")]) == 2
  expect value_count("Engine", [("*", "Engine = 1.6"), ("*", "Engine = 16")]) == 2
  expect value_count("Vehicle", [("Norda T-40", ""), ("NORDA  t-40", "")]) == 1
  expect value_count("Trim", [("*", "Trim = S-Line"), ("*", "Suspension = S Line")]) == 1
}
