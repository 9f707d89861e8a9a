import ./samples { files_with }

fn problems_in(files: Files) -> List<Text> {
  _ = from_files(files) catch refused { return refused.problems }
  []
}

test "parts are read as a spreadsheet saves them" {
  parts = "\u{feff}Status;Price;Description; Number\r\nDiscontinued;9;Pads; BP-1 \r\n;;;\r\n"
  expect from_files(Files { ..files_with(), parts }).parts
    == [Part { number: "BP-1", key: "bp1", description: "Pads", is_discontinued: true }]
}

test "each mistake in the parts is reported with its line" {
  expect problems_in(files_with(parts: ["A-1,,", "a 1,,", "--,,", "B,,gone"])) == [
    "parts.csv, line 3: a 1 is already listed, as A-1",
    "parts.csv, line 4: a part number needs a letter or a digit",
    "parts.csv, line 5: the status has to be current, discontinued or blank",
  ]
}

test "a file that isn't the expected table is refused" {
  expect problems_in(Files { ..files_with(), parts: "" })
    == ["parts.csv, line 1: there's no number column"]
  expect problems_in(files_with(parts: ["A,,", "B"])) is [problem]
    and problem.starts_with("parts.csv, line 3: ")
}
