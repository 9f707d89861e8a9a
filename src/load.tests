import ./samples { files_with }

fn problems_in(files: Files) -> List<Text> {
  _ = from_files(files) catch refused { return refused.problems }
  []
}

test "parts are read as a spreadsheet saves them" {
  parts = "\u{feff}Status;Price;Description; Number\r\nDiscontinued;9;Pads; BP-1 \r\n;;;\r\n"
  expect from_files(Files { ..files_with(), parts }).parts == [
    Part {
      number: "BP-1",
      key: "bp1",
      description: "Pads",
      description_key: "pads",
      is_discontinued: true,
    },
  ]
}

test "each mistake in the parts is reported with its line" {
  expect problems_in(files_with(parts: ["A-1,,", "a 1,,", "--,,", "B,,gone"])) == [
    "parts.csv, line 3: a 1 is already listed, as A-1",
    "parts.csv, line 4: a part number needs a letter or a digit",
    "parts.csv, line 5: the status has to be current, discontinued or blank",
  ]
}

test "a file that isn't the expected table is refused" {
  expect problems_in(Files { ..files_with(), parts: "" })
    == ["parts.csv, line 1: there's no number column"]
  expect problems_in(files_with(parts: ["A,,", "B"])) is [problem]
    and problem.starts_with("parts.csv, line 3: ")
}

test "stock is matched to its part however the number is punctuated" {
  catalog = from_files(files_with(parts: ["A-1,,", "B,,"], stock: ["a.1,7"]))
  expect catalog.parts.map(part => part.stock) == [7, 0]
}

test "each mistake in the stock is reported" {
  stock: List<Text> = ["A,1", "A,1", "Z,1", "B,-1", "C,99999999999999999999", "D,"]
  expect problems_in(files_with(parts: ["A,,", "B,,", "C,,", "D,,"], stock: stock)) == [
    "stock.csv, line 3: the stock of A is already given",
    `stock.csv, line 4: "Z" isn't in parts.csv`,
    "stock.csv, line 5: the quantity has to be a whole number, 0 or more",
    "stock.csv, line 6: the quantity has to be a whole number, 0 or more",
    "stock.csv, line 7: the quantity has to be a whole number, 0 or more",
  ]
}

test "each row of the fitment is another listing for its part" {
  catalog = from_files(files_with(parts: ["A,,", "B,,"], fitment: ["B,Vela,,,", "b,Kite,,,ABS=no"]))
  expect catalog.parts.map(part => part.listings.size) == [0, 2]
}

test "a column that could hide a condition is refused" {
  fitment = "number,vehicle,built from,built to,conditions,engine\nA,Vela,,,,diesel"
  expect problems_in(Files { ..files_with(parts: ["A,,"]), fitment }) == [
    "fitment.csv, line 1: the only columns can be number, vehicle, built from, built to, conditions",
  ]
}
