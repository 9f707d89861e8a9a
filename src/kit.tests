import ./load
import ./samples { id_of }

// Starts at the first of these numbers, and follows the first notice of each.
fn kit_after(catalog: Catalog, numbers: [Str]) -> Kit? {
  var kit = Kit(id_of(catalog, numbers[0]))
  for number in numbers {
    kit = try kit.following(catalog.parts[id_of(catalog, number)].notices[0])
  }

  kit
}

fn catalog_with(stock: [Text], replacements: [Text]) -> Catalog {
  parts: List<Text> = ["A,,", "B,,", "C,,", "D,,"]
  load.from_files(samples.files_with(parts: parts, stock: stock, replacements: replacements))
}

fn sets_after(catalog: Catalog, numbers: [Str]) -> Int? {
  kit_after(catalog, numbers)?.complete_sets(catalog)
}

test "the scarcest part decides, and a partial set doesn't count" {
  kit: List<Text> = ["N,A,B,1", "N,A,C,4"]
  expect sets_after(catalog_with(["B,9", "C,11"], kit), ["A"]) == 2
  expect sets_after(catalog_with(["B,1", "C,11"], kit), ["A"]) == 1
  expect sets_after(catalog_with(["B,9", "C,3"], kit), ["A"]) == 0
}

test "a part that two branches need isn't counted for both" {
  // One A is 2 B and a C, and so 2 D and 7 C.
  catalog = catalog_with(["C,20", "D,20"], ["N,A,B,2", "N,A,C,1", "M,B,C,3", "M,B,D,1"])
  expect sets_after(catalog, ["A", "B"]) == 2
}

test "a quantity that's too large to count gives no kit" {
  catalog = catalog_with([], ["N,A,B,5000000000", "M,B,C,5000000000"])
  expect kit_after(catalog, ["A", "B"]) is none
}
