import ./load
import ./samples

test "what's held is taken from the stock, down to none" {
  whole = load.from_files(samples.files_with(["A,,", "B,,", "C,,"], ["A,5", "B,5", "C,5"]))
  left = whole.without(Map.of_pairs([("a", 2), ("c", 9), ("unlisted", 1)]))
  expect left.parts.map(part => part.stock) == [3, 5, 0]
}
