import random { Rng }
import ./fit { Car }
import ./load
import ./paper { one_of }
import ./samples
import ./supply

// A quantity for each of some positions in a list of stocks.
type Recipe = Map<Int, Int>

// Packs the offers for a number that each of these recipes replaces, and checks that it's in stock.
fn packed(stocks: [Int], recipes: [Recipe], steps: Size = max_steps) -> Packing {
  var replacements = List<Text>()
  for at, recipe in recipes {
    replacements += recipe.map((part, quantity) => "N{at},OLD,P{part},{quantity}")
  }

  parts = List.filled_by(stocks.size, at => "P{at},,") + ["OLD,,"]
  stock = List.filled_by(stocks.size, at => "P{at},{stocks[at]}")
  catalog = load.from_files(samples.files_with(parts, stock, replacements: replacements))
  offers = supply.follow(catalog, Car {}, samples.id_of(catalog, "OLD")).offers
  found = pack(catalog, offers, steps)
  for id: PartId, part in catalog.parts {
    expect part.stock >= found.batches.sum(batch => {
      i128(batch.sets) * (offers[batch.offer].kit.parts.get(id) else 0)
    })
  }

  found
}

fn most(stocks: [Int], recipes: [Recipe]) -> i128 {
  found = packed(stocks, recipes)
  expect found.is_best
  found.sets()
}

// Each letter is one of the part at that position, so "aab" is two of the first and a second.
fn recipes_of(words: Str) -> List<Recipe> {
  words.words().map(word => {
    var recipe = Recipe()
    for letter in word.bytes { recipe.increment(Int(letter - 'a')) }
    recipe
  })
}

test "offers that share nothing add up" { expect most([2, 1, 7], recipes_of("a b cc")) == 6 }

test "a part that two offers need is only counted once" {
  expect most([3, 3, 3], recipes_of("ac bc")) == 3
  expect most([3, 3, 5], recipes_of("ac bc")) == 5
  expect most([7], recipes_of("aa aaa")) == 3
}

test "the largest offer is left alone if it would spoil two others" {
  expect most([4, 4, 3, 3], recipes_of("ab ac bd")) == 7
  expect most([4, 4, 4, 4], recipes_of(each("ab ac bd", "ac ab bd", "bd ac ab"))) == 8
}

test "half sets don't count, however large the stock is" {
  stock = each(1, 1001, 1_000_000_000_001, Int.max_value())
  expect most([stock, stock, stock], recipes_of("ab bc ac")) == i128(stock) * 3 / 2
}

test "a total can be more than an Int holds" {
  expect most([Int.max_value(); 2], recipes_of("a b")) == i128(Int.max_value()) * 2
}

test "when the steps run out, it says so, and still has the largest offer" {
  found = packed([4, 4, 3, 3], recipes_of("ac bd ab"), steps: 1)
  expect found.sets() == 4 and not found.is_best
}

test "so it does when its numbers grow too large" {
  huge = 1_000_000_000_000_000
  recipes = List.filled_by(4, at => Map.of_pairs([(at, huge + at), ((at + 1) % 4, huge * 2 - 7)]))
  found = packed([Int.max_value(); 4], recipes)
  expect found.sets() >= 4611 and not found.is_best
}

fn draw_recipes(edit rng: Rng, count: Size, parts: Size) -> List<Recipe> {
  List.filled_by(count, _ => {
    size = rng.between(1, min(parts, 4))
    Map.of(
      rng.sample(List.filled_by(parts, at => at), size),
      part => (part, one_of(edit rng, [1, 1, 1, 2, 2, 3, 4, 5])),
    )
  })
}

// Tries every number of sets of the first recipe, with the best that the others can then do.
fn slow_most(stocks: [Int], recipes: [Recipe]) -> Int {
  first = recipes.first() else return 0
  var left = copy stocks, sets = 0, best = 0
  while left.all(stock => stock >= 0) {
    best = max(best, sets + slow_most(left, recipes[1..]))
    for part, quantity in first { left[part] -= quantity }
    sets += 1
  }

  best
}

test "it's the most that trying every mix finds" (seed: u64) {
  var rng = random.new(seed)
  stocks = List.filled_by(rng.between(1, 5), _ => rng.below(20))
  recipes = draw_recipes(edit rng, rng.between(1, 6), stocks.size)
  expect most(stocks, recipes) == slow_most(stocks, recipes)
}

test "a dozen offers with large stocks are settled, and alike in any order" (seed: u64) {
  var rng = random.new(seed), recipes = draw_recipes(edit rng, 12, 8)
  stocks = List.filled_by(8, _ => rng.between(1_000, 1_000_000))
  first = most(stocks, recipes)
  rng.shuffle(edit recipes)
  expect most(stocks, recipes) == first
}

test "where each of a kit's components has versions, the scarcest component decides" (seed: u64) {
  var rng = random.new(seed), stocks = List<Int>(), recipes: List<Recipe> = [Map()]
  var scarcest = Int.max_value()
  for versions in one_of(edit rng, [[2, 2, 2], [3, 3, 3], [4, 5, 5]]) {
    var longer = List<Recipe>(), sets = 0
    for _ in 0..versions {
      (stock, quantity) = (rng.below(3000), rng.between(1, 4))
      longer += recipes.map(
        recipe => Map.of_pairs(
          recipe.map((part, count) => (part, count)) + [(stocks.size, quantity)]
        )
      )
      stocks.push(stock)
      sets += stock / quantity
    }

    (recipes, scarcest) = (longer, min(scarcest, sets))
  }

  expect most(stocks, recipes) == scarcest
}
