// A slow model of what can be shipped for a number on paper. It tries every plan, where a plan says
// of each number whether it's shipped as it is (none), or which of its notices replaces it.
import ./caller { Caller }
import ./fit { Verdict }
import ./paper { Paper }

// `contents` has a quantity for each position in the paper's parts.
pub data Packed { contents: Map<Int, Int>, verdict: Verdict, sets: Int }

// Returns false if the plan goes round a loop.
fn pack(
  written: Paper,
  plan: Map<Int, Int?>,
  part: Int,
  count: Int,
  above: [Int],
  edit contents: Map<Int, Int>,
) -> Bool {
  if above.has(part) { return false }
  some(notice) = plan[part] else {
    contents.get_or_insert(part, 0) += count
    return true
  }

  for new_part, each in written.parts[part].swaps[notice].new_parts {
    if not pack(written, plan, new_part, count * each, above + [part], edit contents) {
      return false
    }
  }

  true
}

fn plans(written: Paper, plan: Map<Int, Int?>, needed: [Int]) -> List<Map<Int, Int?>> {
  part = needed.first_where(each => not plan.has(each)) else return [plan]
  var found = List<Map<Int, Int?>>(), longer = plan
  if written.parts[part].stock > 0 {
    longer[part] = none
    found += plans(written, longer, needed)
  }

  for notice, swap in written.parts[part].swaps {
    longer[part] = notice
    found += plans(written, longer, needed + swap.new_parts.keys())
  }

  found
}

// Every box that could be filled at least once for the part at `opened`.
pub fn in_stock(written: Paper, asking: Caller, opened: Int) -> List<Packed> {
  var boxes = List<Packed>()
  for plan in plans(written, Map(), [opened]) {
    var contents = Map<Int, Int>(), sets = 0
    if not pack(written, plan, opened, 1, [], edit contents) { continue }
    while contents.all((part, count) => count * (sets + 1) <= written.parts[part].stock) {
      sets += 1
    }

    verdict = caller.worst(contents.map((part, _) => asking.on_part(written.parts[part])))
    if sets > 0 { _ = boxes.push_unique(Packed { contents, verdict, sets }) }
  }

  boxes
}

// The least and the most that these boxes could come to at once. If there are few enough mixes to
// try them all, those are the same.
pub fn in_all(written: Paper, boxes: [Packed]) -> (Int, Int) {
  rising = boxes.sorted_by(box => box.sets)
  largest = rising.last() else return (0, 0)
  var mixes = 1
  for box in rising[..rising.size - 1] {
    mixes *= box.sets + 1
    if mixes > 2_000 { return (largest.sets, boxes.sum(each => each.sets)) }
  }

  best = best_mix(written.parts.map(item => item.stock), rising)
  (best, best)
}

fn best_mix(stocks: [Int], boxes: [Packed]) -> Int {
  first = boxes.first() else return 0
  room = first.contents.map((part, count) => stocks[part] / count).min() else panic("it's empty")
  if boxes.size == 1 { return room }
  var left = copy stocks, best = 0
  for sets in 0..=room {
    best = max(best, sets + best_mix(left, boxes[1..]))
    for part, count in first.contents { left[part] -= count }
  }

  best
}
