// A slow model of what can be shipped for a number on paper. It tries every plan, where a plan says
// of each number whether it's shipped as it is (none), or which of its notices replaces it.
import ./caller { Caller }
import ./fit { Verdict }
import ./paper { Paper }

// `contents` has a quantity for each position in the paper's parts.
pub data Packed { contents: Map<Int, Int>, verdict: Verdict, sets: Int }

// Returns false if the plan goes round a loop.
fn pack(
  written: Paper,
  plan: Map<Int, Int?>,
  part: Int,
  count: Int,
  above: [Int],
  edit contents: Map<Int, Int>,
) -> Bool {
  if above.has(part) { return false }
  some(notice) = plan[part] else {
    contents.get_or_insert(part, 0) += count
    return true
  }

  for new_part, each in written.parts[part].swaps[notice].new_parts {
    if not pack(written, plan, new_part, count * each, above + [part], edit contents) {
      return false
    }
  }

  true
}

fn plans(written: Paper, plan: Map<Int, Int?>, needed: [Int]) -> List<Map<Int, Int?>> {
  part = needed.first_where(each => not plan.has(each)) else return [plan]
  var found = List<Map<Int, Int?>>(), longer = plan
  if written.parts[part].stock > 0 {
    longer[part] = none
    found += plans(written, longer, needed)
  }

  for notice, swap in written.parts[part].swaps {
    longer[part] = notice
    found += plans(written, longer, needed + swap.new_parts.keys())
  }

  found
}

// Every box that could be filled at least once for the part at `opened`.
pub fn in_stock(written: Paper, asking: Caller, opened: Int) -> List<Packed> {
  var boxes = List<Packed>()
  for plan in plans(written, Map(), [opened]) {
    var contents = Map<Int, Int>(), sets = 0
    if not pack(written, plan, opened, 1, [], edit contents) { continue }
    while contents.all((part, count) => count * (sets + 1) <= written.parts[part].stock) {
      sets += 1
    }

    verdict = caller.worst(contents.map((part, _) => asking.on_part(written.parts[part])))
    if sets > 0 { _ = boxes.push_unique(Packed { contents, verdict, sets }) }
  }

  boxes
}
