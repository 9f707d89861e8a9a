// With 200,000 parts and 8,000 engines, "something else" has to be about as quick as a named
// engine.
import ./counter

const part_count = 200_000
const engine_count = 8_000
const page_down = "\x1b[6~"

// Returns the time to answer for the engine by these keys, and then the time to search.
fn time_call(keys: Str, answer: Str, ruled_out: Str) -> (Duration, Duration) {
  recorded = "Engine: {answer}"
  steps: List<(Str, Str)> = [
    ("", "Depends on a detail: 200,000"),
    ("d\x1b[B\x1b[B\r", "type to narrow"),
    (keys, recorded),
    ("/brake pad", "Number  brake pad"),
    ("\r", ruled_out),
  ]

  var starts = List<MonotonicTime>()
  counter.play_in_step(steps, "q", _ => starts.push(Clock.monotonic()))
  (starts[3] - starts[2], starts[4] - starts[3])
}

// This leaves room for a busy machine.
fn check_time(job: Str, taken: Duration, usual: Duration) {
  if taken > usual * 3 + 2s { panic("{job} took {taken}, and {usual} with a named engine") }
}

fn main() {
  var parts = "", fitment = ""
  for index in 0..part_count {
    number = "P-{index.zero_pad(6)}"
    parts.add("{number},Front brake pad set,\n")
    for row in index * 3..index * 3 + 3 {
      fitment.add("{number},Car {row / 7 % 2000},,,Engine = E{(row % engine_count).zero_pad(4)}\n")
    }
  }

  counter.write_catalog(parts, "", fitment, "")
  named = time_call("E0042\r", "E0042", "Doesn't fit: 199,925")
  to_the_end = page_down.repeat(engine_count / 8)
  other = time_call("{to_the_end}\r", "something else", "Doesn't fit: 200,000")
  check_time("the answer", other.0, named.0)
  check_time("the search", other.1, named.1)
}
