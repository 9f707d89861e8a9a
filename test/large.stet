// Takes a call on a large distributor's catalog: 200,000 parts, 600,000 listings, 2,000 vehicles,
// a chain of 5,000 notices, and 200,000 rows of orders.
import io
import ./counter

const part_count = 200_000
const chain_length = 5_000

fn number(index: Int) -> Text { "PN-{index.zero_pad(6)}" }

fn main() {
  var parts = "", stock = "", fitment = "", replacements = ""
  var orders = "order,caller,number,quantity,shipped\n"
  for index in 0..part_count {
    parts.add("{number(index)},Front brake part {index % 997},\n")
    if index >= chain_length { stock.add("{number(index)},{index % 7 + 1}\n") }
    orders.add("{index + 1},Ann,{number(index)},1,{if index % 2 == 0 { "yes" } else { "" }}\n")
    for other in 0..3 {
      vehicle = "Make Model {((index + other) % 2000).zero_pad(4)}"
      fitment.add("{number(index)},{vehicle},2014-03-17,,Engine = 1.6 | 2.0; ABS != no\n")
    }

    if index < chain_length {
      replacements.add("N-{index},{number(index)},{number(index + 1)},1\n")
    }
  }

  counter.write_catalog(parts, stock, fitment, replacements)
  io.save("shop/orders.csv", orders)
  counter.play([
    ("", "Depends on a detail: 200,000"),
    ("", "may ship"),
    ("\x1b[6~".repeat(20), "PN-000290"),
    ("/p", "Number  p"),
    ("n1*9?9", "Number  pn1*9?9"),
    ("\r/\rv", "type to narrow"),
    ("model 1000\r", "Depends on a detail: 300 "),
    ("b2015\ra16\ra\x1b[B\x1b[B\r", "Fits: 300 "),
    ("/pn000000\r", "Doesn't fit: 1"),
    ("", "3 can ship"),
    ("\r", "1 × PN-005000"),
    ("", "Can ship today: 3 in all"),
    ("o1\r", "Order: 1 line"),
    ("o1\r", "1 in stock"),
    ("", "Can ship today: 1 in all"),
    ("r", "Reloaded"),
    ("p", "2 sets for PN-000000"),
    ("\rBob\r", "Placed as order 200001."),
  ])
}
