// Takes one call on the built program, from a smudged old number to a placed order.
import ./counter

fn main() {
  counter.write_catalog(
    "CA-10,Caliper,discontinued\nCA-20,New caliper,\nBT-1,Bolt,\n",
    "CA-20,5\nBT-1,7\n",
    "CA-10,Vela,,,\nCA-20,Vela,2014-03-17,,\nBT-1,*,,,\n",
    "N-1,CA-10,CA-20,1\nN-1,CA-10,BT-1,2\n",
  )

  counter.play([
    ("", "New caliper"),
    ("vvela\rb2014-03\r/ca io\r\r", "needs day of build"),
    ("a-17\r", "Can ship today"),
    ("", "3 complete sets"),
    ("o2\r", "1 complete set"),
    ("p\rAnn\r", "Placed as order 1."),
  ])
}
