// Six copies of the built program place an order at once, and there are bolts for three of them.
import io
import tasks
import ./counter

const clerk_count = 6

shared type Tally { count: Int = 0 }

fn Tally.add(edit self) { @count += 1 }
fn Tally.is_everyone(self) -> Bool { @count == clerk_count }

shared port Ready = Tally { add, is_everyone }

fn main() {
  counter.write_catalog("BT-1,Bolt,\n", "BT-1,7\n", "BT-1,*,,,\n", "")

  // The answer is "Placed as order" or "Not placed".
  steps: List<(Str, Str)> = [("", "Bolt"), ("\ro2\rp\rAnn", "Ann"), ("\r", "laced")]
  with Ready = Tally {} {
    _ = tasks.map_index(clerk_count, _ => counter.play_in_step(steps, "qy", step => {
      if step < steps.size - 1 { return }
      Ready.add()
      while not Ready.is_everyone() and tasks.sleep(1ms) is :woke {}
    }))
  }

  orders = io.read_text("shop/orders.csv")
  numbers = orders.lines()[1..].map(row => "{row.cut(',').0}")
  if numbers != ["1", "2", "3"] { panic("the orders are {orders}") }
  if io.list_names("shop").size != 5 { panic("a file was left behind") }
}
