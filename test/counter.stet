// Runs the built program, PROGRAM, on a terminal of its own, for the scripts beside this file.
import exec
import io
import net
import settings
import tasks
import extra/tui

const patience = 60s

// Each argument is the rows of one file, without its headings.
pub fn write_catalog(parts: Str, stock: Str, fitment: Str, replacements: Str) {
  io.make_folders("shop")
  io.save("shop/parts.csv", "number,description,status\n{parts}")
  io.save("shop/stock.csv", "number,quantity\n{stock}")
  io.save("shop/fitment.csv", "number,vehicle,built from,built to,conditions\n{fitment}")
  io.save("shop/replacements.csv", "notice,old,new,quantity\n{replacements}")
}

// Starts the program, and for each step types its keys and waits for the screen to show its text.
pub fn play(steps: [(Str, Str)]) {
  play_in_step(steps, "q", _ => {})
}

// The same, but it calls `wait` with each step's position first, and quits by the given keys.
pub fn play_in_step(steps: [(Str, Str)], quit: Str, wait: fn(Size)) {
  program = settings.program("PROGRAM") else panic("PROGRAM isn't set")
  options = exec.Start {
    input: :terminal,
    output: :terminal,
    rows: 24,
    columns: 80,
    input_permit: exec.any_input(),
  }

  :started(child) = exec.start("{program} shop", options) else panic("it didn't start")
  terminal = Exec.stream(child, :input) else panic("it has no terminal")
  var screen = tui.Pane.new(80, 24, 0)
  for at, (keys, text) in steps {
    wait(at)
    start = Clock.monotonic()
    terminal.add(keys.bytes)
    wait_for(terminal, edit screen, text)
    Console.print("{(Clock.monotonic() - start).ms()} ms: {text}")
  }

  // Read to the end, since it can't end while the terminal's buffer is full.
  terminal.add(quit.bytes)
  while tasks.limit_waits(patience, () => terminal.next()) is not none {}
  if not exec.wait_for_end(child) is :exited(0) { panic("it didn't end cleanly") }
}

fn wait_for(terminal: net.Conn, edit screen: tui.Pane, text: Str) {
  while not screen.frame(0).text().contains(text) {
    output = tasks.limit_waits(patience, () => terminal.next()) catch _ { none }
    _ = screen.push(output else panic("it didn't show {text}, but {screen.frame(0).text()}"))
  }
}
