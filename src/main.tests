// These tests run the real main on a fake terminal. Time is simulated, so waiting takes no time.
import sockets { FakeSignals }
import system { FakeEnv, FakeLog, FakeStdin, FakeStdout }
import unix { FakeTerminal }
import ./counter { Counter }
import ./keyboard { ctrl_c }
import ./samples

with Env = FakeEnv { vars: Map(), arguments: ["shop"] },
  Fs, Disk = samples.disk_with_demo(),
  Log = FakeLog.new(),
  Signals = FakeSignals.new(),
  Stdin = FakeStdin { input: [], stays_open: true },
  Stdout, Console = FakeStdout.new(),
  Terminal = FakeTerminal.new()

test "q quits, and the terminal is put back" {
  // If the q were lost, the program would rightly keep running.
  run_as_written()
  Stdin.after(2s, "q")
  expect main() == 0 and Terminal.mode is :normal
  expect Stdout.out.contains("BP-4410")
}

test "Ctrl-C isn't a success" {
  run_as_written()
  Stdin.after(1s, ctrl_c)
  expect main() == 130
}

test "Ctrl-C drops the lines without asking, and they hold nothing" {
  run_as_written()
  Stdin.after(1s, "/bt1240\r\ro2\r")
  Stdin.after(2s, ctrl_c)
  expect main() == 130 and not Fs.files.has("shop/orders.csv")
  expect Stdout.out.contains("15 in stock") and not Stdout.out.contains("Drop")

  var clerk = Counter()
  expect clerk.stock_of("BT 12.40") == "17 in stock"
}

test "the terminal is put back after SIGTERM" {
  run_as_written()  // If the signal were lost, the program would rightly keep running.
  Signals.after(1s, :term)
  _ = main()
  expect Terminal.mode is :normal and Signals.exit_signal == :term
}

test "it says so if there's no terminal" {
  Terminal.attached = false
  expect main() == 1 and Log.lines.any(line => line.contains("can't use the terminal"))
}

test "a catalog with a mistake is refused before the screen opens" {
  run_as_written()
  Fs.write_file("shop/parts.csv", "number,description,status\nA,,\nA,,\n")
  expect main() == 1 and Stdout.out.is_empty()
  expect Log.lines == ["partfit: parts.csv, line 3: A is already listed, as A"]
}

test "a missing file is named" {
  run_as_written()
  _ = Fs.files.swap_remove("shop/parts.csv")
  expect main() == 1 and Log.lines == ["partfit: shop/parts.csv: no such file or folder"]
}
