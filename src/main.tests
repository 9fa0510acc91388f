// These tests run the real main on a fake terminal. Time is simulated, so waiting takes no time.
import sockets { FakeSignals }
import system { FakeEnv, FakeLog, FakeStdin, FakeStdout }
import unix { FakeTerminal }
import ./keyboard { escape }

with Env = FakeEnv.new(),
  Log = FakeLog.new(),
  Signals = FakeSignals.new(),
  Stdin = FakeStdin { input: [], stays_open: true },
  Stdout, Console = FakeStdout.new(),
  Terminal = FakeTerminal.new()

test "q quits, and the terminal is put back" {
  // If the q were lost, the program would rightly keep running.
  run_as_written()
  Stdin.after(1s, "\r")
  Stdin.after(2s, "q")
  Stdin.after(3s, "y")
  expect main() == 0 and Terminal.mode is :normal
  expect Stdout.out.contains("Cloth 1 of 5") and Stdout.out.contains("Profit: £0.")
}

test "Ctrl-C isn't a success" {
  run_as_written()
  Stdin.after(1s, "\x03")
  expect main() == 130
}

test "the terminal is put back after SIGTERM" {
  run_as_written()  // If the signal were lost, the program would rightly keep running.
  Signals.after(1s, :term)
  _ = main()
  expect Terminal.mode is :normal and Signals.exit_signal == :term
}

test "it says so if there's no terminal" {
  Terminal.attached = false
  expect main() == 1 and Log.lines.any(line => line.contains("can't use the terminal"))
}

test "a seed chooses the bundle, and is printed at the end" {
  run_as_written()
  Env.arguments = ["--seed", "2"]
  Stdin.after(1s, "\r")
  Stdin.after(2s, "o150\r")
  Stdin.after(3s, "qy")
  expect main() == 0 and Stdout.out.contains("moss and straw herringbone")
  expect Stdout.out.contains("Profit: -£55. To see this bundle again, pass --seed 2")
}

test "the profit that's printed includes the piece" {
  run_as_written()
  Env.arguments = ["--seed", "11"]
  Stdin.after(1s, "\r")
  Stdin.after(2s, "4o114\r")
  Stdin.after(3s, "qy")
  expect main() == 0 and Stdout.out.contains("Profit: £51.")
}

test "Esc and a key that arrives right behind it are both read" {
  run_as_written()
  Stdin.after(1s, "\ro")
  Stdin.after(2s, "{escape}+")
  Stdin.after(3s, "\x03")
  expect main() == 130 and Stdout.out.contains("at arm's length")
}

test "a seed that isn't a number from 0 to 4294967295 is refused" {
  Env.arguments = ["--seed", each("tweed", "-1", "4294967296")]
  expect main() == 2 and Terminal.mode is :normal
}

test "the number that's printed is that of the last bundle dealt" {
  run_as_written()
  Env.arguments = ["--seed", "4294967295"]
  Stdin.after(1s, "\r" + "opn".repeat(5))
  Stdin.after(2s, "\r?")
  Stdin.after(3s, "q")
  expect main() == 0
  expect Stdout.out.contains("Profit: £0. To see this bundle again, pass --seed 0\n")
}
