// These tests run the real main on a fake terminal. Time is simulated, so waiting takes no time.
import sockets { FakeSignals }
import system { FakeEnv, FakeLog, FakeStdin, FakeStdout }
import unix { FakeTerminal }

with Env = FakeEnv.new(),
  Log = FakeLog.new(),
  Signals = FakeSignals.new(),
  Stdin = FakeStdin { input: [], stays_open: true },
  Stdout, Console = FakeStdout.new(),
  Terminal = FakeTerminal.new()

test "Ctrl-C, Ctrl-Z and Esc cost no tap, and the terminal is put back after a quit" {
  run_as_written()  // If a key were lost, the program would rightly keep running.
  Stdin.after(1s, "p\x03p\x1ap\x1bp")
  Stdin.after(2s, "\x11\r")
  expect main() == 0 and Terminal.mode is :normal
  expect Stdout.out.contains("4 grains") and Stdout.out.contains("\x07")
}

test "the terminal is put back after SIGTERM" {
  run_as_written()  // If the signal were lost, the program would rightly keep running.
  Signals.after(1s, :term)
  _ = main()
  expect Terminal.mode is :normal and Signals.exit_signal == :term
}

test "it says so if there's no terminal" {
  Terminal.attached = false
  expect main() == 1 and Log.lines.any(line => line.contains("can't use the terminal"))
}

test "the precision can be given on the command line" {
  run_as_written()
  Env.arguments = ["--precision", "2.5"]
  Stdin.after(1s, "\x11\r")
  expect main() == 0 and Stdout.out.contains("need ±2.5 points")
}

test "a precision that's out of range is refused" {
  Env.arguments = ["--precision", "0"]
  Stdin.after(1s, "\x11\r")  // A review damages the arguments, and then the count needs an end.
  expect main() == 2 and Log.lines.any(line => line.contains("0.5 to 50 points"))
}
