// These tests run the real main on a fake terminal. Time is simulated, so waiting takes no time.
import sockets { FakeSignals }
import system { FakeEnv, FakeLog, FakeStdin, FakeStdout }
import unix { FakeTerminal }

with Env = FakeEnv.new(),
  Log = FakeLog.new(),
  Signals = FakeSignals.new(),
  Stdin = FakeStdin { input: [], stays_open: true },
  Stdout, Console = FakeStdout.new(),
  Terminal = FakeTerminal.new()

test "Q and then Y quits a run, and the terminal is put back" {
  // If the y were lost, the program would rightly keep running.
  run_as_written()
  Stdin.after(1s, "\rc")
  Stdin.after(2s, "qqqqq\x1b")
  Stdin.after(3s, "y")
  began = Clock.monotonic()
  expect main() == 0 and Terminal.mode is :normal
  expect Clock.monotonic() - began >= 3s
  expect Stdout.out.contains("energy") and Stdout.out.contains("Quit?")
}

test "one Q quits when no run is under way" {
  run_as_written()
  Stdin.after(1s, each("q", "\rq"))
  expect main() == 0 and Terminal.mode is :normal
}

test "Ctrl-C isn't a success" {
  run_as_written()

  // These lead to the title, a wait, a flight, a pause and the question.
  Stdin.after(1s, each("", "\r", "\rc", "\rcp", "\rcq"))
  Stdin.after(2s, "\x03")
  expect main() == 130
}

test "the terminal is put back after SIGTERM" {
  run_as_written()  // If the signal were lost, the program would rightly keep running.
  Signals.after(1s, :term)
  _ = main()
  expect Terminal.mode is :normal and Signals.exit_signal == :term
}

test "it says so if there's no terminal" {
  Terminal.attached = false
  expect main() == 1 and Log.lines.any(line => line.contains("can't use the terminal"))
}
