// These tests run the real main on a fake terminal. Time is simulated, so waiting takes no time.
import sockets { FakeSignals }
import system { FakeEnv, FakeLog, FakeStdin, FakeStdout }
import unix { FakeTerminal }

with Env = FakeEnv.new(),
  Log = FakeLog.new(),
  Signals = FakeSignals.new(),
  Stdin = FakeStdin { input: [], stays_open: true },
  Stdout, Console = FakeStdout.new(),
  Terminal = FakeTerminal.new()

test "Esc quits, and the terminal is put back" {
  // If the Esc were lost, the program would rightly keep running.
  run_as_written()
  Stdin.after(1s, "?")
  Stdin.after(2s, "\x1b")
  expect main() == 0 and Terminal.mode is :normal
  expect Stdout.out.contains("It's")
}

test "Ctrl-C isn't a success" {
  run_as_written()
  Stdin.after(1s, "\x03")
  expect main() == 130
}

test "the terminal is put back after SIGTERM" {
  run_as_written()  // If the signal were lost, the program would rightly keep running.
  Signals.after(1s, :term)
  _ = main()
  expect Terminal.mode is :normal and Signals.exit_signal == :term
}

test "it says so if there's no terminal" {
  Terminal.attached = false
  expect main() == 1 and Log.lines.any(line => line.contains("can't use the terminal"))
}

test "the seed and the level choose the question" {
  run_as_written()
  Env.arguments = ["--level", "sixteenths", "--seed", "4"]
  Stdin.after(1s, "\x1b")
  expect main() == 0 and Stdout.out.contains(`31' 7 15/16"`)
}

test "a level or a seed that can't be used is refused before anything is drawn" {
  (flag, value, reason) = each(
    ("--level", "tenths", "has to be one of halves, eighths, sixteenths"),
    ("--seed", "x", "has to be an integer"),
  )
  Env.arguments = [flag, value]
  expect main() == 2 and Stdout.out.is_empty()
  expect Log.lines.any(line => line.contains(flag) and line.contains(reason))
}
