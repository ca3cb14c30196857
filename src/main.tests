// These tests run the real main on a fake terminal. Time is simulated, so waiting takes no time.
import sockets { FakeSignals }
import system { FakeEnv, FakeLog, FakeStdin, FakeStdout }
import unix { FakeTerminal }

with Env = FakeEnv.new(),
  Log = FakeLog.new(),
  Signals = FakeSignals.new(),
  Stdin = FakeStdin { input: [], stays_open: true },
  Stdout, Console = FakeStdout.new(),
  Terminal = FakeTerminal.new()

test "q quits, and the terminal is put back" {
  // If the q were lost, the program would rightly keep running.
  run_as_written()
  Stdin.after(1s, " ")
  Stdin.after(2s, "q")
  expect main() == 0 and Terminal.mode is :normal
  expect Stdout.out.contains("Stones for Supper")
}

test "Alt with a letter acts as Esc and then that letter" {
  // Planning has no use for q, so Alt-q can only quit by leaving the plan first.
  run_as_written()
  Stdin.after(1s, " t")
  (keys, exit_code) = each(("\x1bq", 0), ("q", 130))
  Stdin.after(2s, keys)
  Stdin.after(3s, "\x03")
  expect main() == exit_code
}

test "Ctrl-C isn't a success" {
  run_as_written()
  Stdin.after(1s, "\x03")
  expect main() == 130
}

test "the terminal is put back after SIGTERM" {
  run_as_written()  // If the signal were lost, the program would rightly keep running.
  Signals.after(1s, :term)
  _ = main()
  expect Terminal.mode is :normal and Signals.exit_signal == :term
}

test "the program says so if there's no terminal" {
  Terminal.attached = false
  expect main() == 1 and Log.lines.any(line => line.contains("can't use the terminal"))
}

test "a floodplain that's too large or isn't a number is refused before the game starts" {
  Env.arguments = [each("4294967296", "abc")]
  expect main() == 2 and Log.lines.any(line => line.contains("FLOODPLAIN"))
  expect Stdout.out.is_empty() and Terminal.mode is :normal
}
