// These tests run the real main on a fake terminal. Time is simulated, so waiting takes no time.
import sockets { FakeSignals }
import system { FakeDisk, FakeEnv, FakeLog, FakeStdin, FakeStdout }
import unix { FakeTerminal }
import ./typing { ctrl_c, escape, first_solution, right }

// There's no home folder, so nothing is saved.
with Env = FakeEnv.new(),
  Fs, Disk, FileInfo, FileControl = FakeDisk.new(),
  Log = FakeLog.new(),
  Signals = FakeSignals.new(),
  Stdin = FakeStdin { input: [], stays_open: true },
  Stdout, Console = FakeStdout.new(),
  Terminal = FakeTerminal.new()

test "q and then y quits, and the terminal is put back" {
  // If a key were lost, the program would rightly keep running.
  run_as_written()
  Stdin.after(1s, " ")
  Stdin.after(2s, "q")
  Stdin.after(3s, "y")
  expect main() == 0 and Terminal.mode is :normal
  expect Stdout.out.contains("B overlaps A.")
}

test "q alone quits if no block is set down and no puzzle is solved" {
  run_as_written()
  Stdin.after(1s, each("{right}1q", " uq"))
  expect main() == 0 and Terminal.mode is :normal
}

test "Ctrl-C isn't a success" {
  run_as_written()
  Stdin.after(1s, ctrl_c)
  expect main() == 130
}

test "the terminal is put back after SIGTERM" {
  run_as_written()  // If the signal were lost, the program would rightly keep running.
  Signals.after(1s, :term)
  _ = main()
  expect Terminal.mode is :normal and Signals.exit_signal == :term
}

test "Ctrl-C ends it during the question, and the terminal is put back" {
  run_as_written()
  Stdin.after(1s, "{first_solution}?q")
  Stdin.after(2s, escape)
  Stdin.after(3s, "q")
  Stdin.after(4s, ctrl_c)
  expect main() == 130 and Terminal.mode is :normal
  expect Stdout.out.contains("Quit and lose your progress?")
}

test "a signal ends it during the question" {
  run_as_written()
  Stdin.after(1s, " q")
  Signals.after(2s, :term)
  _ = main()
  expect Terminal.mode is :normal and Signals.exit_signal == :term
  expect Stdout.out.contains("Quit and lose your progress?")
}

test "it says so if there's no terminal" {
  Terminal.attached = false
  expect main() == 1 and Log.lines.any(line => line.contains("can't use the terminal"))
}
