// These tests run the real main on a fake terminal. Time is simulated, so waiting takes no time.
import sockets { FakeSignals }
import system { FakeEnv, FakeLog, FakeStdin, FakeStdout }
import unix { FakeTerminal }
import extra/tui

with Env = FakeEnv.new(),
  Log = FakeLog.new(),
  Signals = FakeSignals.new(),
  Stdin = FakeStdin { input: [], stays_open: true },
  Stdout, Console = FakeStdout.new(),
  Terminal = FakeTerminal.new()

test "q quits, and the terminal is put back" {
  // If the q were lost, the program would rightly keep running.
  run_as_written()
  Stdin.after(1s, "\r")
  Stdin.after(2s, "q")
  expect main() == 0 and Terminal.mode is :normal
  expect Stdout.out.contains("Spin faster with X")
}

test "Ctrl-C isn't a success" {
  run_as_written()
  Stdin.after(1s, "\x03")
  expect main() == 130
}

test "the terminal is put back after SIGTERM" {
  run_as_written()  // If the signal were lost, the program would rightly keep running.
  Signals.after(1s, :term)
  _ = main()
  expect Terminal.mode is :normal and Signals.exit_signal == :term
}

test "it says so if there's no terminal" {
  Terminal.attached = false
  expect main() == 1 and Log.lines.any(line => line.contains("can't use the terminal"))
}

const end_of_drawing = "\x1b[?2026l"

test "shrinking the terminal pauses the game" {
  run_as_written()
  Stdin.after(1s, "\rx")
  for (time, rows) in [(2s, 23), (3s, 24)] {
    Terminal.after(time, 80, rows)
    Signals.after(time, :winch)
  }

  Stdin.after(4s, "q")
  expect main() == 0

  // A space may be sent as a move of the cursor, so this reads the output as a terminal would.
  var pane = tui.Pane.new(80, 24, 0), shown = ""
  for drawing in Stdout.out.utf8_lossy().split_text(end_of_drawing) {
    _ = pane.push("{drawing}{end_of_drawing}".bytes)
    shown.add(pane.frame(0).text())
  }

  expect shown.contains("at least 78 by 24") and shown.contains("Paused")
}
