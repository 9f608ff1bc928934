// These tests run the real main on a fake terminal. Time is simulated, so waiting takes no time.
import sockets { FakeSignals }
import system { FakeEnv, FakeLog, FakeStdin, FakeStdout }
import unix { FakeTerminal }
import extra/tui

with Env = FakeEnv.new(),
  Log = FakeLog.new(),
  Signals = FakeSignals.new(),
  Stdin = FakeStdin { input: [], stays_open: true },
  Stdout, Console = FakeStdout.new(),
  Terminal = FakeTerminal.new()

test "q quits, and the terminal is put back" {
  // If the q were lost, the program would rightly keep running.
  run_as_written()
  Stdin.after(1s, "+")
  Stdin.after(2s, "q")
  expect main() == 0 and Terminal.mode is :normal
  expect Stdout.out.contains("friction")
}

// Returns the screen as it was just before the program left it.
fn last_screen() -> tui.Frame {
  (drawn, _) = Stdout.out.cut_bytes("\x1b[?1049l")
  var pane = tui.Pane.new(80, 24, 0)
  _ = pane.push(drawn)
  pane.frame(0)
}

test "a visitor's swing is played to its end while the map paints" {
  run_as_written()
  Stdin.after(100ms, " ")
  Stdin.after(40s, "q")
  expect main() == 0
  screen = last_screen().text()
  expect screen.contains("map finished") and screen.contains("The bob settled on the")
}

test "each kind of terminal gets its own palette" {
  run_as_written()
  (variable, value, red_guess) = each(
    ("COLORTERM", "truecolor", tui.Color.numbered(52)),
    ("TERM", "xterm-256color", tui.Color.numbered(52)),
    ("TERM", "xterm", tui.Color.red),
    ("NO_COLOR", "1", tui.Color.usual),
  )

  Env.vars["TERM"] = "xterm"
  Env.vars[variable] = value
  Stdin.after(200ms, "q")
  expect main() == 0
  screen = last_screen()
  expect screen.runs().any(line => line.any(run => run.style.background == red_guess))
  expect screen.text().contains("rrr") == (variable == "NO_COLOR")
}

// Left to pick the nearest of its colors, such a terminal would show a deep shade as a guess.
test "a terminal with 16 colors shows a finished map in bright ones" {
  run_as_written()
  Env.vars["TERM"] = "xterm"
  Stdin.after(10s, "q")
  expect main() == 0
  screen = last_screen()
  expect screen.text().contains("map finished")
  for line in screen.runs() {
    expect not line.any(run => run.style.background is :red | :blue | :yellow)
  }
}

test "a key that comes right after Esc isn't lost" {
  run_as_written()
  Stdin.after(100ms, "\x1b+")
  Stdin.after(200ms, "q")
  expect main() == 0 and last_screen().text().contains("friction 6/10")
}

test "Ctrl-C isn't a success" {
  run_as_written()
  Stdin.after(1s, "\x03")
  expect main() == 130
}

test "the terminal is put back after SIGTERM" {
  run_as_written()  // If the signal were lost, the program would rightly keep running.
  Signals.after(1s, :term)
  _ = main()
  expect Terminal.mode is :normal and Signals.exit_signal == :term
}

test "it says so if there's no terminal" {
  Terminal.attached = false
  expect main() == 1 and Log.lines.any(line => line.contains("can't use the terminal"))
}
