// Types into the built program, PROGRAM, on a terminal of its own, and checks what it draws.
// Only here is time real, so this is where keys are timed.
import exec
import net
import settings
import tasks
import extra/tui

// Plays the program's output on `screen`, which is a terminal emulator, until that shows `text`.
fn wait_for(terminal: net.Conn, edit screen: tui.Pane, text: Str) {
  deadline = Clock.monotonic() + 2m
  while not screen.frame(0).text().contains(text) {
    if Clock.monotonic() > deadline { panic("it kept drawing, but never showed {text}") }
    output = tasks.limit_waits(10s, () => terminal.next()) catch _ { none }
    _ = screen.push(output else panic("it didn't show {text}, but {screen.frame(0).text()}"))
  }
}

// An answer takes about 30 ms, and as long again to emulate here. The limits leave room for a slow
// or busy machine, which may hold up any one key but hardly most of them.
const longest_delay = 1s
const longest_usual_delay = 250ms

fn time_answer(terminal: net.Conn, edit screen: tui.Pane, key: Str, text: Str) -> Duration {
  _ = tasks.sleep(50ms)
  pressed = Clock.monotonic()
  terminal.add(key.bytes)
  wait_for(terminal, edit screen, text)
  delay = Clock.monotonic() - pressed
  if delay > longest_delay { panic("it took {delay} to show {text}") }
  delay
}

fn check_median(delays: [Duration]) {
  median = delays.sorted()[delays.size / 2]
  if median > longest_usual_delay { panic("half of the keys took {median} or more") }
}

fn main() {
  program = settings.program("PROGRAM") else panic("PROGRAM isn't set")
  options = exec.Start {
    input: :terminal,
    output: :terminal,
    rows: 55,
    columns: 200,
    input_permit: exec.any_input(),
  }

  :started(child) = exec.start(program, options) else panic("it didn't start")
  terminal = Exec.stream(child, :input) else panic("it has no terminal")
  var screen = tui.Pane.new(200, 55, 0)
  wait_for(terminal, edit screen, "friction 5/10")
  terminal.add(" ".bytes)
  wait_for(terminal, edit screen, "The bob settled on the")
  wait_for(terminal, edit screen, "map finished")

  // Six magnets and no friction make the slowest map, which takes about half a minute at this size.
  terminal.add("nnnnn-------".bytes)
  wait_for(terminal, edit screen, "friction 0/10")
  var delays = List<Duration>()
  for _ in 0..10 {
    delays.push(time_answer(terminal, edit screen, " ", "Swinging"))
    delays.push(time_answer(terminal, edit screen, "x", "no magnet here"))
  }

  check_median(delays)

  // At each magnification, the view slides, a bob is released, and a key brings the view back.
  delays.clear()
  for times in [3, 9, 27, 81, 243, 729] {
    delays.push(time_answer(terminal, edit screen, "i", "{times}x"))
    delays.push(time_answer(terminal, edit screen, "L".repeat(14) + " ", "Swinging"))
    delays.push(time_answer(terminal, edit screen, "x", "on the whole map"))
  }

  check_median(delays)
  wait_for(terminal, edit screen, "painting")

  // Each step of friction is taken back, the first from 729x.
  delays.clear()
  for friction in 1..=7 {
    delays.push(time_answer(terminal, edit screen, "u", "friction {friction}/10"))
  }

  check_median(delays)
  terminal.add("q".bytes)

  // Read to the end, since it can't end while the terminal's buffer is full.
  while tasks.limit_waits(10s, () => terminal.next()) is not none {}
  if not exec.wait_for_end(child) is :exited(0) { panic("it didn't end cleanly") }
}
