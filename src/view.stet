// Ties the exhibit to a terminal: its keys, its screen, and the timer that keeps it moving.
import extra/term_ui as ui
import ./app { App }
import ./exhibit { Exhibit }
import ./keys
import ./layout

pub const frame_time = 33ms

// Painting stops after this long in each frame, which is the most that it keeps a key waiting,
// apart from the swing in hand.
const paint_time = 20ms

// Even a fast machine takes this many frames over a map, so that the visitor sees it sharpen.
const least_frames_per_map = 75

// This runs again after every key or timer, so it changes the state only inside a handler, or to
// follow the screen's size.
pub fn show(edit exhibit: Exhibit) {
  ui.intercept_keys(event => {
    command = keys.command_for(event) else return false
    exhibit.obey(command)
    true
  })

  layout.draw(edit exhibit)
  run_timer(edit exhibit.app)
}

// The timer stops when nothing is moving, so a finished map costs nothing.
fn run_timer(edit app: App) {
  is_busy = app.is_swinging() or not app.basins.is_finished()
  if is_busy and ui.every("frame", frame_time) {
    app.play_swing()
    paint_a_little(edit app)
  }
}

fn paint_a_little(edit app: App) {
  // However slow the machine, each frame brings the map nearer to its end.
  claim app.basins.is_finished() or app.basins.finished_count > old app.basins.finished_count

  deadline = Clock.monotonic() + paint_time
  for _ in 0..app.basins.cell_count().ceil_div(least_frames_per_map) {
    app.paint_next()
    if Clock.monotonic() >= deadline { break }
  }
}
