// What the screen shows, and what each key does.
import extra/term_ui as ui
import extra/tui { Style }
import ./app { App }
import ./picture
import ./tabletop { max_friction }

const frame_time = 33ms

// Painting stops after this long in each frame, which is the most that it keeps a key waiting,
// apart from the swing in hand.
const paint_time = 20ms

// Even a fast machine takes this many frames over a map, so that the visitor sees it sharpen.
const least_frames_per_map = 75

// This runs again after every key or timer, so it changes the state only inside a handler, or to
// follow the screen's size.
pub fn show(edit app: App) {
  title_line(app)
  ui.with_size((columns, lines) => {
    app.resize(max(columns, 1), max(lines, 1) * picture.cells_per_character)
    ui.canvas((edit frame) => picture.draw(edit frame, app))
  })

  ui.key_help()

  if ui.is_pressed(:char('+'), help: "more friction") { app.change_friction(1) }
  if ui.is_pressed(:char('-'), help: "less friction") { app.change_friction(-1) }
  if ui.is_pressed(:char('q'), help: "quit") { ui.quit() }
  if not app.basins.is_finished() and ui.every("frame", frame_time) { paint_a_little(edit app) }
}

fn paint_a_little(edit app: App) {
  deadline = Clock.monotonic() + paint_time
  for _ in 0..app.basins.cell_count().ceil_div(least_frames_per_map) {
    app.paint_next()
    if Clock.monotonic() >= deadline { break }
  }
}

fn title_line(app: App) {
  percent = 100 * app.basins.finished_count / app.basins.cell_count()
  ui.with_size(height: :fixed(1), (columns, _) => ui.row(gap: 3, () => {
    if columns >= 50 { ui.label("Magnet Pendulum", style: Style { bold: true }) }
    ui.label("friction {app.basins.tabletop.friction}/{max_friction}")
    ui.spacer()
    ui.label(if app.basins.is_finished() { "map finished" } else { "painting {percent}%" })
  }))
}
