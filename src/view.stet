// What the screen shows, and what each key does.
import extra/term_ui as ui
import ./app { App }
import ./tabletop { max_friction }

// This runs again after every key or timer, so it changes the state only inside a handler.
pub fn show(edit app: App) {
  ui.label("Magnet Pendulum   friction {app.tabletop.friction}/{max_friction}")
  if ui.is_pressed(:char('+'), help: "more friction") { app.change_friction(1) }
  if ui.is_pressed(:char('-'), help: "less friction") { app.change_friction(-1) }
  if ui.is_pressed(:char('q'), help: "quit") { ui.quit() }
  ui.key_help()
}
