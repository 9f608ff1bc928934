// The screen's layout, and the timer that keeps it moving.
import extra/term_ui as ui
import extra/tui { Style }
import ./app { App }
import ./captions
import ./characters { cells_per_character }
import ./exhibit { Exhibit }
import ./grid { least_extent }
import ./keys
import ./picture
import ./tabletop { max_friction, fine_units_per_millimeter }
import ./viewport { Viewport }

pub const frame_time = 33ms

// Painting stops after this long in each frame, which is the most that it keeps a key waiting,
// apart from the swing in hand.
const paint_time = 20ms

// Even a fast machine takes this many frames over a map, so that the visitor sees it sharpen.
const least_frames_per_map = 75

// From this width up, every caption fits on one line.
const one_line_caption_columns = 72

// This runs again after every key or timer, so it changes the state only inside a handler, or to
// follow the screen's size.
pub fn show(edit exhibit: Exhibit) {
  ui.intercept_keys(event => {
    command = keys.command_for(event) else return false
    exhibit.obey(command)
    true
  })

  // `:auto` keeps the title on a screen that has no room for the map.
  ui.with_size(height: :auto, (columns, lines) => {
    // This comes before the title, which takes one of these lines and tells of the resized map.
    rows = (lines - 1) * cells_per_character
    exhibit.resize(max(columns, least_extent), max(rows, least_extent))
    title_line(exhibit.app)
    ui.canvas((edit frame) => picture.draw(edit frame, exhibit.app, exhibit.palette))
  })

  ui.with_size(height: :fit, (columns, _) => {
    if exhibit.refusal is some(refusal) {
      caption(captions.for_refusal(refusal), Style { bold: true }, columns)
    } else {
      caption(captions.status(exhibit.app), Style {}, columns)
    }
  })

  ui.with_size(height: :fit, (columns, _) => ui.styled_text(keys.help(columns)))
  run_timer(edit exhibit.app)
}

// The timer stops when nothing is moving, so a finished map costs nothing.
fn run_timer(edit app: App) {
  is_busy = app.is_swinging() or not app.basins.is_finished()
  if is_busy and ui.every("frame", frame_time) {
    app.play_swing()
    paint_a_little(edit app)
  }
}

fn paint_a_little(edit app: App) {
  // However slow the machine, each frame brings the map nearer to its end.
  claim app.basins.is_finished() or app.basins.finished_count > old app.basins.finished_count

  deadline = Clock.monotonic() + paint_time
  for _ in 0..app.basins.cell_count().ceil_div(least_frames_per_map) {
    app.paint_next()
    if Clock.monotonic() >= deadline { break }
  }
}

// Its height goes by the width alone, since a new size would repaint the map.
fn caption(text: Str, style: Style, columns: Size) {
  lines = if columns < one_line_caption_columns { 2 } else { 1 }
  ui.column(height: :fixed(lines), () => ui.text(text, style))
}

fn title_line(app: App) {
  percent = 100 * app.basins.finished_count / app.basins.cell_count()
  ui.with_size(height: :fixed(1), (columns, _) => ui.row(gap: 3, () => {
    room_for_name = if app.is_magnified() { 100 } else { 50 }
    if columns >= room_for_name { ui.label("Magnet Pendulum", style: Style { bold: true }) }
    if app.is_magnified() {
      scale = "{app.basins.viewport.zoom.times}x"
      ui.label(scale, style: Style { bold: true }, width: :fixed(scale.size))
      if columns >= 60 { ui.label("cell {cell_width_text(app.basins.viewport)}") }
    }

    ui.label("friction {app.basins.tabletop.friction}/{max_friction}")
    if columns >= 80 { ui.styled_text(keys.title_help(app), wraps: false) }
    ui.spacer()
    ui.label(if app.basins.is_finished() { "map finished" } else { "painting {percent}%" })
  }))
}

// It has at least two figures, as in 38 mm or 0.16 mm.
fn cell_width_text(viewport: Viewport) -> Text {
  millimeters = F64(viewport.cell_width()) / F64(fine_units_per_millimeter)
  var decimals = 0
  while millimeters * 10.0.powi(decimals) < 10.0 { decimals += 1 }
  "{millimeters.to_fixed(decimals)} mm"
}
