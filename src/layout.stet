// What goes where on the screen. From the top, that's the title, the map, the caption and the keys.
import extra/term_ui as ui
import extra/tui { Run, Style }
import ./app { App }
import ./captions
import ./characters { cells_per_character }
import ./exhibit { Exhibit }
import ./grid { least_extent }
import ./picture
import ./tabletop { fine_units_per_millimeter, max_friction }
import ./viewport { Viewport }

// These are all of the widths where the layout changes. Each is the least at which its comment
// holds.
const whole_hint_columns = 40          // The list of keys keeps each key beside its word.
const name_columns = 50                // The title at 1x has the exhibit's name.
const cell_width_columns = 60          // A magnified title has a cell's width.
const one_line_caption_columns = 72    // Every caption fits on one line.
const title_help_columns = 80          // The title tells of the keys that the list leaves out.
const name_beside_scale_columns = 100  // A magnified title has the exhibit's name.

// The map takes the room that the rest leaves, so this is also where it's resized.
pub fn draw(edit exhibit: Exhibit) {
  // `:auto` keeps the title on a screen that has no room for the map.
  ui.with_size(height: :auto, (columns, lines) => {
    // This comes before the title, which takes one of these lines and tells of the resized map.
    rows = (lines - 1) * cells_per_character
    exhibit.resize(max(columns, least_extent), max(rows, least_extent))
    title_line(exhibit.app)
    ui.canvas((edit frame) => picture.draw(edit frame, exhibit.app, exhibit.palette))
  })

  ui.with_size(height: :fit, (columns, _) => caption(exhibit, columns))
  ui.with_size(height: :fit, (columns, _) => ui.styled_text(key_list(columns)))
}

fn title_line(app: App) {
  percent = 100 * app.basins.finished_count / app.basins.cell_count()
  ui.with_size(height: :fixed(1), (columns, _) => ui.row(gap: 3, () => {
    room_for_name = if app.is_magnified() { name_beside_scale_columns } else { name_columns }
    if columns >= room_for_name { ui.label("Magnet Pendulum", style: Style { bold: true }) }
    if app.is_magnified() {
      scale = "{app.basins.viewport.zoom.times}x"
      ui.label(scale, style: Style { bold: true }, width: :fixed(scale.size))
      if columns >= cell_width_columns { ui.label("cell {cell_width_text(app.basins.viewport)}") }
    }

    ui.label("friction {app.basins.tabletop.friction}/{max_friction}")
    if columns >= title_help_columns { ui.styled_text(title_help(app), wraps: false) }
    ui.spacer()
    ui.label(if app.basins.is_finished() { "map finished" } else { "painting {percent}%" })
  }))
}

// It has at least two figures, as in 38 mm or 0.16 mm.
fn cell_width_text(viewport: Viewport) -> Text {
  millimeters = F64(viewport.cell_width()) / F64(fine_units_per_millimeter)
  var decimals = 0
  while millimeters * 10.0.powi(decimals) < 10.0 { decimals += 1 }
  "{millimeters.to_fixed(decimals)} mm"
}

// Its height goes by the width alone, since a new size would repaint the map.
fn caption(exhibit: Exhibit, columns: Size) {
  lines = if columns < one_line_caption_columns { 2 } else { 1 }
  ui.column(height: :fixed(lines), () => {
    if exhibit.refusal is some(refusal) {
      ui.text(captions.for_refusal(refusal), Style { bold: true })
    } else {
      ui.text(captions.status(exhibit.app), Style {})
    }
  })
}

const hints = [
  ("←↑↓→", "move"),
  ("space", "swing"),
  ("a", "add"),
  ("c", "carry"),
  ("x", "remove"),
  ("+-", "friction"),
  ("n", "new"),
  ("q", "quit"),
]

fn key_list(columns: Size) -> List<Run> {
  // Here, keeping each key beside its word could take another line from the map.
  if columns < whole_hint_columns { return runs_for(hints) }

  var runs = List<Run>(), used = 0
  for (key, action) in hints {
    if used + tui.display_width("{key} {action}") > columns {
      runs.push(Run { text: "\n" })
      used = 0
    }

    hint = runs_for([(key, action)])
    used += tui.row_width(hint)
    runs += hint
  }

  runs
}

// These go in the title. The other hints all but fill 80 columns, and a second line of them would
// come out of the map. A magnified view's title needs the room of the last for its scale.
fn title_help(app: App) -> List<Run> {
  zoom_help = runs_for([("i", "magnify"), ("o", "back")])
  if app.is_magnified() { zoom_help } else { zoom_help + runs_for([("u", "undo")]) }
}

fn runs_for(keys: [(Str, Str)]) -> List<Run> {
  keys.flat_map(((key, action)) => [
    Run { text: key, style: Style { bold: true } },
    Run { text: " {action}  ", style: Style { dim: true } },
  ])
}
