// Draws the tabletop. Each character of the screen shows two cells, one above the other.
import extra/tui { Frame }
import ./app { App }
import ./basins { Basins }
import ./grid { Cell }
import ./inks { Ink, Shade }
import ./tabletop { Friction, Hue }

pub const cells_per_character = 2

// Friction ends a swing sooner in proportion, so steps times friction is about the same on any
// table.
table shade_for(steps_times_friction: Int) -> Shade {
  0..=3200    => 0
  3201..=4200 => 1
  4201..=4900 => 2
  else        => 3
}

fn map_ink(basins: Basins, cell: Cell) -> Ink {
  // A cell is drawn as finished just when it is, and then with its own outcome.
  claim (result is :finished(_, _)) == (basins.ending(cell) is not none)
  claim if result is :finished(outcome, _) { basins.ending(cell)?.outcome == outcome }

  if basins.ending(cell) is some(ending) {
    return :finished(ending.outcome, shade_for(ending.steps * basins.tabletop.friction))
  }

  if basins.guess(cell) is some(outcome) { :guess(outcome) } else { :blank }
}

fn draw_magnets(edit frame: Frame, basins: Basins) {
  for hue in Hue.all {
    cell = basins.grid.cell_at(basins.tabletop.magnet(hue) else continue)
    label = "({inks.initial(hue)})"
    frame.put(cell.column - 1, cell.row / cells_per_character, label, inks.magnet_style(hue))
  }
}

pub fn draw(edit frame: Frame, app: App) {
  for line in 0..frame.rows {
    row = line * cells_per_character
    for column in 0..frame.columns {
      upper = map_ink(app.basins, Cell { column, row })
      lower = map_ink(app.basins, Cell { column, row: row + 1 })
      (text, style) = inks.glyph(upper, lower)
      frame.put(column, line, text, style)
    }
  }

  draw_magnets(edit frame, app.basins)
}
