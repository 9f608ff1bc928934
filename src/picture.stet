// Draws the tabletop: the map, and the cursor, the magnets and the bob over it.
import extra/tui { Frame, Style }
import ./app { App }
import ./basins { Basins }
import ./characters {
  Character, cells_per_character, character_of, characters_under, first_character,
}
import ./grid { Cell }
import ./inks { Ink, Palette, Shade }
import ./signposts
import ./swing { Swing }
import ./tabletop { Hue }
import ./viewport { Viewport }

// A magnet's letter goes between these, which are square if the cursor could grab it.
const round_brackets = "( )"
const square_brackets = "[ ]"

// How many of the bob's latest steps make its bright tail.
const tail_steps = 40

// Twice the friction ends a swing in half the steps, so their product suits any table.
table shade_for(steps_times_friction: Int) -> Shade {
  0..=3200    => 0
  3201..=4200 => 1
  4201..=4900 => 2
  else        => 3
}

fn map_ink(basins: Basins, cell: Cell) -> Ink {
  // A cell is drawn as finished just when it is, and then with its own outcome.
  claim (result is :finished(_, _)) == (basins.ending(cell) is not none)
  claim if result is :finished(outcome, _) { basins.ending(cell)?.outcome == outcome }
  claim if result is :guess(outcome) { basins.guess(cell) == outcome }

  // Not even a guess shows on a map that a change has cleared.
  claim if basins.is_blank() { result is :blank }

  if basins.ending(cell) is some(ending) {
    return :finished(ending.outcome, shade_for(ending.steps * basins.tabletop.friction))
  }

  if basins.guess(cell) is some(outcome) { :guess(outcome) } else { :blank }
}

// What's drawn over the map.
type Marks = Map<Cell, Ink>

fn mark_path(edit marks: Marks, watched: Swing, old_ink: Ink) {
  path = watched.path
  for step in 1..path.size {
    ink: Ink = if step >= path.size - tail_steps { :fresh_path } else { old_ink }
    mark_line(edit marks, path[step - 1], path[step], ink)
  }
}

// A fast bob crosses several cells in a step. This leaves out `from`, which the step before marked.
fn mark_line(edit marks: Marks, from: Cell, to: Cell, ink: Ink) {
  (across, down) = (to.column - from.column, to.row - from.row)
  length = max(across.abs(), down.abs())
  for part in 1..=length {
    column = from.column + across * part / length
    marks[Cell { column, row: from.row + down * part / length }] = ink
  }
}

// The cursor's cell and those around it.
fn cursor_square(cursor: Cell) -> List<Cell> {
  var square = List<Cell>()
  for down in -1..=1 {
    for across in -1..=1 { square.push(cursor.moved(across, down)) }
  }

  square
}

// The cursor is a ring, so that the color of its own cell shows through.
fn mark_cursor(edit marks: Marks, cursor: Cell) {
  for cell in cursor_square(cursor) { marks[cell] = :cursor }
  _ = marks.swap_remove(cursor)
}

fn put_centered(edit frame: Frame, center: Cell, text: Str, style: Style) {
  first = first_character(text, center)
  frame.put(first.column, first.line, text, style)
}

fn viewport_shown(app: App) -> Viewport {
  if app.is_showing_bare_table() { Viewport.whole(app.basins.grid()) } else { app.basins.viewport }
}

// Returns none unless this magnet is on the table and in view.
fn magnet_cell(app: App, hue: Hue) -> Cell? {
  spot = try app.basins.tabletop.magnet(hue)
  cell = viewport_shown(app).cell_nearest(spot.fine())
  if app.basins.grid().has(cell) { cell } else { none }
}

// What the signposts keep clear of. They're only in a magnified view, where all brackets are round.
fn under_cursor_and_magnets(app: App) -> Set<Character> {
  var covered = Set.of(cursor_square(app.cursor_cell()).map(character_of))
  for hue in Hue.all {
    if magnet_cell(app, hue) is some(cell) {
      covered.extend(characters_under(round_brackets, cell))
    }
  }

  covered
}

// The magnet that the cursor could grab has square brackets. On a small screen labels overlap, so
// that magnet goes over the others, and every letter goes over the brackets.
fn draw_magnets(edit frame: Frame, app: App, palette: Palette) {
  in_reach = app.magnet_in_reach().map(((hue, _)) => hue)
  hues = Hue.all.sorted_by(hue => in_reach == hue)
  for hue in hues {
    brackets = if in_reach == hue { square_brackets } else { round_brackets }
    put_label(edit frame, app, hue, brackets, palette)
  }

  for hue in hues {
    put_label(edit frame, app, hue, inks.magnet_letter(hue), palette)
  }
}

// Centers the text on this magnet, if it's in view. One that's being carried is lit up.
fn put_label(edit frame: Frame, app: App, hue: Hue, text: Str, palette: Palette) {
  cell = magnet_cell(app, hue) else return
  var style = inks.magnet_style(hue, palette)
  if app.carried == hue { style.reverse = not style.reverse }
  put_centered(edit frame, cell, text, style)
}

fn draw_cells(edit frame: Frame, palette: Palette, ink_at: fn(Cell) -> Ink) {
  for line in 0..frame.rows {
    row = line * cells_per_character
    for column in 0..frame.columns {
      upper = ink_at(Cell { column, row })
      lower = ink_at(Cell { column, row: row + 1 })
      (text, style) = inks.glyph(upper, lower, palette)
      frame.put(column, line, text, style)
    }
  }
}

// No map is drawn here, since the larger cell where the bob began may promise another magnet.
fn draw_bare_table(edit frame: Frame, watched: Swing, palette: Palette) {
  start = watched.path[0]
  var marks: Marks = Map()
  mark_path(edit marks, watched, :pale_path)
  mark_cursor(edit marks, start)
  draw_cells(edit frame, palette, cell => marks.get(cell) else :blank)
  put_centered(edit frame, start, "+", inks.label_style(:cursor, palette))
}

fn draw_map(edit frame: Frame, app: App, palette: Palette) {
  var marks: Marks = Map()
  if app.swing is some(watched) { mark_path(edit marks, watched, :old_path) }
  mark_cursor(edit marks, app.cursor_cell())
  draw_cells(edit frame, palette, cell => marks.get(cell) else map_ink(app.basins, cell))
  taken = under_cursor_and_magnets(app)
  for signpost in signposts.for_view(app.basins.viewport, app.basins.tabletop, taken) {
    style = inks.magnet_style(signpost.hue, palette)
    frame.put(signpost.place.column, signpost.place.line, signpost.text(), style)
  }
}

pub fn draw(edit frame: Frame, app: App, palette: Palette) {
  if app.is_showing_bare_table() and app.swing is some(watched) {
    draw_bare_table(edit frame, watched, palette)
  } else {
    draw_map(edit frame, app, palette)
  }

  draw_magnets(edit frame, app, palette)
  if app.swing?.bob_cell() is some(bob) {
    put_centered(edit frame, bob, "●", inks.label_style(:fresh_path, palette))
  }
}
