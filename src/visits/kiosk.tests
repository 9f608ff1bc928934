// Runs the view with no terminal, for the tests in this folder. They type keys and read the screen.
import extra/term_ui as ui
import extra/tui { Color, Frame, Style }
import ../app { App }
import ../exhibit { Exhibit }
import ../grid { Cell, Grid }
import ../inks { Ink }
import ../pendulum { Outcome }
import ../tabletop { Hue, Tabletop }
import ../view { frame_time, show }

pub const magnet_letters = "RBYGMC"

pub fn letter_of(hue: Hue) -> Char { Char(magnet_letters[Int(hue)]) }

pub const undo_refusal = "There's no change left to take back."

// A key for each command but `i`, `o` and `q`.
pub const keys_that_stay_at_1x = "hjklHJKL\tacx+-nu \x1b"

// How many columns or lines a generated screen has.
pub type Side = Int where 5 <= it <= 40

pub data Kiosk { exhibit: Exhibit, session: ui.Session }

pub fn Kiosk.new(columns: Int = 80, lines: Int = 24) -> Kiosk {
  var kiosk = Kiosk { exhibit: Exhibit {}, session: ui.Session.new((columns, lines)) }
  _ = kiosk.screen()
  kiosk
}

// ## Acting as a visitor

// Returns the text on the screen after these keys.
pub fn Kiosk.press(edit self, keys: Str) -> Text {
  @session.send_keys(keys)
  @text()
}

// Returns the text of the first frame at the new size.
pub fn Kiosk.resize(edit self, columns: Int, lines: Int) -> Text {
  @session.resize((columns, lines))
  @text()
}

pub fn Kiosk.wait_frames(edit self, count: Int) {
  for _ in 0..count {
    @session.advance(frame_time)
    _ = @screen()
  }
}

// Waits until nothing on the screen is moving.
pub fn Kiosk.wait_for_calm(edit self) {
  while @session.next_timeout() is not none { @wait_frames(1) }
}

// Plays the swing to its end, without drawing it.
pub fn Kiosk.finish_swing(edit self) {
  while @exhibit.app.is_swinging() { @exhibit.app.play_swing() }
}

pub fn Kiosk.move_to(edit self, column: Int, row: Int) {
  cursor = @exhibit.app.cursor_cell()
  (across, down) = (column - cursor.column, row - cursor.row)
  _ = @press((if across < 0 { "h" } else { "l" }).repeat(across.abs()))
  _ = @press((if down < 0 { "k" } else { "j" }).repeat(down.abs()))
}

// Removes the first three magnets, and adds one at each of these cells.
pub fn Kiosk.leave_only(edit self, cells: [(Int, Int)]) {
  _ = @press("\tx\tx\tx")
  for (column, row) in cells {
    @move_to(column, row)
    _ = @press("a")
  }
}

// Releases the bob at this cell, and returns the screen once its swing is over.
pub fn Kiosk.watch_from(edit self, column: Int, row: Int) -> Text {
  @move_to(column, row)
  _ = @press(" ")
  for _ in 0..30 * 30 { @exhibit.app.play_swing() }
  @text()
}

// Presses u until it's refused, and returns how many changes that took back.
pub fn Kiosk.undo_all(edit self) -> Int {
  var count = 0
  while not @press("u").contains(undo_refusal) { count += 1 }
  count
}

// ## Reading the screen

pub fn Kiosk.screen(edit self) -> Frame {
  @session.render((edit provider) => with ui.View = edit provider { show(edit @exhibit) })
}

pub fn Kiosk.text(edit self) -> Text { @screen().text() }

pub fn Kiosk.title(edit self) -> Text { @text().lines()[0] }

// Returns the lines of the screen that the map takes.
pub fn Kiosk.map_lines(edit self) -> List<Text> {
  @text().lines()[1..1 + @grid().rows / 2].map(line => "{line}")
}

// The lines under the map.
pub data Footer { caption: List<Text>, key_list: List<Text> }

pub fn Kiosk.footer(edit self) -> Footer {
  lines = @text().lines()[1 + @grid().rows / 2..].map(line => "{line.trim_end()}")
  split = lines.find_where(line => line.starts_with("←↑↓→ move")) else panic("the keys are listed")
  Footer { caption: lines[..split], key_list: lines[split..] }
}

// Returns the column and the line of the map where this text begins.
pub fn Kiosk.find_on_map(edit self, text: Str) -> (Int, Int)? {
  for line, shown in @map_lines() {
    if shown.cut_text(text) is (before, some(_)) { return (before.char_count(), line) }
  }

  none
}

// It looks at the whole screen, in case the bob is drawn off the map.
pub fn Kiosk.shows_bob(edit self) -> Bool { @text().contains("●") }

// Returns the letter that's shown at a magnet's place, and its style.
pub fn Kiosk.label_at(edit self, hue: Hue) -> (Char, Style) {
  cell = @magnet_cell(hue) else panic("it's on the table")
  line = @screen().runs()[1 + cell.row / 2]
  line.flat_map(run => run.text.char_list().map(char => (char, run.style)))[cell.column]
}

// Reads the colors of the cells back from the screen, leaving out those that text covers.
pub fn Kiosk.colors(edit self) -> Map<Cell, Color> {
  var colors = Map<Cell, Color>()
  lines = @screen().runs()
  for line, runs in lines[1..1 + @grid().rows / 2] {
    var column = 0
    for run in runs {
      for char in run.text.chars {
        if char is ' ' | '▀' {
          upper = if char == ' ' { run.style.background } else { run.style.color }
          colors[Cell { column, row: 2 * line }] = upper
          colors[Cell { column, row: 2 * line + 1 }] = run.style.background
        }

        column += 1
      }
    }
  }

  colors
}

pub fn Kiosk.has_map_colors(edit self) -> Bool {
  @colors().any((_, color) => Hue.all.any(hue => {
    is_color_of(color, :captured(hue)) or color == Ink.guess(:captured(hue)).color(:rich)
  }))
}

pub fn is_color_of(color: Color, outcome: Outcome) -> Bool {
  [0, 1, 2, 3].any(shade => Ink.finished(outcome, shade).color(:rich) == color)
}

// Returns the magnet whose finished cells have this color.
pub fn winner_shown_by(color: Color) -> Hue? {
  Hue.all.first_where(hue => is_color_of(color, :captured(hue)))
}

// ## Reading the state

pub fn first_tabletop() -> Tabletop { App.new().basins.tabletop }

pub fn Kiosk.tabletop(self) -> Tabletop { @exhibit.app.basins.tabletop }

pub fn Kiosk.grid(self) -> Grid { @exhibit.app.basins.grid() }

pub fn Kiosk.map_size(self) -> (Int, Int) { (@grid().columns, @grid().rows) }

pub fn Kiosk.magnification(self) -> Int { @exhibit.app.basins.viewport.zoom.times }

pub fn Kiosk.cursor(self) -> (Int, Int) {
  (@exhibit.app.cursor_cell().column, @exhibit.app.cursor_cell().row)
}

pub fn Kiosk.magnet_cell(self, hue: Hue) -> Cell? {
  basins = @exhibit.app.basins
  basins.viewport.cell_nearest((try basins.tabletop.magnet(hue)).fine())
}

pub fn Kiosk.expect_every_magnet_in_view(self) {
  for hue in Hue.all {
    if @magnet_cell(hue) is some(cell) { expect @grid().has(cell) }
  }
}

// Cells that touch at a side or a corner are 1 apart.
pub fn cells_apart(a: Cell, b: Cell) -> Int {
  max((a.column - b.column).abs(), (a.row - b.row).abs())
}

// ## Reading a finished map

// Finishes the map, and returns a letter for each cell, row by row. A gray cell's is a dash.
pub fn Kiosk.finish_map(edit self) -> List<Text> {
  while not @exhibit.app.basins.is_finished() { @exhibit.app.paint_next() }
  basins = @exhibit.app.basins
  List.filled_by(basins.grid().rows, row => {
    var letters = ""
    for column in 0..basins.grid().columns {
      ending = basins.ending(Cell { column, row }) else panic("the map is finished")
      letters.push(if ending.outcome is :captured(hue) { magnet_letters[Int(hue)] } else { '-' })
    }

    letters
  })
}

// Finishes the map, and counts the cells that have each of these letters.
pub fn Kiosk.counts(edit self, letters: Str) -> List<Int> {
  cells = @finish_map().join("")
  letters.char_list().map(letter => cells.count("{letter}"))
}

// Finishes the map, and returns whether the caption promises the cursor's cell to this magnet.
pub fn Kiosk.promises(edit self, hue: Hue) -> Bool {
  _ = @finish_map()
  @footer().caption.join(" ").trim_end() == "From here the bob settles on the {hue.name} magnet."
}

pub fn Kiosk.expect_first_map(edit self) {
  expect @tabletop() == first_tabletop()
  expect @title().contains("friction 5/10") and @counts("RBY") == [1222, 1061, 1077]
}
