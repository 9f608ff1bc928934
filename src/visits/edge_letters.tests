// The letters at a magnified view's edge, which point to the magnets outside it.
import ../grid { Cell }
import ../tabletop { Hue }
import ./kiosk { Kiosk, letter_of, magnet_letters }

test "a magnet out of view has an arrow and its letter at the edge that's toward it" {
  var kiosk = Kiosk.new()
  _ = kiosk.press("i")
  expect kiosk.find_on_map("(R)") == (4, 8)
  expect kiosk.find_on_map("↓B") == (7, 20) and kiosk.find_on_map("↓Y") == (33, 20)
  _ = kiosk.press("i")
  expect kiosk.find_on_map("←R") == (0, 12) and kiosk.find_on_map("(") is none
  expect kiosk.find_on_map("↓B") is not none and kiosk.find_on_map("↓Y") is not none
}

test "magnets that are above the view or right of it have their letters on those edges" {
  var kiosk = Kiosk.new()
  _ = kiosk.press("H".repeat(10) + "J".repeat(6) + "ii")
  _ = kiosk.finish_map()
  expect kiosk.cursor() == (7, 39)
  expect kiosk.find_on_map("↑R") == (64, 0) and kiosk.find_on_map("↑B") == (77, 0)
  expect kiosk.find_on_map("Y→") == (78, 4)
}

// Reads the screen for each magnet, in view or at the edge, and for the whole of the cursor.
fn Kiosk.expect_nothing_hidden(edit self) {
  grid = @grid()
  var under_magnets = Set<Cell>()
  for hue in Hue.all {
    cell = @magnet_cell(hue) else continue
    letter = letter_of(hue)
    expect @map_lines().join("").count("{letter}") == 1
    if grid.has(cell) {
      expect @label_at(hue).0 == letter
      for across in -1..=1 {
        under_magnets.add(Cell { column: cell.column + across, row: cell.row / 2 })
      }
    } else if @find_on_map("←{letter}") is some((column, _)) {
      expect cell.column < 0 and column == 0
    } else if @find_on_map("{letter}→") is some((column, _)) {
      expect cell.column >= grid.columns and column == grid.columns - 2
    } else if @find_on_map("↑{letter}") is some((_, line)) {
      expect cell.row < 0 and line == 0
    } else {
      expect cell.row >= grid.rows and @find_on_map("↓{letter}")?.1 == grid.rows / 2 - 1
    }
  }

  colors = @colors()
  for across in -1..=1 {
    for down in -1..=1 {
      cell = @exhibit.app.cursor_cell().moved(across, down)
      is_covered = under_magnets.has(Cell { column: cell.column, row: cell.row / 2 })
      if grid.has(cell) and not is_covered { expect colors.has(cell) }
    }
  }
}

test "edge letters hide neither each other, nor a magnet, nor the cursor as it goes around" {
  var kiosk = Kiosk.new(40, 14)
  _ = kiosk.press("nnnnn" + each("i", "\tii", "LLiiiiii", "HHHHHHJJJJiii"))
  tour = "HHHHHHHKKKK" + "l".repeat(42) + "j".repeat(24) + "h".repeat(42) + "k".repeat(24)
  for key in tour.chars {
    _ = kiosk.press("{key}")
    kiosk.expect_nothing_hidden()
  }
}

test "edge letters go around a corner when their side is full" {
  var kiosk = Kiosk.new(80, each(4, 5, 6))
  _ = kiosk.press("nnnnnLLLLiii" + "H".repeat(14))
  for letter in magnet_letters.chars { expect kiosk.map_lines().join("").count("{letter}") == 1 }
  expect kiosk.map_lines().any(line => line.trim_prefix("←").contains("←"))
  expect kiosk.colors().has(kiosk.exhibit.app.cursor_cell())
}
