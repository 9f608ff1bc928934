// The characters that the map is drawn with. Each shows two cells, one above the other.
import ./grid { Cell }

pub const cells_per_character = 2

// It's counted from the map's top left, and may be off the map.
pub data Character { column: Int, line: Int }

// This rounds down. `/` would put a bob that's one row above the map on its top line.
pub fn character_of(cell: Cell) -> Character {
  Character { column: cell.column, line: cell.row.floor_div(cells_per_character) }
}

// Where this text begins, when it's centered on a cell.
pub fn first_character(text: Str, center: Cell) -> Character {
  character_of(center.moved(-(text.char_count() / 2), 0))
}

// All that this text covers, when it's centered on a cell.
pub fn characters_under(text: Str, center: Cell) -> List<Character> {
  first = first_character(text, center)
  List.filled_by(text.char_count(), index => Character { ..first, column: first.column + index })
}

test "a character has two rows, even above the map" {
  (row, line) = each((-2, -1), (-1, -1), (0, 0), (1, 0), (2, 1))
  expect character_of(Cell { column: 7, row }) == Character { column: 7, line }
}
