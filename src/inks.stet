// What a cell can show, and how that looks on a terminal.
import colors { ColorSupport }
import extra/tui { Color, Style }
import ./pendulum { Outcome }
import ./tabletop { Hue }

// Longer swings get deeper shades, which bring out the ripples inside a pool.
pub type Shade = Int where 0 <= it < 4

pub type Ink =
  | blank
  | guess(Outcome)
  | finished(Outcome, Shade)
  | cursor
  | fresh_path
  | old_path
  | pale_path  // an old path with no map behind it, where black wouldn't show

// A terminal with few colors gets a palette of its own. If it were left to pick the nearest color,
// a deep shade could turn into another magnet's.
pub type Palette = rich | basic | letters

pub table palette_for(support: ColorSupport) -> Palette {
  :true_color or :ansi256 => :rich
  :ansi16                 => :basic
  :no_color or :plain     => :letters
}

// These are the terminal's numbered colors.
type Dye { shades: [u8; 4], guess: u8 }

table rich_dye(outcome: Outcome) -> Dye {
  :captured(:red)        => Dye { shades: [203, 196, 160, 124], guess: 52 }
  :captured(:blue)       => Dye { shades: [69, 33, 27, 26], guess: 17 }
  :captured(:yellow)     => Dye { shades: [227, 226, 220, 178], guess: 58 }
  :captured(:green)      => Dye { shades: [83, 40, 34, 28], guess: 22 }
  :captured(:magenta)    => Dye { shades: [213, 207, 164, 127], guess: 53 }
  :captured(:cyan)       => Dye { shades: [123, 51, 44, 37], guess: 23 }
  :stalled or :unsettled => Dye { shades: [243; 4], guess: 236 }
}

table basic_dye(outcome: Outcome) -> Dye {
  :captured(:red)        => Dye { shades: [9; 4], guess: 1 }
  :captured(:blue)       => Dye { shades: [12; 4], guess: 4 }
  :captured(:yellow)     => Dye { shades: [11; 4], guess: 3 }
  :captured(:green)      => Dye { shades: [10; 4], guess: 2 }
  :captured(:magenta)    => Dye { shades: [13; 4], guess: 5 }
  :captured(:cyan)       => Dye { shades: [14; 4], guess: 6 }
  :stalled or :unsettled => Dye { shades: [7; 4], guess: 8 }
}

fn dye(outcome: Outcome, palette: Palette) -> Dye {
  if palette is :rich { rich_dye(outcome) } else { basic_dye(outcome) }
}

pub fn Ink.color(self, palette: Palette) -> Color {
  // A terminal with 16 colors is sent no others.
  claim if palette is :basic { result is :numbered(number) and number < 16 }

  :numbered(match self {
    :blank | :old_path => if palette is :rich { 16 } else { 0 }
    :cursor | :fresh_path => if palette is :rich { 231 } else { 15 }
    :pale_path => if palette is :rich { 249 } else { 15 }
    :guess(outcome) => dye(outcome, palette).guess
    :finished(outcome, shade) => dye(outcome, palette).shades[shade]
  })
}

// Only a cell that's finished, and won by this magnet, ever has one of its colors.
pub proof fn colors_tell_outcomes_apart(hue: Hue, shade: Shade, other: Ink, palette: Palette) {
  claim if Ink.finished(:captured(hue), shade).color(palette) == other.color(palette) {
    other is :finished(:captured(same), _) and same == hue
  }
}

// The red, green and blue light in a numbered color, from 0 to 255 each. These are the terminal's
// own rules for its numbers, so they judge the dyes without reading them.
spec fn light_in(color: Color) -> (Int, Int, Int) {
  :numbered(code) = color else return (0, 0, 0)
  number = Int(code)
  if number >= 232 { return gray(8 + 10 * (number - 232)) }
  if number >= 16 {
    place = number - 16
    return (cube_level(place / 36), cube_level(place / 6 % 6), cube_level(place % 6))
  }

  if number == 8 { return gray(127) }
  level = if number < 8 { 205 } else { 255 }
  (level * (number % 2), level * (number / 2 % 2), level * (number / 4 % 2))
}

spec fn gray(level: Int) -> (Int, Int, Int) { (level, level, level) }

spec fn cube_level(step: Int) -> Int {
  if step == 0 { 0 } else { 55 + 40 * step }
}

spec fn brightness(color: Color) -> Int {
  (red, green, blue) = light_in(color)
  max(red, max(green, blue))
}

// What a visitor would call a color, going by the lights that are nearly as strong as its
// strongest. It's none for black, gray and white.
spec fn hue_seen_in(color: Color) -> Hue? {
  (red, green, blue) = light_in(color)
  strong = brightness(color) * 2 / 3
  match (red > strong, green > strong, blue > strong) {
    (true, false, false) => :red
    (false, true, false) => :green
    (false, false, true) => :blue
    (true, true, false) => :yellow
    (true, false, true) => :magenta
    (false, true, true) => :cyan
    else => none
  }
}

// A magnet's cells look like the color that it's named for, and nothing else has a hue at all.
pub proof fn a_color_names_its_magnet(ink: Ink, palette: Palette) {
  claim hue_seen_in(ink.color(palette)) == match ink {
    :finished(:captured(hue), _) | :guess(:captured(hue)) => some(hue)
    else => none
  }
}

// A guess is darker than any finished cell with that outcome, and lighter than a blank one.
pub proof fn guesses_are_darker(outcome: Outcome, shade: Shade, palette: Palette) {
  spec guess = brightness(Ink.guess(outcome).color(palette))
  claim brightness(Ink.blank.color(palette)) < guess
  claim guess < brightness(Ink.finished(outcome, shade).color(palette))
}

// The cursor and the bob's tail show up on any cell, and a magnet's letter on its background.
pub proof fn marks_stand_out(under: Ink, hue: Hue, palette: Palette) {
  label = magnet_style(hue, palette)
  claim if under is :blank | :guess(_) | :finished(_, _) {
    under.color(palette) != Ink.cursor.color(palette)
      and under.color(palette) != Ink.fresh_path.color(palette)
  }

  claim palette is :letters
    or (hue_seen_in(label.color) == hue and brightness(label.background) == 0)
}

// A path over the bare table is bright, and can't be taken for a cell of the map.
pub proof fn a_pale_path_stands_out(other: Ink, palette: Palette) {
  claim brightness(Ink.pale_path.color(palette)) > 160
  claim if other is :blank | :guess(_) | :finished(_, _) {
    other.color(palette) != Ink.pale_path.color(palette)
  }
}

spec fn is_won_by(ink: Ink, hue: Hue) -> Bool {
  ink is :finished(:captured(winner), _) and winner == hue
}

// Returns the character that shows two cells, one above the other.
pub fn glyph(upper: Ink, lower: Ink, palette: Palette) -> (Str, Style) {
  // Each half of the character is seen in its own cell's color.
  claim if palette is not :letters {
    (result.0 == "▀" or result.0 == " ")
      and not result.1.reverse
      and (if result.0 == "▀" { result.1.color } else { result.1.background })
        == upper.color(palette)
      and result.1.background == lower.color(palette)
  }

  // Without colors, it's a magnet's capital just when that magnet has won both cells.
  claim every hue: Hue {
    (result.0 == magnet_letter(hue))
      == (palette is :letters and is_won_by(upper, hue) and is_won_by(lower, hue))
  }

  if palette is :letters { return (letter_glyph(upper, lower), Style {}) }

  (top, bottom) = (upper.color(palette), lower.color(palette))
  if top == bottom { return (" ", Style { background: top }) }
  ("▀", Style { color: top, background: bottom })
}

// The capital and the small letter that stand for an outcome.
table initials(outcome: Outcome) -> (Str, Str) {
  :captured(:red)        => ("R", "r")
  :captured(:blue)       => ("B", "b")
  :captured(:yellow)     => ("Y", "y")
  :captured(:green)      => ("G", "g")
  :captured(:magenta)    => ("M", "m")
  :captured(:cyan)       => ("C", "c")
  :stalled or :unsettled => ("-", ".")
}

pub fn magnet_letter(hue: Hue) -> Str { initials(:captured(hue)).0 }

// Without colors, letters are all that tell one magnet from another, or from a neutral cell.
pub proof fn letters_tell_outcomes_apart(hue: Hue, other: Outcome) {
  (capital, small) = (magnet_letter(hue), initials(:captured(hue)).1)
  claim capital != initials(other).1 and small != initials(other).0
  claim if capital == initials(other).0 or small == initials(other).1 { other == :captured(hue) }
}

// A magnet's letters are the first of the name that captions call it by.
pub proof fn a_letter_names_its_magnet(hue: Hue) {
  (capital, small) = (magnet_letter(hue), initials(:captured(hue)).1)
  claim small.bytes == [hue.name[0]] and capital.bytes == [hue.name[0] - 'a' + 'A']
}

fn Ink.is_mark(self) -> Bool { self is :cursor | :fresh_path | :old_path | :pale_path }

// One letter has to stand for both cells, so it's a capital only if both are finished and agree.
fn letter_glyph(upper: Ink, lower: Ink) -> Str {
  if upper.is_mark() {
    return if lower.is_mark() { "█" } else { "▀" }
  }

  if lower.is_mark() { return "▄" }

  match (upper, lower) {
    (:finished(top, _), :finished(bottom, _)) => {
      if initials(top) == initials(bottom) { initials(top).0 } else { ":" }
    }
    (:finished(outcome, _) | :guess(outcome), _) => initials(outcome).1
    else => " "
  }
}

// The style of a label that's written over the map.
pub fn label_style(ink: Ink, palette: Palette) -> Style {
  if palette is :letters { return Style { reverse: true } }
  Style { color: ink.color(palette), background: Ink.blank.color(palette), bold: true }
}

// The style of a magnet's letter, on the magnet or at the view's edge.
pub fn magnet_style(hue: Hue, palette: Palette) -> Style {
  label_style(:finished(:captured(hue), 0), palette)
}

test "without colors, a capital letter is true of both its cells" {
  red = Ink.finished(:captured(:red), 0)
  expect letter_glyph(red, :finished(:captured(:red), 3)) == "R"
  expect letter_glyph(red, :finished(:captured(:blue), 0)) == ":"
  expect letter_glyph(red, :guess(:captured(:red))) == "r"
  expect letter_glyph(:finished(:stalled, 0), :finished(:unsettled, 0)) == "-"
}

test "without colors, a guess is a small letter or a dot, and a mark fills its half" {
  expect letter_glyph(:guess(:captured(:cyan)), :guess(:captured(:cyan))) == "c"
  expect letter_glyph(:guess(:stalled), :finished(:stalled, 0)) == "."
  expect letter_glyph(:finished(:stalled, 0), :finished(:captured(:cyan), 0)) == ":"
  expect letter_glyph(:blank, :blank) == " "

  mark = each(Ink.cursor, Ink.fresh_path, Ink.old_path, Ink.pale_path)
  expect letter_glyph(mark, :blank) == "▀" and letter_glyph(:blank, mark) == "▄"
  expect letter_glyph(mark, mark) == "█"
}
