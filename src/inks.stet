// What a cell can show, and how that looks on a terminal.
import extra/tui { Color, Style }
import ./pendulum { Outcome }
import ./tabletop { Hue }

// Longer swings get deeper shades, which bring out the ripples inside a pool.
pub type Shade = Int where 0 <= it < 4

pub type Ink = blank | guess(Outcome) | finished(Outcome, Shade) | cursor | fresh_path | old_path

// These are among the terminal's 256 numbered colors, which its theme doesn't change.
type Dye { shades: [u8; 4], guess: u8 }

table dye(outcome: Outcome) -> Dye {
  :captured(:red)        => Dye { shades: [203, 196, 160, 124], guess: 52 }
  :captured(:green)      => Dye { shades: [83, 40, 34, 28], guess: 22 }
  :captured(:blue)       => Dye { shades: [69, 33, 27, 26], guess: 17 }
  :captured(:yellow)     => Dye { shades: [227, 226, 220, 178], guess: 58 }
  :captured(:magenta)    => Dye { shades: [213, 207, 164, 127], guess: 53 }
  :captured(:cyan)       => Dye { shades: [123, 51, 44, 37], guess: 23 }
  :stalled or :unsettled => Dye { shades: [243, 243, 243, 243], guess: 236 }
}

const black: Color = :numbered(16)
const white: Color = :numbered(231)

pub fn Ink.color(self) -> Color {
  match self {
    :blank | :old_path => black
    :cursor | :fresh_path => white
    :guess(outcome) => :numbered(dye(outcome).guess)
    :finished(outcome, shade) => :numbered(dye(outcome).shades[shade])
  }
}

// Returns the character that shows two cells, one above the other.
pub fn glyph(upper: Ink, lower: Ink) -> (Str, Style) {
  if upper.color() == lower.color() { return (" ", Style { background: upper.color() }) }
  ("▀", Style { color: upper.color(), background: lower.color() })
}

pub fn magnet_style(hue: Hue) -> Style {
  Style { color: Ink.finished(:captured(hue), 0).color(), background: black, bold: true }
}

pub const bob_style = Style { color: white, background: black, bold: true }

pub fn initial(hue: Hue) -> Text { hue.name[..1].upper_ascii() }

// A color that looked the same for two outcomes would promise the wrong one.
pub proof fn colors_tell_outcomes_apart(hue: Hue, shade: Shade, other: Ink) {
  claim if Ink.finished(:captured(hue), shade).color() == other.color() {
    other is :finished(:captured(same), _) and same == hue
  }
}
