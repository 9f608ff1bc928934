// How cells and magnets look, in each palette.
import extra/tui { Style }
import ../grid { Cell }
import ../inks { Palette }
import ../tabletop { Hue }
import ./kiosk { Kiosk, is_color_of, letter_of }

test "a terminal with 16 colors is sent no others" {
  var kiosk = Kiosk.new()
  kiosk.exhibit.palette = :basic
  _ = kiosk.press("nnnnn ")
  kiosk.wait_frames(30)
  expect kiosk.colors().all((_, color) => color is :numbered(number) and number < 16)
}

test "a terminal with no colors gets a map of letters" {
  var kiosk = Kiosk.new()
  kiosk.exhibit.palette = :letters
  kiosk.wait_frames(2)
  expect kiosk.text().contains("rrrr")
  kiosk.wait_for_calm()
  expect kiosk.text().contains("RRR(R)RRR")

  // Each capital is true of both cells at its place.
  basins = kiosk.exhibit.app.basins
  for line, text in kiosk.text().lines()[1..22] {
    for column, char in text.char_list() {
      hue = Hue.all.first_where(hue => char == letter_of(hue)) else continue
      for row in [2 * line, 2 * line + 1] {
        expect basins.ending(Cell { column, row })?.outcome == :captured(hue)
      }
    }
  }
}

test "each magnet shows its own letter and color, even right beside another" {
  var kiosk = Kiosk.new(80, each(6, 7, 24))
  _ = kiosk.press("nnnnn")
  for hue in Hue.all {
    (letter, style) = kiosk.label_at(hue)
    expect letter == letter_of(hue) and is_color_of(style.color, :captured(hue))
  }
}

test "a carried magnet is lit up" {
  var kiosk = Kiosk.new()
  kiosk.exhibit.palette = each(Palette.all)
  _ = kiosk.press("\t")
  resting = kiosk.label_at(:red).1
  _ = kiosk.press("c")
  expect kiosk.label_at(:red).1 == Style { ..resting, reverse: not resting.reverse }
}
