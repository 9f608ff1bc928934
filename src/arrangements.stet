// The tables that a visitor can start from.
import ./tabletop { Hue, Spot, Tabletop }

pub table Arrangement | places: [(Int, Int)] {
  triangle            | [(0, -1000), (-866, 500), (866, 500)]
}

pub fn Arrangement.tabletop(self) -> Tabletop {
  var result = Tabletop.new()
  for index, (x, y) in @places {
    result = result.with_magnet(Hue.all[index], Spot { x, y }) catch _ {
      panic("a magnet doesn't fit in the {@name} arrangement")
    }
  }

  result
}
