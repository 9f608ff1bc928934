// The tables that a visitor can start from.
import ./tabletop { Friction, Hue, Spot, Tabletop }

pub table Arrangement | friction: Friction | places: [(Int, Int)] {
  triangle            | 5                  | [(0, -1000), (-866, 500), (866, 500)]
  pair                | 4                  | [(-1000, 0), (1000, 0)]
  square              | 6                  | [(-850, -850), (850, -850), (850, 850), (-850, 850)]
  row                 | 6                  | [(-1600, 0), (0, 0), (1600, 0)]
  scatter             | 7                  | [(-1700, -600), (200, -1100), (1600, 500), (-500, 900), (300, 100)]
  ring                | 7                  | [(1300, 0), (650, 1126), (-650, 1126), (-1300, 0), (-650, -1126), (650, -1126)]
}

pub fn Arrangement.next(self) -> Arrangement {
  Arrangement.all[(Int(self) + 1) % Arrangement.all.size]
}

pub fn Arrangement.tabletop(self) -> Tabletop {
  var result = Tabletop.new().with_friction(@friction)
  for index, (x, y) in @places {
    result = result.with_magnet(Hue.all[index], Spot { x, y }) catch _ {
      panic("a magnet doesn't fit in the {@name} arrangement")
    }
  }

  result
}

test "every arrangement fits on the table" {
  arrangement = each(Arrangement.all)
  expect arrangement.tabletop().magnets.count(spot => spot is not none) == arrangement.places.size
}
