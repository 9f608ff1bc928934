import ./arrangements { Arrangement }
import ./tabletop { Friction }

fn finished_map(friction: Friction) -> Basins {
  setup = Arrangement.triangle.tabletop().with_friction(friction)
  var map = Basins.new(setup, Viewport.whole(Grid.fitting(setup, 12, 8)))
  while not map.is_finished() { map.paint_next() }
  map
}

test "from every cell, the bob ends as the map says, within half a minute of frames" {
  map = finished_map(each(0, 1, 5, 10))
  for index in 0..map.cell_count() {
    start = Cell { column: index % 12, row: index / 12 }
    var watched = Swing.new(map, start), frames = 0
    while watched.ending() is none {
      watched.play()
      frames += 1
    }

    expect watched.ending() == map.ending(start) and frames <= 30 * 30
  }
}

test "a bob that has ended stays where it is" {
  var watched = Swing.new(finished_map(5), Cell { column: 0, row: 0 })
  while watched.ending() is none { watched.play() }
  path = watched.path
  watched.play()
  expect watched.path == path
}
