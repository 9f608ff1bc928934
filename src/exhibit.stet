// All that the screen shows, and how a command or a resize changes it.
import ./app { App, Refusal }
import ./grid { Extent }
import ./inks { Palette }
import ./keys { Command }

pub data Exhibit {
  app: App = App.new(),
  palette: Palette = :rich,
  refusal: Refusal? = none,  // of the latest command, unless a resize has made it untrue
}

pub fn Exhibit.obey(edit self, command: Command) {
  @refusal = none
  keys.obey(edit @app, command) catch refusal { @refusal = refusal }
}

// A resize goes back to 1x with no command, and then a reason about the magnified view is untrue.
pub fn Exhibit.resize(edit self, columns: Extent, rows: Extent) {
  @app.resize(columns, rows)
  if not @app.is_magnified() and @refusal is some(:magnified | :closest_zoom) { @refusal = none }
}
