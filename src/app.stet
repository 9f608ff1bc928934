// The exhibit's state, and what a visitor can do to it. It knows nothing about keys or the screen.
import ./tabletop { Friction, Tabletop }

pub type App { pub readonly tabletop: Tabletop }

pub fn App.new() -> App { App { tabletop: Tabletop.new() } }

// Does nothing at either end of the range.
pub fn App.change_friction(edit self, change: Int) {
  friction = Friction.of(@tabletop.friction + change) else return
  @tabletop = @tabletop.with_friction(friction)
}
