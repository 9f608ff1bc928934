// What each key does.
import extra/term_ui as ui
import extra/tui { Event, Key }
import ./app { App, Direction }

// How many cells the cursor moves with Shift.
const leap = 5

pub type Command =
  | move(Direction, cells: Size)
  | zoom_in
  | zoom_out
  | next_magnet
  | add
  | carry
  | remove
  | change_friction(Int)
  | next_arrangement
  | undo
  | release
  | clear_path
  | quit

table plain_command(key: Key) -> Command? {
  :left or :char('h')                       => :move(:left, 1)
  :down or :char('j')                       => :move(:down, 1)
  :up or :char('k')                         => :move(:up, 1)
  :right or :char('l')                      => :move(:right, 1)
  :char('H')                                => :move(:left, leap)
  :char('J')                                => :move(:down, leap)
  :char('K')                                => :move(:up, leap)
  :char('L')                                => :move(:right, leap)
  :char('i' | 'I')                          => :zoom_in
  :char('o' | 'O')                          => :zoom_out
  :tab                                      => :next_magnet
  :char('a' | 'A')                          => :add
  :char('c' | 'C') or :enter                => :carry
  :char('x' | 'X') or :delete or :backspace => :remove
  :char('+' | '=')                          => :change_friction(1)
  :char('-' | '_')                          => :change_friction(-1)
  :char('n' | 'N')                          => :next_arrangement
  :char('u' | 'U')                          => :undo
  :char(' ')                                => :release
  :escape                                   => :clear_path
  :char('q' | 'Q')                          => :quit
  else                                      => none
}

pub fn command_for(event: Event) -> Command? {
  match event {
    :key(key, :plain) => plain_command(key)
    :key(key, :shift) if plain_command(key) is some(:move(direction, _)) => :move(direction, leap)
    :key(:char('h'), :ctrl) => plain_command(:backspace)  // as some terminals send that key
    else => none
  }
}

pub fn obey(edit state: App, command: Command) {
  if state.is_showing_bare_table() and command is not :quit { state.clear_swing() }
  match command {
    :move(direction, cells) => state.move(direction, cells)
    :zoom_in => state.zoom_in()
    :zoom_out => state.zoom_out()
    :next_magnet => state.jump_to_next_magnet()
    :add => state.add_magnet()
    :carry => state.pick_up_or_put_down()
    :remove => state.remove_magnet()
    :change_friction(change) => state.change_friction(change)
    :next_arrangement => state.next_arrangement()
    :undo => state.undo()
    :release => state.release()
    :clear_path => state.clear_swing()
    :quit => ui.quit()
  }
}
