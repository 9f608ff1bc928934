// What each key does.
import extra/term_ui as ui
import extra/tui { Event, Key, Run, Style }
import ./app { App, Direction }

// How many cells the cursor moves with Shift.
const leap = 5

pub type Command =
  | move(Direction, cells: Size)
  | zoom_in
  | zoom_out
  | next_magnet
  | add
  | carry
  | remove
  | change_friction(Int)
  | next_arrangement
  | undo
  | release
  | clear_path
  | quit

table plain_command(key: Key) -> Command? {
  :left or :char('h')                       => :move(:left, 1)
  :down or :char('j')                       => :move(:down, 1)
  :up or :char('k')                         => :move(:up, 1)
  :right or :char('l')                      => :move(:right, 1)
  :char('H')                                => :move(:left, leap)
  :char('J')                                => :move(:down, leap)
  :char('K')                                => :move(:up, leap)
  :char('L')                                => :move(:right, leap)
  :char('i' | 'I')                          => :zoom_in
  :char('o' | 'O')                          => :zoom_out
  :tab                                      => :next_magnet
  :char('a' | 'A')                          => :add
  :char('c' | 'C') or :enter                => :carry
  :char('x' | 'X') or :delete or :backspace => :remove
  :char('+' | '=')                          => :change_friction(1)
  :char('-' | '_')                          => :change_friction(-1)
  :char('n' | 'N')                          => :next_arrangement
  :char('u' | 'U')                          => :undo
  :char(' ')                                => :release
  :escape                                   => :clear_path
  :char('q' | 'Q')                          => :quit
  else                                      => none
}

pub fn command_for(event: Event) -> Command? {
  match event {
    :key(key, :plain) => plain_command(key)
    :key(key, :shift) if plain_command(key) is some(:move(direction, _)) => :move(direction, leap)
    :key(:char('h'), :ctrl) => plain_command(:backspace)  // as some terminals send that key
    else => none
  }
}

pub fn obey(edit state: App, command: Command) {
  if state.is_showing_bare_table() and command is not :quit { state.clear_swing() }
  match command {
    :move(direction, cells) => state.move(direction, cells)
    :zoom_in => state.zoom_in()
    :zoom_out => state.zoom_out()
    :next_magnet => state.jump_to_next_magnet()
    :add => state.add_magnet()
    :carry => state.pick_up_or_put_down()
    :remove => state.remove_magnet()
    :change_friction(change) => state.change_friction(change)
    :next_arrangement => state.next_arrangement()
    :undo => state.undo()
    :release => state.release()
    :clear_path => state.clear_swing()
    :quit => ui.quit()
  }
}

const hints = [
  ("←↑↓→", "move"),
  ("space", "swing"),
  ("a", "add"),
  ("c", "carry"),
  ("x", "remove"),
  ("+-", "friction"),
  ("n", "new"),
  ("q", "quit"),
]

// On a narrower screen, keeping each key beside its word could take another line from the map.
const whole_hint_columns = 40

pub fn help(columns: Size) -> List<Run> {
  if columns < whole_hint_columns { return runs_for(hints) }

  var runs = List<Run>(), used = 0
  for (key, action) in hints {
    if used + tui.display_width("{key} {action}") > columns {
      runs.push(Run { text: "\n" })
      used = 0
    }

    hint = runs_for([(key, action)])
    used += tui.row_width(hint)
    runs += hint
  }

  runs
}

// These go in the title. The other hints all but fill 80 columns, and a second line of them would
// come out of the map. A magnified view's title needs the room of the last for its scale.
pub fn title_help(state: App) -> List<Run> {
  zoom_help = runs_for([("i", "magnify"), ("o", "back")])
  if state.is_magnified() { zoom_help } else { zoom_help + runs_for([("u", "undo")]) }
}

fn runs_for(keys: [(Str, Str)]) -> List<Run> {
  keys.flat_map(((key, action)) => [
    Run { text: key, style: Style { bold: true } },
    Run { text: " {action}  ", style: Style { dim: true } },
  ])
}
