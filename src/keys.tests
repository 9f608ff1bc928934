import extra/tui { InputParser }

fn command_for_char(char: Char) -> Command? { command_for(:key(:char(char), :plain)) }

test "arrows and letters move alike, by one cell or with Shift by five" {
  (arrow, letter, capital, direction) = each(
    (Key.left, 'h', 'H', Direction.left),
    (Key.down, 'j', 'J', Direction.down),
    (Key.up, 'k', 'K', Direction.up),
    (Key.right, 'l', 'L', Direction.right),
  )

  expect command_for(:key(arrow, :plain)) == :move(direction, 1)
  expect command_for_char(letter) == :move(direction, 1)
  expect command_for(:key(arrow, :shift)) == :move(direction, 5)
  expect command_for_char(capital) == :move(direction, 5)
}

test "Enter carries, and Delete and Backspace remove" {
  expect command_for(:key(:enter, :plain)) == :carry
  expect command_for(:key(each(Key.delete, Key.backspace), :plain)) == :remove
}

test "a key does the same with Shift or Caps Lock" {
  pair = each("aA", "cC", "xX", "nN", "uU", "iI", "oO", "qQ", "=+", "-_").char_list()
  expect command_for_char(pair[0]) is not none
  expect command_for_char(pair[0]) == command_for_char(pair[1])
}

test "keys with Ctrl are left to the terminal" {
  expect command_for(:key(:char(each('c', 'l', 'z')), :ctrl)) is none
}

fn command_for_bytes(bytes: Str) -> Command? {
  var parser = InputParser.new(64)
  parser.push(bytes)
  parser.flush()
  command_for(try parser.next())
}

// Terminals differ in what they send for a key that isn't a letter.
test "each of the README's special keys works, whichever way a terminal sends it" {
  (spellings, command) = each(
    ("\x1b[A \x1bOA", Command.move(:up, 1)),
    ("\x1b[B \x1bOB", Command.move(:down, 1)),
    ("\x1b[C \x1bOC", Command.move(:right, 1)),
    ("\x1b[D \x1bOD", Command.move(:left, 1)),
    ("\x1b[1;2A \x1b[a", Command.move(:up, 5)),
    ("\x1b[1;2B \x1b[b", Command.move(:down, 5)),
    ("\x1b[1;2C \x1b[c", Command.move(:right, 5)),
    ("\x1b[1;2D \x1b[d", Command.move(:left, 5)),
    ("\r \x1bOM", Command.carry),
    ("\x1b[3~ \x7f \x08", Command.remove),
    ("\t", Command.next_magnet),
    ("\x1b", Command.clear_path),
  )

  for bytes in spellings.split(' ') { expect command_for_bytes(bytes) == command }
}
