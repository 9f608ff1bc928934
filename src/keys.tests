fn command_for_char(char: Char) -> Command? { command_for(:key(:char(char), :plain)) }

test "arrows and letters move alike, by one cell or with Shift by five" {
  (arrow, letter, capital, direction) = each(
    (Key.left, 'h', 'H', Direction.left),
    (Key.down, 'j', 'J', Direction.down),
    (Key.up, 'k', 'K', Direction.up),
    (Key.right, 'l', 'L', Direction.right),
  )

  expect command_for(:key(arrow, :plain)) == :move(direction, 1)
  expect command_for_char(letter) == :move(direction, 1)
  expect command_for(:key(arrow, :shift)) == :move(direction, 5)
  expect command_for_char(capital) == :move(direction, 5)
}

test "Enter carries, and Delete and Backspace remove" {
  expect command_for(:key(:enter, :plain)) == :carry
  expect command_for(:key(each(Key.delete, Key.backspace), :plain)) == :remove
}

test "a key does the same with Shift or Caps Lock" {
  pair = each("aA", "cC", "xX", "nN", "qQ", "=+", "-_").char_list()
  expect command_for_char(pair[0]) is not none
  expect command_for_char(pair[0]) == command_for_char(pair[1])
}

test "keys with Ctrl are left to the terminal" {
  expect command_for(:key(:char(each('c', 'l', 'z')), :ctrl)) is none
}
