// A Session runs the view with no terminal.

// Returns the text on the screen after these keys are typed.
fn screen_after(keys: Str) -> Text {
  var app = App.new(), session = ui.Session.new((80, 24))
  session.send_keys(keys)
  frame = session.render((edit provider) => with ui.View = edit provider { show(edit app) })
  frame.text()
}

test "+ and - change the friction, and stop at its ends" {
  expect screen_after("++-").contains("friction 6/10")
  expect screen_after("+".repeat(9)).contains("friction 10/10")
  expect screen_after("-".repeat(9)).contains("friction 0/10")
}
