// A Session runs the view with no terminal.

test "the screen shows the cloth and the keys" {
  tweed = Tweed { pattern: :herringbone, colors: :moorland }
  var session = ui.Session.new((40, 10))
  frame = session.render((edit provider) => with ui.View = edit provider { show(tweed) })
  expect frame.text().contains("▀▀▀▀") and frame.text().contains("quit")
}
