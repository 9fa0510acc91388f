// A Session runs the view with no terminal.
import ./draft { houndstooth }

test "the screen shows the cloth and the keys" {
  var session = ui.Session.new((40, 10))
  frame = session.render((edit provider) => with ui.View = edit provider { show(houndstooth) })
  expect frame.text().contains("▀▀▀▀") and frame.text().contains("quit")
}
