// Types into the built program, PROGRAM, on a terminal of its own, and checks what it draws.
//
// It plays one bundle through, on a very large screen. Test whole screens with a ui.Session.
import exec
import net
import settings
import tasks
import extra/tui

const columns = 320
const rows = 90

// Each step is the keys to type, and what the screen should then show.
const steps = [
  ("", "The Invisible Mend: bundle"),
  ("\r", "Cloth 1 of 5"),
  ("", "2:5"),
  ("++++", "thread by thread"),
  ("3", "estimate £190"),
  ("7", "jacket £70 (chalked)"),
  ("?lc", "your cloth"),
  ("\r", "jacket £70 (chalked)"),
  ("o999\r", "Yours for £999"),
  ("", "The jacket is "),
  ("\t", "off)."),
  ("nopnopnopnopn", "The day's takings"),
  ("q", "Profit: -£"),
]

// Plays the program's output on `screen`, which is a terminal emulator, until that shows `text`.
fn wait_for(terminal: net.Conn, edit screen: tui.Pane, text: Str) {
  while not screen.frame(0).text().contains(text) {
    output = tasks.limit_waits(10s, () => terminal.next()) catch _ { none }
    _ = screen.push(output else panic("it didn't show {text}, but {screen.frame(0).text()}"))
  }
}

fn main() {
  program = settings.program("PROGRAM") else panic("PROGRAM isn't set")
  options = exec.Start {
    input: :terminal,
    output: :terminal,
    rows,
    columns,
    input_permit: exec.any_input(),
  }

  :started(child) = exec.start(program, options) else panic("it didn't start")
  terminal = Exec.stream(child, :input) else panic("it has no terminal")
  var screen = tui.Pane.new(columns, rows, 0)
  for (keys, shown) in steps {
    terminal.add(keys.bytes)
    wait_for(terminal, edit screen, shown)
  }

  // Read to the end, since it can't end while the terminal's buffer is full.
  while tasks.limit_waits(10s, () => terminal.next()) is not none {}
  if not exec.wait_for_end(child) is :exited(0) { panic("it didn't end cleanly") }
}
