// Types into the built program, PROGRAM, on a terminal of its own, and checks what it draws.
//
// Keep this to what only the built program can show: starting, real resizes, the largest input and
// quitting. Whole screens are tested in src/screen/.
import exec
import net
import settings
import tasks
import extra/tui

// Plays the program's output on `screen`, which is a terminal emulator, until that shows `text`.
fn wait_for(terminal: net.Conn, edit screen: tui.Pane, text: Str) {
  while not screen.frame(0).text().contains(text) {
    output = tasks.limit_waits(10s, () => terminal.next()) catch _ { none }
    _ = screen.push(output else panic("it didn't show {text}, but {screen.frame(0).text()}"))
  }
}

fn main() {
  program = settings.program("PROGRAM") else panic("PROGRAM isn't set")
  options = exec.Start {
    input: :terminal,
    output: :terminal,
    rows: 24,
    columns: 80,
    input_permit: exec.any_input(),
  }

  :started(child) = exec.start(program, options) else panic("it didn't start")
  terminal = Exec.stream(child, :input) else panic("it has no terminal")
  var screen = tui.Pane.new(80, 24, 0)
  wait_for(terminal, edit screen, "How wide is the")
  terminal.add("the overall - wall = 3\r".bytes)
  wait_for(terminal, edit screen, `" = 3"`)

  // The whole page is drawn again at each size, and she can still answer afterwards.
  for (columns, rows) in [(120, 40), (80, 24)] {
    screen = tui.Pane.new(columns, rows, 0)
    _ = Exec.resize(terminal, rows, columns)
    wait_for(terminal, edit screen, "Esc quit")
  }

  terminal.add("one foot three\r".bytes)
  wait_for(terminal, edit screen, "0 of 1 right")

  // These are the most lines that she can write, and the last has the largest length.
  largest = "{Size.largest()}/16"
  terminal.add("\r{"1 + 1 = 3\r".repeat(11)}{largest} - 1 = {largest}\r=\r".bytes)
  wait_for(terminal, edit screen, "Lines 1, 2, 3, 4, 5, 6, 7, 8, 9, 10, 11 and 12 are wrong.")
  terminal.add("\x1b".bytes)

  // Read to the end, since it can't end while the terminal's buffer is full.
  while tasks.limit_waits(10s, () => terminal.next()) is not none {}
  if not exec.wait_for_end(child) is :exited(0) { panic("it didn't end cleanly") }
}
