// Follows README.md's walk through the sample course, in the built program on a real terminal.
import exec
import io
import net
import settings
import tasks
import extra/tui

const sentences: [u8] = embed "../sample/sentences.csv"
const outline: [u8] = embed "../sample/outline.json"

// Plays the program's output on `screen`, which is a terminal emulator, until that shows `text`.
fn wait_for(terminal: net.Conn, edit screen: tui.Pane, text: Str) {
  while not screen.frame(0).text().contains(text) {
    output = tasks.limit_waits(10s, () => terminal.next()) catch _ { none }
    _ = screen.push(output else panic("it didn't show {text}, but {screen.frame(0).text()}"))
  }
}

fn main() {
  program = settings.program("PROGRAM") else panic("PROGRAM isn't set")
  options = exec.Start {
    input: :terminal,
    output: :terminal,
    rows: 24,
    columns: 80,
    input_permit: exec.any_input(),
  }

  io.make_folders("course")
  io.save("course/sentences.csv", sentences)
  io.save("course/outline.json", outline)
  :started(child) = exec.start("{program} course", options) else panic("it didn't start")
  terminal = Exec.stream(child, :input) else panic("it has no terminal")
  var screen = tui.Pane.new(80, 24, 0)
  wait_for(terminal, edit screen, "Warnings (6)")
  terminal.add("w\r".bytes)
  wait_for(terminal, edit screen, "This is a bird.")
  terminal.add("\r".bytes)
  wait_for(terminal, edit screen, "Warnings (5)")
  terminal.add("sq".bytes)

  // Read to the end, since it can't end while the terminal's buffer is full.
  while tasks.limit_waits(10s, () => terminal.next()) is not none {}
  if not exec.wait_for_end(child) is :exited(0) { panic("it didn't end cleanly") }
  if not io.read_text("course/outline.json").contains(`"20"`) { panic("the bridge wasn't saved") }
  if not io.read_text("course/sheets.html").contains("He <b>manu</b> tēnei.") {
    panic("the bridge isn't on its sheet")
  }
}
