// Runs the built program, PROGRAM, on a terminal of its own, watching report.json.
import exec
import net
import settings
import tasks
import extra/tui

const patience = 60s

// `screen` is a terminal emulator.
pub type Driver { child: exec.Child, terminal: net.ConnId, screen: tui.Pane }

pub fn Driver.start() -> Driver {
  program = settings.program("PROGRAM") else panic("PROGRAM isn't set")
  options = exec.Start {
    input: :terminal,
    output: :terminal,
    rows: 24,
    columns: 80,
    input_permit: exec.any_input(),
  }

  :started(child) = exec.start("{program} report.json", options) else panic("it didn't start")
  terminal = Exec.stream(child, :input) else panic("it has no terminal")
  Driver { child, terminal, screen: tui.Pane.new(80, 24, 0) }
}

pub fn Driver.press(self, keys: Str) { @terminal.add(keys.bytes) }

pub fn Driver.wait_for(edit self, text: Str) {
  while not @screen.frame(0).text().contains(text) {
    output = tasks.limit_waits(patience, () => @terminal.next()) catch _ { none }
    _ = @screen.push(output else panic("it didn't show {text}, but {@screen.frame(0).text()}"))
  }
}

pub fn Driver.quit(take self) {
  @press("q")

  // Read to the end, since it can't end while the terminal's buffer is full.
  while tasks.limit_waits(patience, () => @terminal.next()) is not none {}
  if not exec.wait_for_end(@child) is :exited(0) { panic("it didn't end cleanly") }
}
