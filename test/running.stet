// What the scripts share: the built program, PROGRAM, running on a terminal of its own.
import exec
import net
import settings
import tasks
import extra/tui

// `screen` is a terminal emulator, which is given the program's output.
pub type Game { child: exec.Child, terminal: net.ConnId, screen: tui.Pane }

// The cards with these numbers have to be in the files card7, card8 and so on.
pub fn start(card_numbers: [Int] = []) -> Game {
  program = settings.program("PROGRAM") else panic("PROGRAM isn't set")
  var command: exec.Command = "{program}"
  for number in card_numbers { command = "{command} card{number}" }
  options = exec.Start {
    input: :terminal,
    output: :terminal,
    rows: 24,
    columns: 80,
    input_permit: exec.any_input(),
  }

  :started(child) = exec.start(command, options) else panic("it didn't start")
  terminal = Exec.stream(child, :input) else panic("it has no terminal")
  Game { child, terminal, screen: tui.Pane.new(80, 24, 0) }
}

pub fn Game.press(edit self, keys: Str) { @terminal.add(keys.bytes) }

pub fn Game.wait_for(edit self, text: Str) {
  while not @screen.frame(0).text().contains(text) {
    output = tasks.limit_waits(10s, () => @terminal.next()) catch _ { none }
    _ = @screen.push(output else panic("it didn't show {text}, but {@screen.frame(0).text()}"))
  }
}

pub fn Game.quit(take self) {
  @press("q")

  // Read to the end, since it can't end while the terminal's buffer is full.
  while tasks.limit_waits(10s, () => @terminal.next()) is not none {}
  if not exec.wait_for_end(@child) is :exited(0) { panic("it didn't end cleanly") }
}
