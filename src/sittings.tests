// Runs the real main on a simulated machine, with a disk and a terminal of 78 by 24. A test that
// uses this says `with scenarios`.
import io
import extra/tui
import server/scenarios { HostProcess, main_host, read_file_bytes, start_command, wait, write_file }
import ./keyboard { down_arrow, enter, right_arrow }
import ./main as program
import ./samples { gap_card }

pub fn with_gap_card(steps: fn()) {
  scenarios.run(program.main, autostart: false, files: [("gap.card", gap_card)], steps)
}

// One run of the game.
pub data Sitting { process: HostProcess, pane: tui.Pane, bytes_shown: Size = 0 }

pub fn sit_down(arguments: Str = "gap.card") -> Sitting {
  process = start_command(arguments, has_terminal: true)
  process.resize(78, 24)
  wait(1s)
  Sitting { process, pane: tui.Pane.new(78, 24, 0) }
}

// Types the keys, waits, and returns the screen.
pub fn Sitting.press(edit self, keys: Str, time: Duration = 50ms) -> Text {
  @process.type_text(keys)
  wait(time)
  output = @process.terminal_output()
  _ = @pane.push(output.bytes[@bytes_shown..])
  @bytes_shown = output.size
  @pane.frame(0).text()
}

// The line that's chosen in the menu, with single spaces.
pub fn Sitting.choice(edit self, keys: Str = "") -> Text {
  _ = @press(keys)
  runs = @pane.frame(0).runs().flat_map(row => row).filter(run => run.style.reverse)
  runs.map(run => run.text).join("").words().list().join(" ")
}

// Plays the chosen card, standing still for this many frames and then walking right. The bird will
// win The Gap, and save its flight, within the next second.
pub fn Sitting.approach_seed(edit self, after_frames: Int = 0) {
  _ = @press(enter)
  if after_frames > 0 { _ = @press(down_arrow, 100ms * after_frames) }
  _ = @press(right_arrow, 3s)
}

// The same, but it waits for the win, and returns the screen.
pub fn Sitting.cross(edit self, after_frames: Int = 0) -> Text {
  @approach_seed(after_frames)
  @press("", 1s)
}

pub const flight_file = "gap.card.flight"
pub const not_saved = "The flight couldn't be saved"

pub fn saved_flight() -> List<u8> {
  read_file_bytes(flight_file) else panic("no flight was saved")
}

pub fn flight_files() -> List<Text> {
  main_host().run_function(() => io.list_names(".")).filter(name => name.contains(".flight"))
}

// Wins The Gap with a saved flight, and goes back to the menu.
pub fn after_saving(after_frames: Int = 0) -> Sitting {
  var sitting = sit_down()
  screen = sitting.cross(after_frames)
  expect screen.contains("Every seed is gathered.") and not screen.contains(not_saved)
  _ = sitting.press(enter)
  sitting
}

// Writes copies of The Gap, and returns their names.
pub fn write_copies(count: Int) -> Text {
  names = List.filled_by(count, at => "{at + 7}.card")
  for name in names { write_file(name, gap_card) }
  names.join(" ")
}
