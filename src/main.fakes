// Runs the real main on a fake terminal of 80 by 24, in a test that says `with main`. Time is
// simulated, so waiting takes no time.
import sockets { FakeSignals }
import system { FakeEnv, FakeLog, FakeStdin, FakeStdout }
import tasks
import unix { FakeTerminal }
import extra/tui
import ./keyboard { down_arrow, enter, right_arrow }

with Env = FakeEnv.new(),
  Log = FakeLog.new(),
  Signals = FakeSignals.new(),
  Stdin = FakeStdin { input: [], stays_open: true },
  Stdout, Console = FakeStdout.new(),
  Terminal = FakeTerminal.new()

const end_of_drawing = "\x1b[?2026l"

// What the terminal has shown after each drawing. A space may be sent as a move of the cursor, so
// this reads the output as a terminal would.
pub fn screens_shown() -> List<Text> {
  var pane = tui.Pane.new(80, 24, 0), screens = List<Text>()
  drawings = Stdout.out.utf8_lossy().split_text(end_of_drawing).map(drawing => "{drawing}")
  for drawing in drawings[..drawings.size - 1] {
    _ = pane.push("{drawing}{end_of_drawing}".bytes)
    screens.push(pane.frame(0).text())
  }

  screens
}

// Only a round's screen has the gauge of flaps.
pub fn is_round(screen: Str) -> Bool { screen.contains("Flaps") }

// The screens of the rounds, with no repeats.
pub fn round_screens_shown() -> List<Text> {
  var shown = screens_shown().filter(screen => is_round(screen))
  shown.dedup()
  shown
}

// The gauges are on this line of a round's screen, counting from 0. The string's comes last.
const gauge_line = 21

pub fn seconds_of_string(screen: Str) -> Int {
  time = screen.lines()[gauge_line].words().last() else panic("there are no gauges")
  time.strip_suffix("s")?.to_int() else panic("the string's gauge has no time")
}

pub data Freeze { start: Duration, end: Duration }

// A terminal that takes no output during its freezes, as over a bad connection.
type FreezingTerminal { opened: MonotonicTime, freezes: List<Freeze> }

FreezingTerminal is Stdout {
  forward write, flush

  fn write_unbuffered(self, data: [u8], more_ms: Int) -> Stdout.write_unbuffered {
    now = Clock.monotonic() - @opened
    thaw = @freezes.first_where(freeze => freeze.start <= now < freeze.end)?.end
    if thaw is some(end) and tasks.sleep(end - now) is not :woke { return :canceled }
    Stdout.write_unbuffered(data, more_ms)
  }
}

pub fn run_with_freezes(freezes: [Freeze]) -> u8 {
  with Stdout = FreezingTerminal { opened: Clock.monotonic(), freezes } { main() }
}

pub const pause_notice = "Paused. Press P to go on."

// These open the first card and set it going, with the bird standing still. Its frames then fall
// due at 1.1 seconds, 1.2 seconds and so on.
pub const first_keys: List<(Duration, Text)> = [(1s, enter), (1050ms, down_arrow)]

// The same, with the bird walking right.
pub const first_keys_walking: List<(Duration, Text)> = [(1s, enter), (1050ms, right_arrow)]

// Types each of these keys at its time, and quits at `end`. Returns the screens of the rounds, with
// no repeats.
pub fn play(keys: [(Duration, Text)], end: Duration, freezes: [Freeze] = []) -> List<Text> {
  run_as_written()
  for (time, typed) in keys { Stdin.after(time, typed) }
  Stdin.after(end, "q")
  expect run_with_freezes(freezes) == 0
  round_screens_shown()
}

// The screens of the first card, with no repeats, if each of these keys is typed and then that many
// frames go by.
pub fn screens_for(steps: [(Text, Int)]) -> List<Text> {
  var player = keyboard.at_card(0)
  var screens: List<Text> = [player.screen()]
  for (keys, frames) in steps {
    screens.push(player.press(keys))
    for _ in 0..frames { screens.push(player.press("", 1)) }
  }

  screens.dedup()
  screens
}
