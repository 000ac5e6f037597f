// Keeps track of whether the terminal has taken what's been drawn. If it stops taking output, as
// over a stalled connection, term_ui only holds its timers for half a second, and then carries on
// without drawing.
import screen_io { ScreenIo }

// A freeze is long if it holds up one drawing for this long.
const long_freeze_time = 1s

// How the terminal is keeping up.
pub data Lag {
  // It hasn't taken the last drawing.
  is_behind: Bool = false,
  // How many it has come out of, since the program started.
  long_freezes: Size = 0,
}

pub shared port Drawings = Backlog { begin, finish, end_long_freeze, lag }

pub type Backlog { count: Size, long_freezes: Size }

pub fn Backlog.new() -> Backlog { Backlog { count: 0, long_freezes: 0 } }

fn Backlog.begin(edit self) { @count += 1 }

fn Backlog.finish(edit self) { @count -= 1 }

fn Backlog.end_long_freeze(edit self) { @long_freezes += 1 }

fn Backlog.lag(self) -> Lag { Lag { is_behind: @count > 0, long_freezes: @long_freezes } }

// Passes everything on to the screen, and tells `Drawings` about each drawing.
pub data TrackedScreen {}

pub TrackedScreen is ScreenIo {
  forward size, palette, is_full_screen, hold, release, write, read, wait_for_resize, suspend

  fn draw(self, text: Str) -> ScreenIo.draw {
    Drawings.begin()
    start = Clock.monotonic()
    outcome = ScreenIo.draw(text)
    if Clock.monotonic() - start >= long_freeze_time { Drawings.end_long_freeze() }
    Drawings.finish()
    outcome
  }
}
