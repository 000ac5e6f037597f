// Keeps track of whether the terminal has taken what's been drawn. If it stops taking output, as
// over a stalled connection, term_ui only holds its timers for half a second, and then carries on
// without drawing.
import screen_io { ScreenIo }

pub shared port Drawings = Backlog { begin, finish, is_waiting }

pub type Backlog { count: Size }

pub fn Backlog.new() -> Backlog { Backlog { count: 0 } }

fn Backlog.begin(edit self) { @count += 1 }

fn Backlog.finish(edit self) { @count -= 1 }

fn Backlog.is_waiting(self) -> Bool { @count > 0 }

// Passes everything on to the screen, and tells `Drawings` about each drawing.
pub data TrackedScreen {}

pub TrackedScreen is ScreenIo {
  forward size, palette, is_full_screen, hold, release, write, read, wait_for_resize, suspend

  fn draw(self, text: Str) -> ScreenIo.draw {
    Drawings.begin()
    outcome = ScreenIo.draw(text)
    Drawings.finish()
    outcome
  }
}
